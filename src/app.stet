// The state of the interface, and what the user can do to it. It uses no ports.
import ./align { Dispute }
import ./passage
import ./study { CaseId, Study }

// The whole of an App is copied at each key, so whatever is large is Frozen.
pub type App {
  pub readonly study: Frozen<Study>,
  // The one kind of dispute that the queue shows, or none for all of them.
  pub readonly filter: Dispute? = none,
  pub readonly queue: Frozen<List<CaseId>>,
  pub readonly row: Size = 0,
  // The position in the selected case's transcript that the screen is centered on.
  pub readonly focus: Size = 0,
}

pub fn App.new(take study: Study) -> App {
  queue = Frozen.of(queue_for(study, none))
  var app = App { study: Frozen.of(study), queue }
  app.select(0)
  app
}

fn queue_for(study: Study, filter: Dispute?) -> List<CaseId> {
  var queue = List<CaseId>()
  for id, case in study.cases {
    if filter is none or filter == case.dispute { queue.push(id) }
  }

  queue
}

// Returns none if the queue is empty.
pub fn App.selected(self) -> CaseId? { @queue.get(@row) }

pub fn App.select(edit self, row: Size) {
  @row = row
  id = @selected() else return
  @focus = @study.group_of(id).start
}

pub fn App.read_on(edit self) {
  id = @selected() else return
  @focus = passage.next_row(@study.transcript_of(id).text, @focus)
}

pub fn App.read_back(edit self) {
  id = @selected() else return
  @focus = passage.previous_row(@study.transcript_of(id).text, @focus)
}

pub fn App.set_filter(edit self, filter: Dispute?) {
  @filter = filter
  @queue = Frozen.of(queue_for(@study, filter))
  @select(0)
}
