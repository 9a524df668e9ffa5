// The state of the interface, and what the user can do to it. It uses no ports.
import ./align { Dispute }
import ./study { CaseId, Study }

// The whole of an App is copied at each key, so whatever is large is Frozen.
pub type App {
  pub readonly study: Frozen<Study>,
  // The one kind of dispute that the queue shows, or none for all of them.
  pub readonly filter: Dispute? = none,
  pub readonly queue: Frozen<List<CaseId>>,
  pub readonly row: Size = 0,
}

pub fn App.new(take study: Study) -> App {
  queue = Frozen.of(queue_for(study, none))
  App { study: Frozen.of(study), queue }
}

fn queue_for(study: Study, filter: Dispute?) -> List<CaseId> {
  var queue = List<CaseId>()
  for id, case in study.cases {
    if filter is none or filter == case.dispute { queue.push(id) }
  }

  queue
}

// Returns none if the queue is empty.
pub fn App.selected(self) -> CaseId? { @queue.get(@row) }

pub fn App.select(edit self, row: Size) { @row = row }

pub fn App.set_filter(edit self, filter: Dispute?) {
  @filter = filter
  @queue = Frozen.of(queue_for(@study, filter))
  @select(0)
}
