// The state of the interface, and what the user can do to it. It uses no ports.
import ./align { Dispute, Side }
import ./carry { carry_to_all, is_carried }
import ./checklist { Checklist }
import ./docket { Changes, Docket, Ruling, are_kept, are_made }
import ./draft { Direction, Draft, Stride }
import ./figures
import ./likeness { Likeness }
import ./marks { Mark }
import ./passage
import ./precedents { Precedent }
import ./study { CaseId, Study }

// The changes that would take back what one key did, in queue order.
type Undo = Frozen<Changes>

// Whether the rulings are on the disk. `failed` says why not.
pub type Saving = saved | due | failed(Text)

// Text that covers the queue until it's closed.
pub data Page { title: Text, lines: List<Text> }

// The whole of an App is copied at each key, so whatever is large is Frozen.
pub type App {
  pub readonly docket: Frozen<Docket>,
  pub readonly likeness: Frozen<Likeness>,
  // The one kind of dispute that the queue shows, or none for all of them.
  pub readonly filter: Dispute? = none,
  pub readonly queue: Frozen<List<CaseId>>,
  pub readonly row: Size = 0,
  // The earlier rulings on the selected case's phrase.
  pub readonly precedents: List<Precedent> = [],
  // The position in the selected case's transcript that the screen is centered on.
  pub readonly focus: Size = 0,
  // The selected case's marks, while they're being adjusted.
  pub draft: Draft? = none,
  // The list of like cases, while it covers the queue.
  pub checklist: Checklist? = none,
  pub page: Page? = none,
  // What the last key did, or why it did nothing.
  pub notice: Text = "",
  pub readonly saving: Saving = :saved,
  // From the oldest to the newest.
  undos: Frozen<List<Undo>> = Frozen.of([]),
}
  claim every method { identical(@docket.study, old @docket.study) }
  claim every method { are_kept(old @docket.set_aside, @docket.set_aside) }
  // Showing a case or its earlier rulings, or working on a draft, settles nothing.
  claim every method except [
    rule,
    reopen,
    undo,
    accept_draft,
    rule_chosen,
    reopen_chosen,
    accept_draft_on_chosen,
    take_step,
    change,
    set_rulings,
  ] { identical(@docket, old @docket) }
  // Every change to the rulings asks for a save.
  claim every method { identical(@docket, old @docket) or @saving is :due }
  // Whatever a command changes has a single Undo, with what each of its cases had before.
  claim every method except [undo, set_rulings] {
    (identical(@docket, old @docket) and identical(@undos, old @undos))
      or (@undos.size == old @undos.size + 1
        and identical(@undos[..@undos.size - 1], (old @undos)[..])
        and are_made(@undos[@undos.size - 1], @docket.rulings, old @docket.rulings))
  }

// Whether every case but this one has the ruling that it had.
spec fn others_are_alike(was: Docket, now: Docket, id: CaseId?) -> Bool {
  every other: CaseId {
    id == other or now.rulings.get(other) == was.rulings.get(other)
  }
}

// A case in the list is chosen if it has been both shown and ticked.
spec fn is_chosen(app: App, id: CaseId) -> Bool {
  app.checklist is some(list) and list.cases.has(id) and list.ticked.has(id) and list.shown.has(id)
}

// Whether every case that wasn't chosen has the ruling that it had.
spec fn spares_unchosen(was: App, now: Docket) -> Bool {
  every id: CaseId {
    is_chosen(was, id) or now.rulings.get(id) == was.docket.rulings.get(id)
  }
}

// Whether the case has a ruling that keeps just these marks.
spec fn gives_marks(docket: Docket, id: CaseId, marks: [Mark]) -> Bool {
  case = docket.study.cases.get(id) else return false
  group = docket.study.transcripts[case.transcript].groups[case.group]
  match docket.rulings.get(id) {
    some(:first) => marks == group.first
    some(:second) => marks == group.second
    some(:adjusted(adjusted)) => marks == adjusted
    none | some(:both) => false
  }
}

pub fn App.new(take docket: Docket) -> App {
  claim identical(result.docket.value, old docket)
  claim if result.docket.changed_by_restore { result.saving is :due }

  likeness = Frozen.of(Likeness.new(docket.study))
  var app = App { docket: Frozen.of(docket), likeness, queue: Frozen.of([]) }
  app.set_filter(none)
  if app.docket.changed_by_restore { app.saving = :due }
  if app.docket.set_aside.size > 0 {
    app.notice = "Set aside {app.docket.set_aside.size.with_noun("ruling", "rulings")}, "
      + "because the researchers' files have changed."
  }

  app
}

pub fn App.study(self) -> read Study { @docket.study.value }

fn passes(filter: Dispute?, dispute: Dispute) -> Bool { filter is none or filter == dispute }

fn queue_for(study: Study, filter: Dispute?) -> List<CaseId> {
  var queue = List<CaseId>()
  for id, case in study.cases {
    if passes(filter, case.dispute) { queue.push(id) }
  }

  queue
}

// How many cases the queue would have with this filter.
pub fn App.count_for(self, filter: Dispute?) -> Size {
  @study().cases.count(case => passes(filter, case.dispute))
}

// Returns none if the queue is empty.
pub fn App.selected(self) -> CaseId? { @queue.get(@row) }

pub fn App.select(edit self, row: Size) {
  @row = row
  @precedents.clear()
  id = @selected() else return
  @focus = @study().group_of(id).start
  @precedents = precedents.find(@docket, id)
}

fn App.go_to(edit self, id: CaseId) {
  if not @queue.has(id) { @set_filter(none) }
  @select(@queue.find(id) else panic("every case is in the unfiltered queue"))
}

pub fn App.open_list(edit self) {
  id = @selected() else return
  @checklist = Checklist.new(@likeness.cases_like(id), id)
}

// Drops the ticks, and shows this case in the queue.
pub fn App.close_list(edit self, id: CaseId) {
  @checklist = none
  @go_to(id)
}

pub fn App.read_on(edit self) {
  id = @selected() else return
  @focus = passage.next_row(@study().transcript_of(id).text, @focus)
}

pub fn App.read_back(edit self) {
  id = @selected() else return
  @focus = passage.previous_row(@study().transcript_of(id).text, @focus)
}

pub fn App.set_filter(edit self, filter: Dispute?) {
  @filter = filter
  @queue = Frozen.of(queue_for(@study(), filter))
  @select(@open_row_from(0) else 0)
}

// Looks down the queue from this row, and then from the top.
fn App.open_row_from(self, row: Size) -> Size? {
  for offset in 0..@queue.size {
    at = (row + offset) % @queue.size
    if not @docket.rulings.has(@queue[at]) { return at }
  }

  none
}

pub fn App.next_open(edit self) {
  row = @open_row_from(@row + 1)
  if row is none { @notice = "Every case in this list has a ruling." }
  @select(row else @row)
}

// Rules on the selected case, and moves on to the next one that's open.
pub fn App.rule(edit self, ruling: Ruling) {
  claim if (old self).selected() is some(selected) { @docket.rulings.get(selected) == ruling }
  claim others_are_alike(old @docket, @docket, (old self).selected())

  id = @selected() else return
  @change(Map.of_pairs([(id, ruling)]))
  @notice = "Case {id + 1}: {@verdict(ruling)}."
  @next_open()
}

pub fn App.reopen(edit self) {
  claim if (old self).selected() is some(selected) { not @docket.rulings.has(selected) }
  claim others_are_alike(old @docket, @docket, (old self).selected())

  id = @selected() else return
  if not @docket.rulings.has(id) { return }
  @change(Map.of_pairs([(id, none)]))
  @notice = "Case {id + 1} is open again."
}

pub fn App.tick_all_open(edit self, height: Size) {
  edit list = @checklist else return
  added = list.tick_all_open(@docket, height)
  @notice = "Ticked {added.with_noun("case")}."
}

// Returns none if there's no case for a step to change, and says why.
fn App.chosen_cases(edit self) -> List<CaseId>? {
  list = try @checklist
  chosen = list.chosen_cases()
  if not chosen.is_empty() { return chosen }
  @notice = if list.ticked.is_empty() {
    "Nothing is ticked. Space ticks a case, and a ticks the open ones on the screen."
  } else {
    "No ticked case has been on the screen yet. Page through them first."
  }

  none
}

// If the ruling has adjusted marks, they're on the first chosen case.
pub fn App.rule_chosen(edit self, ruling: Ruling) {
  claim spares_unchosen(old self, @docket)
  claim every id: CaseId {
    if is_chosen(old self, id) {
      is_carried(ruling, @docket.rulings.get(id))
        or (ruling is :adjusted(_) and @docket.rulings.get(id) == (old @docket).rulings.get(id))
    }
  }

  chosen = @chosen_cases() else return
  unseen = @checklist?.unseen_cases() else panic("the chosen cases are in a list")
  changes = @docket.those_with_room(carry_to_all(@study(), ruling, chosen))
  misfits = Set.of(chosen.filter(id => not changes.has(id)))
  @take_step(changes, misfits.union(unseen))
  @notice = "Ruled {changes.size.with_noun("case")}: {@verdict(ruling)}."
  if not unseen.is_empty() { @notice.add(" Left {unseen.size.with_commas()} unseen.") }
  if not misfits.is_empty() {
    @notice.add(" Left {misfits.size.with_commas()} that the marks don't fit.")
  }
}

pub fn App.reopen_chosen(edit self) {
  claim spares_unchosen(old self, @docket)
  claim every id: CaseId { not (is_chosen(old self, id) and @docket.rulings.has(id)) }

  chosen = @chosen_cases() else return
  changes: Changes = Map.of(chosen.filter(id => @docket.rulings.has(id)), id => (id, none))
  @take_step(changes, Set())
  @notice = "Opened {changes.size.with_noun("case")} again."
}

// A step is one key that rules on the chosen cases, or opens them again. `left` is the cases that
// stay ticked.
fn App.take_step(edit self, changes: Changes, left: Set<CaseId>) {
  claim are_made(changes, old @docket.rulings, @docket.rulings)

  if not changes.is_empty() { @change(changes) }
  if edit @checklist is some(list) and not list.carry_on(@docket, left) {
    @close_list(list.origin)
    @next_open()
  }
}

fn App.change(edit self, changes: Changes) {
  claim are_made(changes, old @docket.rulings, @docket.rulings)

  undo: Changes = Map.of(changes.keys(), id => (id, @docket.rulings.get(id)))
  @set_rulings(changes)
  @undos.edit_value(undos => undos.push(Frozen.of(undo)))
}

fn App.set_rulings(edit self, changes: Changes) {
  @docket.edit_value(docket => docket.rule_all(changes))
  @saving = :due
}

// `failure` says why the rulings couldn't be saved, and is none if they were.
pub fn App.note_save(edit self, take failure: Text?) {
  @saving = if take failure is some(reason) { :failed(reason) } else { :saved }
}

pub fn App.undo(edit self) {
  claim are_made(
    if (old @undos).last() is some(last) { last } else { Map() },
    old @docket.rulings,
    @docket.rulings,
  )

  claim identical(@undos[..], (old @undos)[..max(old @undos.size - 1, 0)])

  undo = @undos.edit_value(undos => undos.pop()) else {
    @notice = "There's nothing to undo."
    return
  }

  @set_rulings(undo)
  first = undo.key_at(0)
  @close_list(first)
  cases = if undo.size == 1 { "case {first + 1}" } else { undo.size.with_noun("case") }
  @notice = "Undid the last change to {cases}."
}

pub fn App.verdict(self, ruling: Ruling) -> Text {
  match ruling {
    :first => "{@study().researchers.first}'s version"
    :second => "{@study().researchers.second}'s version"
    :both => "both are valid"
    :adjusted(marks) => if marks.is_empty() { "no expression" } else { "adjusted" }
  }
}

// Starts from the case's ruling if that has one reading, and otherwise from a version with marks.
pub fn App.start_draft(edit self) {
  id = @selected() else return
  group = @study().group_of(id)
  marks = match @docket.rulings.get(id) {
    some(:adjusted(adjusted)) if not adjusted.is_empty() => adjusted
    some(:second) if not group.second.is_empty() => group.second
    else => if group.first.is_empty() { group.second } else { group.first }
  }

  @draft = Draft.new(id, marks)
}

pub fn App.restart_draft(edit self, side: Side) {
  id = @selected() else return
  @draft = Draft.new(id, @study().group_of(id).marks_of(side))
}

pub fn App.move_edge(edit self, direction: Direction, stride: Stride) {
  edit draft = @draft else return
  if not draft.move_edge(@docket, direction, stride) { @notice = "That edge can't go any further." }
}

pub fn App.change_label(edit self, direction: Direction) {
  if edit @draft is some(draft) { draft.change_label(@docket.study.labels, direction) }
}

pub fn App.accept_draft(edit self) {
  claim if old @draft is some(accepted) and (old self).selected() == accepted.id {
    gives_marks(@docket, accepted.id, accepted.marks)
  }

  claim others_are_alike(old @docket, @docket, (old self).selected())

  draft = @draft.take() else return
  @rule(draft.ruling(@study()))
}

pub fn App.start_draft_on_chosen(edit self) {
  chosen = @chosen_cases() else return
  @go_to(chosen[0])
  @start_draft()
}

pub fn App.accept_draft_on_chosen(edit self) {
  claim spares_unchosen(old self, @docket)

  draft = @draft.take() else return
  @rule_chosen(draft.ruling(@study()))
}

pub fn App.show_figures(edit self) {
  lines = figures.report(@study()).lines().map(line => "{line}")
  @page = Page { title: "Agreement figures", lines }
}
