// Marks whose edges the senior speaker is adjusting, before they become a ruling.
import ./docket { Docket, Ruling }
import ./marks { Label, Mark }
import ./study { CaseId, Study }
import ./words { is_between_letters, is_in_word }

pub type Edge = start | end
pub type Direction = back | forward

// Sheng puts Swahili affixes on borrowed stems, so an edge may belong inside a word.
pub type Stride = word | letter

pub type Draft {
  pub readonly id: CaseId,
  pub readonly marks: List<Mark>,
  // The position in `marks` of the one that's being changed.
  pub readonly current: Size = 0,
  pub readonly edge: Edge = :end,
}

pub fn Draft.new(id: CaseId, take marks: List<Mark>) -> Draft { Draft { id, marks } }

// A draft that ends up as one researcher's version is a ruling for that version.
pub fn Draft.ruling(self, study: Study) -> Ruling {
  group = study.group_of(@id)
  if @marks == group.first {
    :first
  } else if @marks == group.second {
    :second
  } else {
    :adjusted(@marks)
  }
}

// Returns where the chosen edge is, or none if every mark has been removed.
pub fn Draft.position(self) -> Size? {
  mark = try @marks.get(@current)
  if @edge is :start { mark.start } else { mark.end }
}

// Returns the position of the marked character that's next to the chosen edge.
pub fn Draft.pointer(self) -> Size? {
  at = try @position()
  if @edge is :start { at } else { at - 1 }
}

// Goes through the marks' starts and ends in reading order, and round again.
pub fn Draft.choose_edge(edit self, direction: Direction) {
  if @marks.is_empty() { return }
  if (@edge, direction) is (:end, :forward) | (:start, :back) {
    @current = neighbor(@current, direction, @marks.size)
  }

  @edge = if @edge is :start { :end } else { :start }
}

fn neighbor(at: Size, direction: Direction, count: Size) -> Size {
  (at + if direction is :forward { 1 } else { count - 1 }) % count
}

// Returns false if there's no room for the move.
pub fn Draft.move_edge(edit self, docket: Docket, direction: Direction, stride: Stride) -> Bool {
  text = docket.study.transcript_of(@id).text
  from = @position() else return false
  to = next_stop(text, from, @edge, direction, stride) else return false
  mark = @marks[@current]
  (start, end) = if @edge is :start { (to, mark.end) } else { (mark.start, to) }
  if start >= end { return false }

  var moved = copy @marks
  moved[@current] = Mark.over(text, start, end, mark.label)
  if not docket.has_room_for(@id, moved) { return false }
  @marks = moved
  true
}

fn next_stop(text: [Char], from: Size, edge: Edge, direction: Direction, stride: Stride) -> Size? {
  step = if direction is :forward { 1 } else { -1 }
  var at = from + step
  while 0 <= at <= text.size {
    if is_stop(text, at, edge, stride) { return at }
    at += step
  }

  none
}

fn is_stop(text: [Char], at: Size, edge: Edge, stride: Stride) -> Bool {
  (inside, outside) = if edge is :start { (at, at - 1) } else { (at - 1, at) }
  is_edge = match stride {
    :word => is_in_word(text, inside) and not is_in_word(text, outside)
    :letter => text.get(inside) is some(char) and not char.is_space()
  }

  is_edge and is_between_letters(text, at)
}

pub fn Draft.change_label(edit self, labels: [Label], direction: Direction) {
  edit mark = @marks.get(@current) else return

  // A saved ruling may have a label that the researchers have since stopped using.
  at = if labels.find(mark.label) is some(had) { neighbor(had, direction, labels.size) } else { 0 }
  mark.label = labels[at]
}

pub fn Draft.remove_mark(edit self) {
  if @marks.is_empty() { return }
  _ = @marks.remove(@current)
  if @current > 0 { @current -= 1 }
}
