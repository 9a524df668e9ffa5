// A list of like cases, some of which the senior speaker has ticked. A `height` is the number of
// rows that the screen has room for.
import ./docket { Docket }
import ./study { CaseId }

pub type Move = up | down | page_up | page_down | home | end

pub type Checklist {
  // In queue order.
  pub readonly cases: Frozen<List<CaseId>>,
  // The case that it was opened on.
  pub readonly origin: CaseId,
  // The position in `cases` of the one that's highlighted.
  pub readonly row: Size,
  pub readonly ticked: Frozen<Set<CaseId>>,
  // The cases whose rows have been on the screen since it was opened.
  pub readonly shown: Frozen<Set<CaseId>>,
  // The first row on the screen, unless that would hide the highlight or leave rows empty.
  top: Size = 0,
}
  claim @row < @cases.size
  claim every method { identical(@cases, old @cases) and @origin == old @origin }
  // Nothing else ticks a case.
  claim every method except [toggle, tick_open, tick_all_open] {
    every id in @ticked { (old @ticked).has(id) }
  }
  claim every method except [note_shown] { identical(@shown, old @shown) }

pub fn Checklist.new(take cases: List<CaseId>, origin: CaseId) -> Checklist {
  claim result.ticked.is_empty() and result.shown.is_empty() and result.highlighted() == origin

  row = cases.find(origin) else panic("a case is like itself")
  Checklist {
    cases: Frozen.of(cases),
    origin,
    row,
    ticked: Frozen.of(Set()),
    shown: Frozen.of(Set()),
  }
}

pub fn Checklist.highlighted(self) -> CaseId { @cases[@row] }

// Returns the first row that's on the screen, and the one after the last.
pub fn Checklist.rows_shown(self, height: Size) -> (Size, Size) {
  claim result.1 <= @cases.size and result.1 - result.0 == min(height, @cases.size)
  claim height == 0 or result.0 <= @row < result.1

  wanted = if @top <= @row < @top + height { @top } else { @row }
  first = min(wanted, max(@cases.size - height, 0))
  (first, min(first + height, @cases.size))
}

pub fn Checklist.note_shown(edit self, height: Size) {
  spec rows = old @rows_shown(height)
  claim every id: CaseId {
    @shown.has(id) == ((old @shown).has(id) or @cases[rows.0..rows.1].has(id))
  }

  (first, end) = @rows_shown(height)
  on_screen = @cases[first..end]
  @shown.edit_value(shown => shown.extend(on_screen))
}

pub fn Checklist.move(edit self, move: Move, height: Size) {
  claim identical(@ticked, old @ticked)

  // No row is passed over on the way from one screenful to the next.
  claim if move is not :home | :end {
    (was, now) = ((old self).rows_shown(height), @rows_shown(height))
    height == 0 or (now.0 <= was.1 and was.0 <= now.1)
  }

  top = @rows_shown(height).0
  last = @cases.size - 1
  (@row, @top) = match move {
    :up => (max(@row - 1, 0), max(min(top, @row - 1), 0))
    :down => (min(@row + 1, last), max(top, @row + 2 - height))
    :page_up => (max(@row - height, 0), max(top - height, 0))
    :page_down => (min(@row + height, last), top + height)
    :home => (0, 0)
    :end => (last, last)
  }
}

// The rows follow the highlight while `top` would hide it, as it may in a list that has just
// opened. Ticking fixes them where they are, so that the step which comes next can move the
// highlight to another row on the screen without scrolling.
fn Checklist.pin_rows(edit self, height: Size) { @top = @rows_shown(height).0 }

pub fn Checklist.toggle(edit self, height: Size) {
  claim every id: CaseId {
    (@ticked.has(id) != (old @ticked).has(id)) == (id == @highlighted() and height > 0)
  }

  if height == 0 { return }
  @pin_rows(height)
  id = @highlighted()
  @ticked.edit_value(ticked => if not ticked.add(id) { _ = ticked.swap_remove(id) })
}

// Ticks each open case that's on the screen.
pub fn Checklist.tick_open(edit self, docket: Docket, height: Size) {
  spec rows = old @rows_shown(height)
  claim every id: CaseId {
    @ticked.has(id)
      == ((old @ticked).has(id) or (@cases[rows.0..rows.1].has(id) and not docket.rulings.has(id)))
  }

  @pin_rows(height)
  (first, end) = @rows_shown(height)
  open = @cases[first..end].filter(id => not docket.rulings.has(id))
  @ticked.edit_value(ticked => ticked.extend(open))
}

// Ticks each open case, whether or not it has been shown. Returns how many ticks that added.
pub fn Checklist.tick_all_open(edit self, docket: Docket, height: Size) -> Size {
  claim every id: CaseId {
    @ticked.has(id) == ((old @ticked).has(id) or (@cases.has(id) and not docket.rulings.has(id)))
  }

  @pin_rows(height)
  added = @cases.filter(id => not docket.rulings.has(id) and not @ticked.has(id))
  @ticked.edit_value(ticked => ticked.extend(added))
  added.size
}

// The cases that a step may change, in queue order: those that are ticked and have been shown.
pub fn Checklist.chosen_cases(self) -> List<CaseId> {
  @cases.filter(id => @ticked.has(id) and @shown.has(id))
}

// The cases that are ticked, but haven't been shown.
pub fn Checklist.unseen_cases(self) -> Set<CaseId> { @ticked.difference(@shown) }

// Keeps just the ticks of the cases that a step left, and highlights the first case that's open or
// was left. Returns false if there's none.
pub fn Checklist.carry_on(edit self, docket: Docket, left: Set<CaseId>) -> Bool {
  @ticked.edit_value(ticked => ticked.retain(id => left.has(id)))
  @row = @cases.find_where(id => left.has(id) or not docket.rulings.has(id)) else return false
  true
}
