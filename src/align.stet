// Lines up two researchers' marks on one transcript, and says what they disagree about.
import ./marks { Mark, are_in_order, ends_before_the_rest }

// Marks that overlap, directly or through others. `start` and `end` enclose them all.
pub type Group {
  pub readonly start: Size,
  pub readonly end: Size,
  pub readonly first: List<Mark>,
  pub readonly second: List<Mark>,
}
  claim @start < @end and @first.size + @second.size > 0
  claim every mark in @first { @start <= mark.start and mark.end <= @end }
  claim every mark in @second { @start <= mark.start and mark.end <= @end }
  claim (any mark in @first { mark.end == @end }) or (any mark in @second { mark.end == @end })
  claim are_in_order(@first) and are_in_order(@second)
  // It can't be cut in two without cutting through a mark.
  claim every at: Int {
    if @start < at < @end { cuts(at, @first) or cuts(at, @second) }
  }

spec fn cuts(at: Int, marks: [Mark]) -> Bool {
  any mark in marks { mark.start < at < mark.end }
}

pub type Side = first | second

pub fn Group.marks_of(self, side: Side) -> [Mark] {
  match side {
    :first => @first
    :second => @second
  }
}

fn Group.new(side: Side, mark: Mark) -> Group {
  match side {
    :first => Group { start: mark.start, end: mark.end, first: [mark], second: [] }
    :second => Group { start: mark.start, end: mark.end, first: [], second: [mark] }
  }
}

fn Group.add(edit self, side: Side, mark: Mark) {
  proved require @start <= mark.start < @end
  proved require every earlier in @marks_of(side) { earlier.end <= mark.start }

  @end = max(@end, mark.end)
  match side {
    :first => @first.push(mark)
    :second => @second.push(mark)
  }
}

// Marks that only touch go in different groups.
pub fn align(first: [Mark], second: [Mark]) -> List<Group> {
  require are_in_order(first), are_in_order(second)

  // Every mark is in exactly one group, and no other mark is in any.
  claim result.flat_map(group => group.first) == first
  claim result.flat_map(group => group.second) == second
  claim every group in result {
    (every mark in group.first { first.has(mark) })
      and (every mark in group.second { second.has(mark) })
  }

  // Groups don't overlap, so marks that do are in the same one.
  claim every i in 1..result.size { result[i - 1].end <= result[i].start }

  var groups = List<Group>(), i: Size = 0, j: Size = 0
  while i < first.size or j < second.size {
    // Each side's marks so far are in the groups, in order.
    invariant groups.flat_map(group => group.first) == first[..i]
      and groups.flat_map(group => group.second) == second[..j]
    invariant if groups.last() is some(last) {
      (i == first.size or last.start <= first[i].start)
        and (j == second.size or last.start <= second[j].start)
    }

    invariant if groups.last() is some(last) {
      (i == first.size or every mark in last.first { mark.end <= first[i].start })
        and (j == second.size or every mark in last.second { mark.end <= second[j].start })
    }

    if j == second.size or (i < first.size and first[i].start <= second[j].start) {
      place(edit groups, :first, first[i])
      i += 1
    } else {
      place(edit groups, :second, second[j])
      j += 1
    }
  }

  groups
}

fn place(edit groups: List<Group>, side: Side, mark: Mark) {
  proved require if groups.last() is some(last) { last.start <= mark.start }
  proved require if groups.last() is some(last) {
    every earlier in last.marks_of(side) { earlier.end <= mark.start }
  }

  claim groups.flat_map(group => group.first)
    == (old groups).flat_map(group => group.first) + if side is :first { [mark] } else { [] }
  claim groups.flat_map(group => group.second)
    == (old groups).flat_map(group => group.second) + if side is :second { [mark] } else { [] }

  if not groups.is_empty() and mark.start < groups[groups.size - 1].end {
    groups[groups.size - 1].add(side, mark)
  } else {
    groups.push(Group.new(side, mark))
  }
}

pub table Dispute | title: Str   | meaning: Str {
  edges           | "edges"      | "Same kind, different edges"
  kind            | "kind"       | "Same edges, different kind"
  edges_and_kind  | "edges+kind" | "Different edges and kind"
  one_sided       | "one only"   | "Marked by only one"
}

// Returns none if the group is an agreement. Any other group is a case.
pub fn Group.dispute(self) -> Dispute? {
  claim (result is :one_sided) == (@first.is_empty() or @second.is_empty())
  claim if result is not :one_sided {
    (result is :edges | :edges_and_kind) == not same_edges(@first, @second)
      and (result is :kind | :edges_and_kind) == not same_kind(@first, @second)
  }

  // An agreement, or a case that's only about kind, has one mark from each researcher.
  claim if result is none or result is :kind { @first.size == 1 and @second.size == 1 }

  if @first.is_empty() or @second.is_empty() { return :one_sided }
  edges_match = @first.size == @second.size and every i in 0..@first.size {
    @first[i].start == @second[i].start and @first[i].end == @second[i].end
  }

  // Two such marks would leave a place to cut the group, where the first of them ends.
  prove if edges_match and @first.size > 1 {
    @start < @first[0].end < @end
      and not cuts(@first[0].end, @first)
      and not cuts(@first[0].end, @second)
  } by {
    // No later mark starts before that place.
    ends_before_the_rest(@first)
  }

  dispute_for(edges_match, labels_match(@first, @second))
}

// With the same labels in the same order, two versions differ at most in where each expression
// ends.
fn labels_match(first: [Mark], second: [Mark]) -> Bool {
  label = first[0].label
  has_one_label = first.all(mark => mark.label == label) and second.all(mark => mark.label == label)
  has_one_label
    or (first.size == second.size
      and every i in 0..first.size { first[i].label == second[i].label })
}

table dispute_for(edges_match: Bool, kinds_match: Bool) -> Dispute? {
  true  | true  => none
  false | true  => :edges
  true  | false => :kind
  false | false => :edges_and_kind
}

spec fn same_edges(first: [Mark], second: [Mark]) -> Bool {
  first.map(mark => (mark.start, mark.end)) == second.map(mark => (mark.start, mark.end))
}

spec fn same_kind(first: [Mark], second: [Mark]) -> Bool {
  has_one_label = every one in first {
    every other in second { one.label == other.label }
  }

  has_one_label or first.map(mark => mark.label) == second.map(mark => mark.label)
}
