import ./markup
import ./samples { Step, marks_from, sample_text }

fn groups_of(first: Str, second: Str) -> List<Group> {
  align(markup.read(first.char_list()).marks, markup.read(second.char_list()).marks)
}

fn disputes(first: Str, second: Str) -> List<Dispute?> {
  groups_of(first, second).map(group => group.dispute())
}

test "edges and kind are told apart" {
  expect disputes(`{n|doo} zangu`, `{n|doo} zangu`) == [none]
  expect disputes(`{n|doo} zangu`, `{n|doo zangu}`) == [:edges]
  expect disputes(`ame{n|chill}`, `{n|amechill}`) == [:edges]
  expect disputes(`{n|doo} zangu`, `{v|doo} zangu`) == [:kind]
  expect disputes(`{noun|doo}`, `{Noun|doo}`) == [:kind]
  expect disputes(`{n|doo} zangu`, `{v|doo zangu}`) == [:edges_and_kind]
  expect disputes(`{n|doo} zangu`, `doo {n|zangu}`) == [:one_sided, :one_sided]
  expect disputes(`doo`, `doo`).is_empty()
}

test "one long phrase against several short ones is one case" {
  [group] = groups_of(`{i|amekula fare yangu}`, `{i|amekula} {i|fare} {i|yangu}`) else panic("one")
  expect group.first.size == 1 and group.second.size == 3 and group.dispute() == :edges
  expect disputes(`{i|amekula fare}`, `{i|amekula} {loan|fare}`) == [:edges_and_kind]
}

test "a boundary that moves between two marks is about edges, if the labels are the same list" {
  expect disputes(`{tense|ame}{loan|chill}`, `{tense|am}{loan|echill}`) == [:edges]
  expect disputes(`{address|msee} {place|wa} {place|mtaa}`, `{address|msee wa mtaa}`)
    == [:edges_and_kind]
  expect disputes(
    `{address|msee wa} {place|mtaa} {place|wetu}`,
    `{address|msee} {place|wa mtaa wetu}`,
  ) == [:edges_and_kind]
}

type Kind = noun | verb | loan
type Shift = Int where 0 <= it <= 2

// An expression, and how far along each researcher has its start.
data Expression { kind: Kind, first: Shift, second: Shift }

// Each mark ends where the next one starts.
fn touching_marks(expressions: [Expression], shift: fn(Expression) -> Shift) -> List<Mark> {
  edges =
    List.filled_by(expressions.size, i => 3 * i + shift(expressions[i])) + [3 * expressions.size]
  List.filled_by(expressions.size, i => {
    Mark.over(sample_text(), edges[i], edges[i + 1], expressions[i].kind.name)
  })
}

type Expressions = List<Expression> where 1 <= it.size <= 12

test "moving boundaries never makes a dispute about kind, and never hides one" (
  expressions: Expressions,
  place: u8,
) {
  first = touching_marks(expressions, each => each.first)
  var second = touching_marks(expressions, each => each.second)
  for group in align(first, second) {
    expect group.first == group.second or group.dispute() is :edges
  }

  at = place % second.size
  second[at].label = if second[at].label == "noun" { "verb" } else { "noun" }
  for group in align(first, second) {
    expect (group.dispute() is :kind | :edges_and_kind) == group.second.has(second[at])
  }
}

test "a chain of overlaps is one case, but marks that only touch are two" {
  expect disputes(`{n|a b} {n|c d}`, `a {n|b c} {n|d}`) == [:edges]
  expect disputes(`{n|ame}chill`, `ame{n|chill}`) == [:one_sided, :one_sided]
  expect disputes(`{n|ame}{v|chill}`, `{n|ame}{v|chill}`) == [none, none]
}

// Returns each pair of marks, by their positions in the list, that a chain of overlaps joins.
fn joined_pairs(all: [Mark]) -> Set<(Int, Int)> {
  var joined = Set<(Int, Int)>()
  for i, one in all {
    for j, other in all {
      if one.start < other.end and other.start < one.end { joined.add((i, j)) }
    }
  }

  for via in 0..all.size {
    for i in 0..all.size {
      for j in 0..all.size {
        if joined.has((i, via)) and joined.has((via, j)) { joined.add((i, j)) }
      }
    }
  }

  joined
}

test "marks share a group just when overlaps join them" (ones: List<Step>, others: List<Step>) {
  first = marks_from(ones.first_items(12))
  second = marks_from(others.first_items(12))
  groups = align(first, second)
  expect groups.flat_map(group => group.first) == first
  expect groups.flat_map(group => group.second) == second

  homes = first.map(mark => groups.find_where(group => group.first.has(mark)))
    + second.map(mark => groups.find_where(group => group.second.has(mark)))
  joined = joined_pairs(first + second)
  for i, home in homes {
    for j, other in homes { expect (home == other) == joined.has((i, j)) }
  }

  for group in groups {
    expect (group.dispute() is none) == (group.first == group.second)
  }
}
