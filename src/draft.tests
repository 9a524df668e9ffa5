import ./marks { describe }
import ./samples { study_of }

// Moves an edge of the first mark as far as it will go, and returns the phrase after each move.
fn phrases(marked: Str, edge: Edge, direction: Direction, stride: Stride) -> List<Text> {
  docket = Docket.new(study_of(marked, marked.replace(`{x|`, `{y|`)))
  var draft = Draft { id: 0, marks: docket.study.group_of(0).first, edge }
  var seen = List<Text>()
  while draft.move_edge(docket, direction, stride) { seen.push(draft.marks[0].phrase) }
  seen
}

test "an edge moves by words, and leaves punctuation outside" {
  expect phrases(`{x|ni} noma, ng'ang'a!`, :end, :forward, :word)
    == ["ni noma", "ni noma, ng'ang'a"]
  expect phrases(`'Ni' ame{x|chill}`, :start, :back, :word) == ["amechill", "Ni' amechill"]
  expect phrases(`{x|a b c}`, :end, :back, :word) == ["a b", "a"]
}

test "an edge moves by letters, and never splits one or stops on a space" {
  expect phrases("\{x|u\u{303}a b}", :start, :forward, :letter) == ["a b", "b"]
  expect phrases("\{x|a}u\u{303}!", :end, :forward, :letter) == ["au\u{303}", "au\u{303}!"]
}

test "an edge stops at an agreement or another case" {
  expect phrases(`{x|a} b {n|c} d`, :end, :forward, :word) == ["a b"]
  expect phrases(`{x|a} b {x|c} d`, :end, :forward, :word) == ["a b"]
  expect phrases(`a {n|b} c {x|d}`, :start, :back, :word) == ["c d"]
}

test "marks can be chosen, relabeled and removed, and can't run into each other" {
  docket = Docket.new(study_of(`{verb|alikula} {loan|fare}`, `{idiom|alikula fare}`))
  var draft = Draft.new(0, docket.study.group_of(0).first)
  expect not draft.move_edge(docket, :forward, :word)

  draft.choose_edge(:forward)
  expect draft.position() == 8
  draft.change_label(docket.study.labels, :back)
  expect describe(draft.marks) == "verb (alikula) + idiom (fare)"

  draft.remove_mark()
  draft.remove_mark()
  draft.remove_mark()
  draft.choose_edge(:back)
  expect draft.position() is none and not draft.move_edge(docket, :forward, :word)
}

test "a mark can't be shrunk to nothing, and Down goes through every edge" {
  expect phrases(`a{x|b}c`, :end, :back, :letter).is_empty()
  expect phrases(`a{x|b}c`, :start, :forward, :letter).is_empty()

  docket = Docket.new(study_of(`{verb|alikula} {loan|fare}`, `{idiom|alikula fare}`))
  var draft = Draft.new(0, docket.study.group_of(0).first)
  for position in [8, 12, 0, 7] {
    draft.choose_edge(:forward)
    expect draft.position() == position
  }
}

test "a label that the researchers no longer use can be changed to one that they do" {
  var draft = Draft.new(0, [Mark { start: 0, end: 3, label: "cash", phrase: "doo" }])
  draft.change_label(["money", "noun"], each(:forward, :back))
  expect describe(draft.marks) == "money (doo)"
}
