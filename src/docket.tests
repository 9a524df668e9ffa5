import ./samples { study_of, study_of_all }

fn new_docket() -> Docket {
  Docket.new(study_of(`{address|msee} {n|a b} {address|msee}`, `{n|msee} {n|a} b {n|msee}`))
}

test "a ruling settles only its own case, and can be replaced or withdrawn" {
  var docket = new_docket()
  docket.rule(0, :first)
  docket.rule(1, :both)
  docket.rule(0, :second)
  expect docket.rulings.keys() == [1, 0] and docket.rulings.values() == [:both, :second]
  docket.rule(1, none)
  expect docket.rulings.keys() == [0]
}

test "two cases can't both take the words between them" {
  var docket = Docket.new(study_of(`{n|a} b {n|c}`, `a b c`))
  text = docket.study.transcripts[0].text
  (left, right) = ([Mark.over(text, 0, 3, "n")], [Mark.over(text, 2, 5, "n")])
  expect docket.has_room_for(0, left) and docket.has_room_for(1, right)
  docket.rule(0, :adjusted(copy left))
  expect not docket.has_room_for(1, right)
  docket.rule(0, none)
  docket.rule(1, :adjusted(copy right))
  expect not docket.has_room_for(0, left)
  expect not docket.has_room_for(1, [Mark.over(text, 2, 3, "n")])
}

test "an adjustment in one transcript doesn't limit a case in another" {
  var docket = Docket.new(study_of_all([(`a {n|b} c`, "a b c"), (`a {n|b} c`, "a b c")]))
  whole = [Mark.over(docket.study.transcripts[0].text, 0, 5, "n")]
  (earlier, later) = each((0, 1), (1, 0))
  docket.rule(earlier, :adjusted(copy whole))
  expect docket.has_room_for(later, whole)
}

// The mark reaches one word back, one on, both or neither.
fn widened(docket: Docket, id: CaseId, choice: Int) -> Ruling {
  group = docket.study.group_of(id)
  (start, end) = (group.start - 2 * (choice % 2), group.end + 2 * (choice / 2 % 2))
  :adjusted([Mark.over(docket.study.transcripts[0].text, start, end, "v")])
}

test "ruling on cases together is ruling on each that has room in turn" (
  steps: List<List<(u8, u8)>>,
) {
  var together = Docket.new(study_of("a {`{n|b} a `.repeat(5)}", "a {"b a ".repeat(5)}"))
  var singly = copy together
  for step in steps {
    wanted = Map.of(step, ((id, choice)) => (CaseId(id % 5), widened(singly, id % 5, choice)))
    together.rule_all(together.those_with_room(wanted))
    for id, ruling in wanted {
      if singly.allows(id, ruling) { singly.rule(id, ruling) }
    }

    expect together.decisions() == singly.decisions()
  }
}
