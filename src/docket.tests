import ./samples { study_of, study_of_all }

fn new_docket() -> Docket {
  Docket.new(study_of(`{address|msee} {n|a b} {address|msee}`, `{n|msee} {n|a} b {n|msee}`))
}

test "a ruling settles only its own case, and can be replaced or withdrawn" {
  var docket = new_docket()
  docket.rule(0, :first)
  docket.rule(1, :both)
  docket.rule(0, :second)
  expect docket.rulings.keys() == [1, 0] and docket.rulings.values() == [:both, :second]
  docket.rule(1, none)
  expect docket.rulings.keys() == [0]
}

test "two cases can't both take the words between them" {
  var docket = Docket.new(study_of(`{n|a} b {n|c}`, `a b c`))
  text = docket.study.transcripts[0].text
  (left, right) = ([Mark.over(text, 0, 3, "n")], [Mark.over(text, 2, 5, "n")])
  expect docket.has_room_for(0, left) and docket.has_room_for(1, right)
  docket.rule(0, :adjusted(copy left))
  expect not docket.has_room_for(1, right)
  docket.rule(0, none)
  docket.rule(1, :adjusted(copy right))
  expect not docket.has_room_for(0, left)
  expect not docket.has_room_for(1, [Mark.over(text, 2, 3, "n")])
}

test "an adjustment in one transcript doesn't limit a case in another" {
  var docket = Docket.new(study_of_all([(`a {n|b} c`, "a b c"), (`a {n|b} c`, "a b c")]))
  whole = [Mark.over(docket.study.transcripts[0].text, 0, 5, "n")]
  (earlier, later) = each((0, 1), (1, 0))
  docket.rule(earlier, :adjusted(copy whole))
  expect docket.has_room_for(later, whole)
}
