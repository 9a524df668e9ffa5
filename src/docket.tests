import ./samples { study_of }

fn new_docket() -> Docket {
  Docket.new(study_of(`{address|msee} {n|a b} {address|msee}`, `{n|msee} {n|a} b {n|msee}`))
}

test "a ruling settles only its own case, and can be replaced or withdrawn" {
  var docket = new_docket()
  docket.rule(0, :first)
  docket.rule(1, :both)
  docket.rule(0, :second)
  expect docket.rulings.keys() == [1, 0] and docket.rulings.values() == [:both, :second]
  docket.rule(1, none)
  expect docket.rulings.keys() == [0]
}
