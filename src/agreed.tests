import ./samples { study_of }

fn after_ruling(first: Str, second: Str, ruling: Ruling?) -> Text {
  var docket = Docket.new(study_of(first, second))
  docket.rule(0, ruling)
  transcript(docket, 0).trim_suffix("\n")
}

test "agreements are kept, and a case follows its ruling" {
  amina = `{name|Oti}  {idiom|alikula fare} yangu`
  brian = `{name|Oti}  {verb|alikula} {loan|fare} yangu`
  longer = Mark { start: 5, end: 23, label: "idiom", phrase: "alikula fare yangu" }
  expect after_ruling(amina, brian, :first) == amina
  expect after_ruling(amina, brian, :second) == brian
  expect after_ruling(amina, brian, :adjusted([longer])) == `{name|Oti}  {idiom|alikula fare yangu}`
  expect after_ruling(amina, brian, :adjusted([])) == `{name|Oti}  alikula fare yangu`
  expect after_ruling(amina, brian, none) == `{name|Oti}  {UNDECIDED|alikula fare} yangu`
  expect after_ruling(amina, brian, :both)
    == `{name|Oti}  {idiom OR verb (alikula) + loan (fare)|alikula fare} yangu`
}

test "both versions can be valid when they cross, or when one is no mark" {
  expect after_ruling(`{n|a b} c`, `a {n|b c}`, :both) == `{n (a b) OR n (b c)|a b c}`
  expect after_ruling(`a`, `{n|a}`, :both) == `{unmarked OR n|a}`
  expect after_ruling(`{n|a|{{} b`, `{n|a|{{ b}`, :both) == `{n (a__) OR n|a|{{ b}`
}
