import ./samples { study_of }

fn after_ruling(first: Str, second: Str, ruling: Ruling?) -> Text {
  var docket = Docket.new(study_of(first, second))
  docket.rule(0, ruling)
  transcript(docket, 0).trim_suffix("\n")
}

test "agreements are kept, and a case follows its ruling" {
  amina = `{name|Oti}  {idiom|alikula fare} yangu`
  brian = `{name|Oti}  {verb|alikula} {loan|fare} yangu`
  longer = Mark { start: 5, end: 23, label: "idiom", phrase: "alikula fare yangu" }
  expect after_ruling(amina, brian, :first) == amina
  expect after_ruling(amina, brian, :second) == brian
  expect after_ruling(amina, brian, :adjusted([longer])) == `{name|Oti}  {idiom|alikula fare yangu}`
  expect after_ruling(amina, brian, :adjusted([])) == `{name|Oti}  alikula fare yangu`
  expect after_ruling(amina, brian, none) == `{name|Oti}  {UNDECIDED|alikula fare} yangu`
  expect after_ruling(amina, brian, :both)
    == `{name|Oti}  {idiom OR verb (alikula) + loan (fare)|alikula fare} yangu`
}

test "both versions can be valid when they cross, or when one is no mark" {
  expect after_ruling(`{n|a b} c`, `a {n|b c}`, :both) == `{n (a b) OR n (b c)|a b c}`
  expect after_ruling(`a`, `{n|a}`, :both) == `{unmarked OR n|a}`
  expect after_ruling(`{n|a|{{} b`, `{n|a|{{ b}`, :both) == `{n (a__) OR n|a|{{ b}`
}

test "apostrophes, accents, capitals and spaces are left as they were typed" {
  words = "Ng’ang’a ng'ang'a “sasa” – mũtu mu\u{303}tu ﬁti\u{a0}poa\t tu\u{200b} \n\n\u{feff}Eeh "
  marked = "\{n|{words}}{words}"
  expect after_ruling(marked, words + words, :second) == words + words
  expect after_ruling(marked, words + words, :first) == "\{n|{words.trim()}} {words}"
}

test "no character is respelled" {
  var words = ""
  for point in 1..0x1_0000 {
    if Char.of(u32(point)) is some(char) and char is not '{' | '}' { words.push_char(char) }
  }

  words.add("😂")
  expect after_ruling("\{n|{words}}", words, :first) == "\{n|{words}}"
}
