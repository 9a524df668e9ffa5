import ./samples { Step, marks_from, sample_text, study_of }

fn refusal(first: Str, second: Str) -> Text {
  _ = study_of(first, second) catch e { return e.message }
  "accepted"
}

test "the cases are the groups that aren't agreements" {
  study = study_of("\{n|a} \{n|b}\n\{v|c d}", "\{n|a} \{adj|b}\n\{v|c} d")
  expect study.cases == [
    Case { transcript: 0, group: 1, dispute: :kind },
    Case { transcript: 0, group: 2, dispute: :edges },
  ]
  expect study.labels == ["adj", "n", "v"]
  expect study.transcripts[0].phrase(study.group_of(1)) == "c d"
  expect [0, 3, 4].map(at => study.transcripts[0].line_at(at)) == [1, 1, 2]
}

test "copies that are spelled differently are refused, and neither is corrected" {
  expect refusal("Sasa\nNi \{n|manze} tu\nPoa", "Sasa\nNi \{n|manzee} tu\nPoa")
    == "t.txt, line 2: the two copies differ in more than their marks. "
      + `amina has "Ni manze tu", and brian has "Ni manzee tu". `
      + "They part at character 9 of that line, not counting markup: U+0020 against U+0065"
  expect refusal("Sasa\n", "Sasa\nPoa\n").ends_with(
    `amina has nothing more, and brian has "Poa". `
      + "They part at character 1 of that line, not counting markup: nothing against U+0050"
  )
  expect refusal("Poa", "poa") != "accepted"
}

table Sign         | typed: Str  | code: Str {
  letter           | "a"         | "U+0061"
  space            | " "         | "U+0020"
  no_break_space   | "\u{a0}"    | "U+00A0"
  tilde            | "\u{303}"   | "U+0303"
  zero_width_space | "\u{200b}"  | "U+200B"
  emoji            | "\u{1f60e}" | "U+1F60E"
  brace            | `{{`        | "U+007B"
  line_break       | "\n"        | "U+000A"
}

fn typed(signs: [Sign]) -> Text { signs.map(sign => sign.typed).join("") }

test "a refusal leads to the first character that differs, whatever comes before it" (
  before: List<Sign>,
  one: Sign,
  other: Sign,
  after: List<Sign>,
) {
  if one == other { return }

  // Both copies begin with the two letters of "Eh", which only Amina has marked.
  var line = 1, column = 3
  for sign in before {
    (line, column) = if sign is :line_break { (line + 1, 1) } else { (line, column + 1) }
  }

  message = refusal(`{n|Eh}` + typed(before + [one] + after), "Eh" + typed(before + [other]))
  expect message.starts_with("t.txt, line {line}: ")
  expect message.ends_with(
    "character {column} of that line, not counting markup: {one.code} against {other.code}"
  )
}

test "a copy ends after its last line break, even if that wasn't typed" {
  expect refusal(each("Poa", "Poa\n", "Poa\r\n"), "Poa tu").ends_with("U+000A against U+0020")
  expect refusal("", "Poa").ends_with("nothing against U+0050")
}

test "line endings and a byte-order mark aren't spelling" {
  study = study_of("\u{feff}a\r\n\{n|b}\r\n", "a\n\{n|b}")
  expect text_of(study.transcripts[0].text) == "a\nb\n" and study.cases.is_empty()
}

test "a mark can take in the last line break" {
  study = study_of("a \{n|b\n}", each("a \{n|b}\n", "a \{n|b}", "a \{n|b\r\n}"))
  expect text_of(study.transcripts[0].text) == "a b\n" and study.cases.is_empty()
}

test "a mistake in the markup names the researcher's file" {
  expect refusal("a b", `a {n|b`) == "brian/t.txt, line 1, column 3: this mark is never closed"
}

test "a fingerprint is the SHA-256 of the text up to there" (
  first: List<Step>,
  second: List<Step>,
) {
  text = sample_text()
  (one, other) = (markup.write(text, marks_from(first)), markup.write(text, marks_from(second)))
  transcript = study_of(text_of(one), text_of(other)).transcripts[0]
  for at, group in transcript.groups {
    for end in [group.end, group.end + 1, text.size] {
      expect transcript.fingerprint(at, end) == codec.hex(sha256.sha256(text_of(text[..end])))
    }
  }
}

test "an empty transcript has no cases" { expect study_of("", "").cases.is_empty() }
