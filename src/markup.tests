import ./samples { Step, marks_from, sample_text }

fn text_in(source: Str) -> Text { text_of(read(source.char_list()).text) }
fn marks_in(source: Str) -> List<Mark> { read(source.char_list()).marks }

test "marks are taken out of the text" {
  source = `Niaje {address|msee}, {idiom|amekula fare}`
  expect text_in(source) == "Niaje msee, amekula fare"
  expect marks_in(source) == [
    Mark { start: 6, end: 10, label: "address", phrase: "msee" },
    Mark { start: 12, end: 24, label: "idiom", phrase: "amekula fare" },
  ]
}

test "a mark can be part of a word, and positions count characters" {
  expect marks_in(`ũ ame{loan: English|chill}`)
    == [Mark { start: 5, end: 10, label: "loan: English", phrase: "chill" }]
}

test "spaces inside the braces aren't part of the label or the mark" {
  expect text_in(`a{ noun | doo }b`) == "a doo b"
  expect marks_in(`a{ noun | doo }b`) == [Mark { start: 2, end: 5, label: "noun", phrase: "doo" }]
  expect marks_in("\{\u{a0}loan word\t|\u{a0}doo\n}")
    == [Mark { start: 1, end: 4, label: "loan word", phrase: "doo" }]
}

test "a transcriber's own signs are left alone" {
  expect text_in(`[laughs] <eh> {x|a|b} \ | {{cough{}`) == `[laughs] <eh> a|b \ | {cough}`
  expect marks_in(`{x|{{a{}}`).map(mark => mark.phrase) == [`{a}`]
}

test "a mistake is reported with its line and column" {
  expect marks_in("a\nb \{msee}") fails Mistake { line: 2, column: 3, problem: :no_label }
  expect marks_in(`{msee} {noun|doo}`) fails Mistake { line: 1, column: 1, problem: :no_label }
  expect marks_in(`{|msee}`) fails Mistake { line: 1, column: 1, problem: :no_label }
  expect marks_in(`{ |msee}`) fails Mistake { line: 1, column: 1, problem: :no_label }
  expect marks_in("\{no\nun|msee}") fails Mistake { line: 1, column: 1, problem: :no_label }
  expect marks_in(`a {noun| }`) fails Mistake { line: 1, column: 3, problem: :no_phrase }
  expect marks_in(`{a|b {c|d}}`) fails Mistake { line: 1, column: 6, problem: :nested }
  expect marks_in(`{a|b {{`) fails Mistake { line: 1, column: 1, problem: :unclosed }
  expect marks_in(`{a|b}}`) fails Mistake { line: 1, column: 6, problem: :stray_brace }
}

test "any source is refused or gives marks in order" (choices: List<u8>) {
  pieces = ["\{", "}", "|", "a", " ", "\n", "é", `{x|`, `{y|b}`]
  source = choices.map(choice => pieces[choice % pieces.size]).join("")
  version = read(source.char_list()) catch _ { return }
  expect marks.are_in_order(version.marks)
  expect version.marks.all(mark => mark.phrase == text_of(version.text[mark.start..mark.end]))
}

test "what's written reads back the same" (steps: List<Step>) {
  version = Version { text: sample_text(), marks: marks_from(steps) }
  expect read(write(version.text, version.marks)) == version
}
