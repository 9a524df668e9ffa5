// Helpers that make up transcripts for the other tests.
import ./marks { Label, Mark, text_of }
import ./markup
import ./study { Researchers, Study, Transcript }

type Few = Int where 0 <= it <= 3

// A gap, and then a mark. The numbers are small, so that two versions often overlap or agree.
pub data Step { gap: Few, extra_length: Few, is_noun: Bool }

// Long enough for 40 steps, with repeated phrases and the notation's own signs.
pub fn sample_text() -> List<Char> { "poa\{ũ}|\\doo,".repeat(30).char_list() }

pub fn marks_from(steps: [Step]) -> List<Mark> {
  text = sample_text()
  var made = List<Mark>(), at = 0
  for step in steps.first_items(40) {
    start = at + step.gap
    at = start + 1 + step.extra_length
    label: Label = if step.is_noun { "noun" } else { "verb" }
    made.push(Mark.over(text, start, at, label))
  }

  made
}

// A researcher's file, with these marks on the sample text.
pub fn file_with(marks: [Mark]) -> Text { text_of(markup.write(sample_text(), marks)) }

pub fn researchers() -> Researchers { Researchers { first: "amina", second: "brian" } }

// A study of one transcript, from the two researchers' files.
pub fn study_of(first: Str, second: Str) -> Study {
  Study.new(researchers(), [Transcript.new("t.txt", researchers(), first, second)])
}

// A study of several transcripts, which are called 0.txt, 1.txt and so on.
pub fn study_of_all(copies: [(Text, Text)]) -> Study {
  var transcripts = List<Transcript>()
  for at, (first, second) in copies {
    transcripts.push(Transcript.new("{at}.txt", researchers(), first, second))
  }

  Study.new(researchers(), transcripts)
}

// Brian has Amina's edges. He agrees about a `verb` or an `adv`, and calls every other mark a
// `noun`. Her copy can't have braces of its own.
pub fn brians_copy(by_amina: Str) -> Text {
  pieces = by_amina.split('{').map(piece => {
    (label, some(rest)) = piece.cut('|') else return "{piece}"
    if label is "verb" | "adv" { "{piece}" } else { "noun|{rest}" }
  })

  pieces.join("\{")
}

// A study of one transcript, from Amina's copy alone.
pub fn study_from(by_amina: Str) -> Study { study_of(by_amina, brians_copy(by_amina)) }

// Amina's and Brian's copies of a phrase that only she has marked.
pub fn only_amina(phrase: Str) -> (Text, Text) { ("\{n|{phrase}}", phrase) }
