// A mark is a stretch of a transcript with one of the study's labels. Positions count characters
// from the start of the transcript, without its markup.
import unicode

pub fn is_label_char(char: Char) -> Bool { not (char is '{' | '}' | '|' | '\n') }

pub type Label = Text
  where not it.char_list().is_empty() and it.char_list().all(char => is_label_char(char))

// `end` is the position after the last character, and `phrase` is what the transcript says there.
pub data Mark { start: Size, end: Size, label: Label, phrase: Text } where start < end

pub fn Mark.over(text: [Char], start: Size, end: Size, label: Label) -> Mark {
  require start < end <= text.size

  Mark { start, end, label, phrase: text_of(text[start..end]) }
}

// Whether the text has the mark's phrase at the mark's position.
pub spec fn is_on(mark: Mark, text: [Char]) -> Bool {
  mark.end <= text.size and mark.phrase == utf8_of(text[mark.start..mark.end])
}

// Whether the mark has a character in `start..end`.
pub spec fn overlaps(mark: Mark, start: Int, end: Int) -> Bool {
  mark.start < end and start < mark.end
}

// Returns whether each mark ends before the next one starts. They may touch.
pub fn are_in_order(marks: [Mark]) -> Bool {
  every i in 1..marks.size { marks[i - 1].end <= marks[i].start }
}

pub proof fn ends_before_the_rest(marks: [Mark]) {
  require every i in 1..marks.size { marks[i - 1].end <= marks[i].start }
  claim every j in 0..marks.size {
    every i in 0..j { marks[i].end <= marks[j].start }
  }
}

pub fn text_of(chars: [Char]) -> Text {
  claim result.char_list() == chars and result == utf8_of(chars)

  var text = ""
  for char in chars { text.push_char(char) }
  text
}

pub spec fn utf8_of(chars: [Char]) -> [u8] {
  claim result.size <= 4 * chars.size

  last = chars.last() else return []
  utf8_of(chars[..chars.size - 1]) + "{last}".bytes
}

pub proof fn utf8_of_joins(one: [Char], other: [Char]) {
  claim utf8_of(one + other) == utf8_of(one) + utf8_of(other)
}

// Returns the marks in one line, as in "verb (alikula) + loan (fare)".
pub fn describe(marks: [Mark]) -> Text {
  if marks.is_empty() { return "unmarked" }
  marks.map(mark => "{mark.label} ({in_one_line(mark.phrase)})").join(" + ")
}

// This can end up in an agreed transcript, so it keeps the spaces that aren't ASCII.
pub fn in_one_line(phrase: Str) -> Text { phrase.words().list().join(" ") }

// Capitals and spacing don't make another phrase, but any other difference in spelling does.
pub fn phrase_key(phrase: Str) -> Text { unicode.name_key(unicode.words(phrase).join(" ")) }
