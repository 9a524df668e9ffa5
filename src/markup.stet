// The notation for a marked transcript, as in `Niaje {address|msee}`. Only braces are special. A
// transcript's own `{` is written `{{`, and its `}` is written `{}`.
import unicode
import ./marks { Label, Mark, are_in_order, text_of }

// One researcher's copy of a transcript, split into its text and its marks.
pub data Version { text: List<Char>, marks: List<Mark> }

pub table Problem | message: Str {
  no_label        | "a mark needs a label and a bar, as in \{noun|msee}"
  no_phrase       | "this mark has no words in it"
  nested          | "a mark can't begin inside another one"
  unclosed        | "this mark is never closed"
  stray_brace     | "this brace closes no mark"
}

// The line and the column count from 1.
pub data Mistake { line: Size, column: Size, problem: Problem }

// Where a reader is in the notation.
type Place = in_text | after_brace | in_label

// What a marked transcript says, without its labels and braces.
pub spec fn spelling(source: [Char]) -> [Char] {
  last = source.last() else return []
  before = source[..source.size - 1]
  is_brace = last is '{' | '}'
  is_spelled = match place_after(before) {
    :in_text => not is_brace
    :after_brace => is_brace
    :in_label => false
  }

  if is_spelled { spelling(before) + [last] } else { spelling(before) }
}

spec fn place_after(source: [Char]) -> Place {
  last = source.last() else return :in_text
  match place_after(source[..source.size - 1]) {
    :in_text => if last == '{' { :after_brace } else { :in_text }
    :after_brace => if last is '{' | '}' { :in_text } else { :in_label }
    :in_label => if last == '|' { :in_text } else { :in_label }
  }
}

// `brace_at` is a position in the source, and `start` is one in the text.
type OpenMark { brace_at: Size, start: Size, label: Label }

pub fn read(source: [Char]) -> Version {
  claim if succeeds { result.text == spelling(source) }

  var text = List<Char>(), marks = List<Mark>()
  var place: Place = :in_text, brace_at: Size = 0, open: OpenMark? = none
  for at, char in source {
    invariant place == place_after(source[..at]) and text == spelling(source[..at])

    match place {
      :in_text => if char == '{' {
        (place, brace_at) = (:after_brace, at)
      } else if char == '}' {
        opened = open.take() else fail mistake(source, at, :stray_brace)
        mark = close(opened, text) else fail mistake(source, opened.brace_at, :no_phrase)
        marks.push(mark)
      } else {
        text.push(char)
      }
      :after_brace => if char is '{' | '}' {
        text.push(char)
        place = :in_text
      } else {
        if char == '|' { fail mistake(source, brace_at, :no_label) }
        place = :in_label
      }
      :in_label => if char == '|' {
        label = label_of(source[brace_at + 1..at]) else fail mistake(source, brace_at, :no_label)
        if open is not none { fail mistake(source, brace_at, :nested) }
        open = OpenMark { brace_at, start: text.size, label }
        place = :in_text
      }
    }
  }

  if place is not :in_text { fail mistake(source, brace_at, :no_label) }
  if open is some(opened) { fail mistake(source, opened.brace_at, :unclosed) }
  Version { text, marks }
}

fn label_of(typed: [Char]) -> Label? { Label.of(unicode.trim(text_of(typed))) }

// Spaces just inside the braces stay in the text but not in the mark, so that they can't cause a
// disagreement about edges.
fn close(opened: OpenMark, text: [Char]) -> Mark? {
  inside = text[opened.start..]
  first = try inside.find_where(char => not char.is_space())
  last = try inside.find_last_where(char => not char.is_space())
  Mark.over(text, opened.start + first, opened.start + last + 1, opened.label)
}

fn mistake(source: [Char], at: Size, problem: Problem) -> Mistake {
  (line, column) = line_and_column(source, at)
  Mistake { line, column, problem }
}

pub fn line_and_column(chars: [Char], at: Size) -> (Size, Size) {
  before = chars[..at]
  column = if before.find_last_where(char => char == '\n') is some(end) { at - end } else { at + 1 }
  (before.count(char => char == '\n') + 1, column)
}

pub fn write(text: [Char], marks: [Mark]) -> List<Char> {
  require are_in_order(marks), marks.all(mark => mark.end <= text.size)
  claim spelling(result) == text

  var out = List<Char>(), done: Size = 0
  for mark in marks {
    invariant place_after(out) is :in_text and spelling(out) == text[..done]

    write_words(edit out, text[done..mark.start])
    write_label(edit out, mark.label)
    write_words(edit out, text[mark.start..mark.end])
    out.push('}')
    done = mark.end
  }

  write_words(edit out, text[done..])
  out
}

fn write_words(edit out: List<Char>, words: [Char]) {
  proved require place_after(out) is :in_text
  claim place_after(out) is :in_text and spelling(out) == spelling(old out) + words

  for char in words {
    if char is '{' | '}' { out.push('{') }
    out.push(char)
  }
}

fn write_label(edit out: List<Char>, label: Label) {
  proved require place_after(out) is :in_text
  claim place_after(out) is :in_text and spelling(out) == spelling(old out)

  out.push('{')
  for at, char in label.char_list() {
    invariant place_after(out) == if at == 0 { :after_brace } else { :in_label }

    out.push(char)
  }

  out.push('|')
}
