// The notation for a marked transcript, as in `Niaje {address|msee}`. Only braces are special. A
// transcript's own `{` is written `{{`, and its `}` is written `{}`.
import ./marks { Label, Mark, are_in_order, is_on, text_of }

// One researcher's copy of a transcript, split into its text and its marks.
pub data Version { text: List<Char>, marks: List<Mark> }

pub table Problem | message: Str {
  no_label        | "a mark needs a label and a bar, as in \{noun|msee}"
  no_phrase       | "this mark has no words in it"
  nested          | "a mark can't begin inside another one"
  unclosed        | "this mark is never closed"
  stray_brace     | "this brace closes no mark"
}

// The line and the column count from 1.
pub data Mistake { line: Size, column: Size, problem: Problem }

// Where a reader is in the notation.
type Place = in_text | after_brace | in_label

// What a marked transcript says, without its labels and braces.
pub spec fn spelling(source: [Char]) -> [Char] {
  last = source.last() else return []
  before = source[..source.size - 1]
  is_brace = last is '{' | '}'
  is_spelled = match place_after(before) {
    :in_text => not is_brace
    :after_brace => is_brace
    :in_label => false
  }

  if is_spelled { spelling(before) + [last] } else { spelling(before) }
}

spec fn place_after(source: [Char]) -> Place {
  last = source.last() else return :in_text
  match place_after(source[..source.size - 1]) {
    :in_text => if last == '{' { :after_brace } else { :in_text }
    :after_brace => if last is '{' | '}' { :in_text } else { :in_label }
    :in_label => if last == '|' { :in_text } else { :in_label }
  }
}

// The `{label|` that begins a mark. `at` is a position in the spelling.
pub spec data Opening { label: [Char], at: Int }

pub spec fn openings(source: [Char]) -> [Opening] {
  last = source.last() else return []
  before = source[..source.size - 1]
  if not (place_after(before) is :in_label and last == '|') { return openings(before) }
  openings(before) + [Opening { label: unfinished_label(before), at: spelling(before).size }]
}

spec fn unfinished_label(source: [Char]) -> [Char] {
  last = source.last() else return []
  if place_after(source) is not :in_label { return [] }
  unfinished_label(source[..source.size - 1]) + [last]
}

// The position in the spelling of each brace that ends a mark.
pub spec fn closings(source: [Char]) -> [Int] {
  last = source.last() else return []
  before = source[..source.size - 1]
  if not (place_after(before) is :in_text and last == '}') { return closings(before) }
  closings(before) + [spelling(before).size]
}

// Whether `start..end` is what's left of `from..to` without the spaces at its ends.
spec fn is_trimmed(chars: [Char], from: Int, start: Int, end: Int, to: Int) -> Bool {
  0 <= from <= start < end <= to <= chars.size
    and not chars[start].is_space()
    and not chars[end - 1].is_space()
    and (every i in from..start { chars[i].is_space() })
    and (every i in end..to { chars[i].is_space() })
}

spec fn is_label_for(label: Label, typed: [Char]) -> Bool {
  any start in 0..typed.size {
    is_trimmed(typed, 0, start, start + label.char_list().size, typed.size)
      and label.char_list() == typed[start..start + label.char_list().size]
  }
}

spec fn is_as_typed(mark: Mark, opening: Opening, closing: Int, text: [Char]) -> Bool {
  is_label_for(mark.label, opening.label)
    and is_trimmed(text, opening.at, mark.start, mark.end, closing)
}

// `brace_at` is a position in the source, and `start` is one in the text.
type OpenMark { brace_at: Size, start: Size, label: Label }

pub fn read(source: [Char]) -> Version {
  claim if succeeds { result.text == spelling(source) }

  // It finds every mark in the file and no other, each with its own label, edges and words.
  claim if succeeds {
    result.marks.size == openings(source).size
      and result.marks.size == closings(source).size
      and every i, mark in result.marks {
        is_as_typed(mark, openings(source)[i], closings(source)[i], result.text)
      }
  }

  claim if succeeds { are_in_order(result.marks) }
  claim if succeeds {
    every mark in result.marks { is_on(mark, result.text) }
  }

  var text = List<Char>(), marks = List<Mark>()
  var place: Place = :in_text, brace_at: Size = 0, open: OpenMark? = none
  for at, char in source {
    invariant place == place_after(source[..at]) and text == spelling(source[..at])
    invariant if place is :after_brace { brace_at + 1 == at }
    invariant if place is :in_label {
      brace_at < at and unfinished_label(source[..at]) == source[brace_at + 1..at]
    }

    invariant closings(source[..at]).size == marks.size
      and openings(source[..at]).size == marks.size + if open is none { 0 } else { 1 }
    invariant if open is some(opened) {
      opened.start == openings(source[..at])[marks.size].at
        and is_label_for(opened.label, openings(source[..at])[marks.size].label)
        and opened.start <= text.size
        and every mark in marks { mark.end <= opened.start }
    }

    invariant every i, mark in marks {
      is_as_typed(mark, openings(source[..at])[i], closings(source[..at])[i], text)
    }

    match place {
      :in_text => if char == '{' {
        (place, brace_at) = (:after_brace, at)
      } else if char == '}' {
        opened = open.take() else fail mistake(source, at, :stray_brace)
        mark = close(opened, text) else fail mistake(source, opened.brace_at, :no_phrase)
        marks.push(mark)
      } else {
        text.push(char)
      }
      :after_brace => if char is '{' | '}' {
        text.push(char)
        place = :in_text
      } else {
        if char == '|' { fail mistake(source, brace_at, :no_label) }
        place = :in_label
      }
      :in_label => if char == '|' {
        label = label_of(source[brace_at + 1..at]) else fail mistake(source, brace_at, :no_label)
        if open is not none { fail mistake(source, brace_at, :nested) }
        open = OpenMark { brace_at, start: text.size, label }
        place = :in_text
      }
    }
  }

  if place is not :in_text { fail mistake(source, brace_at, :no_label) }
  if open is some(opened) { fail mistake(source, opened.brace_at, :unclosed) }
  Version { text, marks }
}

fn label_of(typed: [Char]) -> Label? {
  claim if result is some(label) { is_label_for(label, typed) }

  (start, end) = try without_spaces(typed, 0)
  Label.of(text_of(typed[start..end]))
}

// Spaces just inside the braces stay in the text but not in the mark, so that they can't cause a
// disagreement about edges.
fn close(opened: OpenMark, text: [Char]) -> Mark? {
  claim if result is some(mark) {
    mark.label == opened.label
      and is_on(mark, text)
      and is_trimmed(text, opened.start, mark.start, mark.end, text.size)
  }

  (start, end) = try without_spaces(text, opened.start)
  Mark.over(text, start, end, opened.label)
}

// Returns where `chars[from..]` starts and ends without the spaces around it, or none if it's
// blank.
fn without_spaces(chars: [Char], from: Size) -> (Size, Size)? {
  claim if result is some((start, end)) { is_trimmed(chars, from, start, end, chars.size) }

  first = try chars[from..].find_where(char => not char.is_space())
  last = try chars[from..].find_last_where(char => not char.is_space())
  (from + first, from + last + 1)
}

fn mistake(source: [Char], at: Size, problem: Problem) -> Mistake {
  (line, column) = line_and_column(source, at)
  Mistake { line, column, problem }
}

pub fn line_and_column(chars: [Char], at: Size) -> (Size, Size) {
  before = chars[..at]
  column = if before.find_last_where(char => char == '\n') is some(end) { at - end } else { at + 1 }
  (before.count(char => char == '\n') + 1, column)
}

pub fn write(text: [Char], marks: [Mark]) -> List<Char> {
  require are_in_order(marks), marks.all(mark => mark.end <= text.size)
  claim spelling(result) == text

  // It writes these marks and no others.
  claim openings(result) == marks.map(mark => opening_of(mark))
  claim closings(result) == marks.map(mark => Int(mark.end))

  var out = List<Char>(), done: Size = 0
  for mark in marks {
    invariant place_after(out) is :in_text and spelling(out) == text[..done]

    write_words(edit out, text[done..mark.start])
    write_label(edit out, mark.label)
    write_words(edit out, text[mark.start..mark.end])
    out.push('}')
    done = mark.end
  }

  write_words(edit out, text[done..])
  out
}

pub spec fn opening_of(mark: Mark) -> Opening {
  Opening { label: mark.label.char_list(), at: mark.start }
}

fn write_words(edit out: List<Char>, words: [Char]) {
  proved require place_after(out) is :in_text
  claim place_after(out) is :in_text and spelling(out) == spelling(old out) + words
  claim openings(out) == openings(old out) and closings(out) == closings(old out)

  for char in words {
    if char is '{' | '}' { out.push('{') }
    out.push(char)
  }
}

fn write_label(edit out: List<Char>, label: Label) {
  proved require place_after(out) is :in_text
  claim place_after(out) is :in_text and spelling(out) == spelling(old out)
  claim openings(out)
    == openings(old out) + [Opening { label: label.char_list(), at: spelling(old out).size }]
  claim closings(out) == closings(old out)

  out.push('{')
  for at, char in label.char_list() {
    invariant unfinished_label(out) == label.char_list()[..at]
    invariant openings(out) == openings(old out) and closings(out) == closings(old out)

    out.push(char)
  }

  out.push('|')
}
