// Draws a part of a transcript, with each version's marks as brackets under the words.
import unicode
import extra/tui { Frame, Run, Style }
import ./marks { Mark, text_of }
import ./study { Transcript }

// One version's marks. The character at `pointer` has an arrow under it.
pub data Track { title: Text, marks: List<Mark>, style: Style, pointer: Size? = none }

// One row of the screen's worth of text.
type Row { start: Size, end: Size }

// The columns on the left, for line numbers and the tracks' titles.
const gutter = 11

// The text is wrapped from a multiple of this, so that a very long line seldom rewraps as the focus
// moves along it.
const window_step = 1024

// The row that has the position `focus` is drawn near the middle.
pub fn draw(edit frame: Frame, transcript: Transcript, tracks: [Track], focus: Size) {
  if frame.columns <= gutter or frame.rows == 0 { return }

  rows = rows_around(transcript.text, focus, frame.columns - gutter, frame.rows)
  heights = rows.map(row => if has_marks(row, tracks) { 1 + tracks.size } else { 1 })
  focused = rows.partition_point(row => row.end <= focus)
  spare = max(frame.rows - 1 - tracks.size, 0)
  var y = min(spare / 2 - heights[..focused].sum(), 0)
  for i, row in rows {
    if y + heights[i] > 0 and y < frame.rows { draw_row(edit frame, y, transcript, row, tracks) }
    y += heights[i]
  }
}

// Wraps just enough of the text to fill the screen on either side of the focus.
fn rows_around(text: [Char], focus: Size, columns: Size, row_count: Size) -> List<Row> {
  reach = (columns + 1) * row_count
  var start: Size = max(focus - reach, 0) / window_step * window_step
  var rows = List<Row>()
  for runs in tui.wrap([Run { text: shown(text[start..min(focus + reach, text.size)]) }], columns) {
    end = start + runs.sum(run => run.text.char_count())
    rows.push(Row { start, end })
    start = end
  }

  rows
}

// Replaces each character whose width on the screen isn't certain with one whose width is.
pub fn shown(chars: [Char]) -> Text {
  text_of(chars.map(char => match char {
    '\n' => char
    _ if char.is_space() => ' '
    _ if char.is_unsafe_to_print() => '?'
    else => char
  }))
}

fn has_marks(row: Row, tracks: [Track]) -> Bool {
  tracks.any(track => track.marks.any(mark => mark.start < row.end and row.start < mark.end))
}

fn draw_row(edit frame: Frame, y: Int, transcript: Transcript, row: Row, tracks: [Track]) {
  if row.start == 0 or transcript.text[row.start - 1] == '\n' {
    frame.put(0, y, "{transcript.line_at(row.start)}".pad_start(gutter - 2), Style { dim: true })
  }

  is_marked = has_marks(row, tracks)
  words = shown(transcript.text[row.start..row.end]).trim_suffix("\n")
  frame.put(gutter, y, words, Style { bold: is_marked, dim: not is_marked })
  if not is_marked { return }

  for i, track in tracks {
    frame.put(0, y + 1 + i, unicode.truncate(track.title, gutter - 1), track.style)
    for mark in track.marks.filter(mark => mark.start < row.end and row.start < mark.end) {
      left = column_of(transcript.text, row, max(mark.start, row.start))
      right = column_of(transcript.text, row, min(mark.end, row.end))
      line = bracket(right - left, mark.label, mark.start >= row.start, mark.end <= row.end)
      frame.put(left, y + 1 + i, line, track.style)
    }

    if track.pointer is some(at) and row.start <= at < row.end {
      style = Style { ..track.style, reverse: true }
      frame.put(column_of(transcript.text, row, at), y + 1 + i, "▲", style)
    }
  }
}

fn column_of(text: [Char], row: Row, at: Size) -> Int {
  gutter + unicode.display_width(shown(text[row.start..at]).trim_suffix("\n"))
}

// A mark that goes on in another row has no corner on that side.
fn bracket(width: Int, label: Str, has_start: Bool, has_end: Bool) -> Text {
  if width < 2 { return "╵" }

  inside = width - 2
  name = if unicode.display_width(label) <= inside { label } else { "" }
  fill = "─".repeat(inside - unicode.display_width(name))
  "{if has_start { "└" } else { "─" }}{name}{fill}{if has_end { "┘" } else { "─" }}"
}

// How far the reader moves along a line that's longer than this.
const reading_step = 60

// Returns a position about one row further on, or `at` itself in the last line.
pub fn next_row(text: [Char], at: Size) -> Size {
  ahead = text[at..].first_items(reading_step)
  next = at + if ahead.find('\n') is some(end) { end + 1 } else { ahead.size }
  if next < text.size { next } else { at }
}

// Returns a position about one row back.
pub fn previous_row(text: [Char], at: Size) -> Size {
  behind = text[..at].last_items(reading_step)
  at - behind.size + (behind.find_last_where(char => char == '\n') else 0)
}
