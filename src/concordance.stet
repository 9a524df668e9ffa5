// Draws the rows of a list of like cases, with each phrase under the one above.
import unicode
import extra/tui { Frame, Style }
import ./passage
import ./study { CaseId, Study }

// `signs` go before the case's place, and are as wide in every row.
pub data Row { id: CaseId, signs: Text, is_highlighted: Bool }

// A part of a transcript's line, which is enough to fill a row.
type Excerpt { before: Text, phrase: Text, after: Text }

// An accent that's stored as a character of its own takes up no column.
const chars_per_column = 4

// A narrower row would have no room for its phrase, after its signs and its place.
pub const min_columns = 20

pub fn draw(edit frame: Frame, study: Study, rows: [Row]) {
  places = rows.map(row => place_of(study, row.id, frame.columns / 3))
  excerpts = rows.map(row => excerpt_of(study, row.id, frame.columns * chars_per_column))
  place_width = widest(places)
  left = widest(rows.map(row => row.signs)) + 1 + place_width + 2
  lead = max(frame.columns - left - widest(excerpts.map(excerpt => excerpt.phrase)), 0) / 2

  for y, row in rows {
    style = Style { reverse: row.is_highlighted }
    frame.put(0, y, unicode.fit("{row.signs} {places[y]}", frame.columns), style)

    Excerpt { before, phrase, after } = excerpts[y]
    leading = unicode.pad_start(unicode.truncate_start(before, lead), lead)
    frame.put(left, y, unicode.truncate(leading + phrase + after, frame.columns - left), style)
    marked = unicode.truncate(phrase, frame.columns - left - lead)
    frame.put(left + lead, y, marked, Style { ..style, bold: true, underline: true })
  }
}

fn widest(texts: [Text]) -> Int { texts.map(text => unicode.display_width(text)).max() else 0 }

fn place_of(study: Study, id: CaseId, columns: Size) -> Text {
  transcript = study.transcript_of(id)
  line = transcript.line_at(study.group_of(id).start)
  unicode.truncate_start("{in_one_row(transcript.name.char_list())}:{line}", columns)
}

// `reach` is the most characters that each part may have.
fn excerpt_of(study: Study, id: CaseId, reach: Size) -> Excerpt {
  text = study.transcript_of(id).text
  group = study.group_of(id)
  before = passage.shown(text[..group.start].last_items(reach))
  after = passage.shown(text[group.end..].first_items(reach))
  Excerpt {
    before: before.cut_last('\n').1 else before,
    phrase: in_one_row(text[group.start..group.end].first_items(reach)),
    after: after.cut('\n').0,
  }
}

fn in_one_row(chars: [Char]) -> Text { passage.shown(chars).replace("\n", " ") }
