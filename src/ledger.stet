// The contents of marks.csv, which says what became of each mark.
import csv
import ./docket { Docket, Ruling }
import ./marks { Mark }
import ./study { CaseId, Transcript }

type Status = kept | rejected | undecided

// The last three are empty for an agreement.
data Row {
  transcript: Text,
  line: Size,
  start: Size,
  end: Size,
  phrase: Text,
  label: Text,
  marked_by: Text,
  status: Text,
  case: Int? = none,
  dispute: Text = "",
  ruling: Text = "",
}

Row is csv.Csv

// A writer for spreadsheets would put a quote before a phrase such as "-ko", and so change its
// spelling.
pub fn encode(docket: Docket) -> Text {
  var writer = csv.Writer.for_programs(',')
  writer.write_header<Row>()
  for t, transcript in docket.study.transcripts {
    for g, group in transcript.groups {
      rows = match docket.study.case_at(t, g) {
        none => group.first.map(mark => row(transcript, mark, "both", :kept))
        some(id) => case_rows(docket, id)
      }

      for each in rows {
        writer.write_record(each) catch e { panic("a row fits its header: {e}") }
      }
    }
  }

  writer.take_text()
}

fn case_rows(docket: Docket, id: CaseId) -> List<Row> {
  transcript = docket.study.transcript_of(id)
  group = docket.study.group_of(id)
  researchers = docket.study.researchers
  ruling = docket.rulings.get(id)
  (first_status, second_status) = statuses(ruling)

  var rows = group.first.map(mark => row(transcript, mark, researchers.first, first_status))
    + group.second.map(mark => row(transcript, mark, researchers.second, second_status))
  if ruling is some(:adjusted(adjusted)) {
    rows.append(adjusted.map(mark => row(transcript, mark, "adjudicator", :kept)))
  }

  ruled = match ruling {
    none => ""
    some(:first) => researchers.first[..]
    some(:second) => researchers.second[..]
    some(:both) => "both"
    some(:adjusted(_)) => "adjusted"
  }

  dispute = docket.study.cases[id].dispute.title
  rows.map(each => Row { ..each, case: id + 1, dispute, ruling: ruled })
}

table statuses(ruling: Ruling?) -> (Status, Status) {
  none               => (:undecided, :undecided)
  some(:first)       => (:kept, :rejected)
  some(:second)      => (:rejected, :kept)
  some(:both)        => (:kept, :kept)
  some(:adjusted(_)) => (:rejected, :rejected)
}

fn row(transcript: Transcript, mark: Mark, marked_by: Str, status: Status) -> Row {
  Row {
    transcript: transcript.name,
    line: transcript.line_at(mark.start),
    start: mark.start,
    end: mark.end,
    phrase: mark.phrase,
    label: mark.label,
    marked_by,
    status: status.name,
  }
}
