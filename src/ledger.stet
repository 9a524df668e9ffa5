// The contents of marks.csv, which says what became of each mark.
import csv
import ./docket { Docket, Ruling, adjustment }
import ./marks { Mark }
import ./study { CaseId, Researchers, Transcript }

type Status = kept | rejected | undecided

// The last three are empty for an agreement.
data Row {
  transcript: Text,
  line: Size,
  start: Size,
  end: Size,
  phrase: Text,
  label: Text,
  marked_by: Text,
  status: Text,
  case: Int? = none,
  dispute: Text = "",
  ruling: Text = "",
}

Row is csv.Csv

// A writer for spreadsheets would put a quote before a phrase such as "-ko", and so change its
// spelling.
pub fn encode(docket: Docket) -> Text {
  var writer = csv.Writer.for_programs(',')
  writer.write_header<Row>()
  for t, transcript in docket.study.transcripts {
    for g in 0..transcript.groups.size {
      for each in group_rows(docket, t, g) {
        writer.write_record(each) catch e { panic("a row fits its header: {e}") }
      }
    }
  }

  writer.take_text()
}

// `t` is a position in the study's transcripts, and `g` is one in that transcript's groups.
fn group_rows(docket: Docket, t: Size, g: Size) -> List<Row> {
  require t < docket.study.transcripts.size and g < docket.study.transcripts[t].groups.size
  spec source = docket.study.transcripts[t]
  claim every each in result { each.transcript == source.name }
  claim if source.groups[g].dispute() is none {
    are_rows_for(result, source.groups[g].first, "both", "kept")
      and every each in result { each.case is none }
  }

  claim every id, case in docket.study.cases {
    if case.transcript == t and case.group == g { are_case_rows(result, docket, id) }
  }

  transcript = docket.study.transcripts[t]
  match docket.study.case_at(t, g) {
    none => transcript.groups[g].first.map(mark => row(transcript, mark, "both", :kept))
    some(id) => case_rows(docket, id)
  }
}

// Whether each mark has one row, and there are no others.
spec fn are_rows_for(rows: [Row], marks: [Mark], marked_by: [u8], status: [u8]) -> Bool {
  rows.size == marks.size and every i, mark in marks {
    rows[i].start == mark.start
      and rows[i].end == mark.end
      and rows[i].phrase == mark.phrase
      and rows[i].label == mark.label
      and rows[i].marked_by == marked_by
      and rows[i].status == status
  }
}

// Whether the rows are the first researcher's marks, the second's, and then any adjusted ones.
spec fn are_case_rows(rows: [Row], docket: Docket, id: CaseId) -> Bool {
  case = docket.study.cases.get(id) else return false
  group = docket.study.transcripts[case.transcript].groups[case.group]
  names = names_in_table(docket.study.researchers)
  ruling = docket.rulings.get(id)
  adjusted = if ruling is some(given) { adjustment(given) } else { [] }
  (middle, end) = (group.first.size, group.first.size + group.second.size)
  end <= rows.size
    and are_rows_for(rows[..middle], group.first, names.first, status_of(:first, ruling))
    and are_rows_for(rows[middle..end], group.second, names.second, status_of(:second, ruling))
    and are_rows_for(rows[end..], adjusted, "adjudicator", "kept")
    and every each in rows { each.case == id + 1 and each.dispute == case.dispute.title }
}

// `version` is the ruling that chooses this researcher's marks.
spec fn status_of(version: Ruling, ruling: Ruling?) -> Str {
  given = ruling else return "undecided"
  if given == version or given is :both { "kept" } else { "rejected" }
}

fn case_rows(docket: Docket, id: CaseId) -> List<Row> {
  require id < docket.study.cases.size
  claim are_case_rows(result, docket, id)
  claim every each in result {
    each.transcript == docket.study.transcripts[docket.study.cases[id].transcript].name
  }

  // Whatever the researchers are called, the table's own words mean just what they say.
  spec marked =
    docket.study.transcripts[docket.study.cases[id].transcript].groups[docket.study.cases[id].group]
  claim every i, each in result {
    each.marked_by != "both"
      and (each.marked_by == "adjudicator") == (i >= marked.first.size + marked.second.size)
      and (each.ruling == "both") == (docket.rulings.get(id) is some(:both))
      and (each.ruling == "adjusted") == (docket.rulings.get(id) is some(:adjusted(_)))
  }

  transcript = docket.study.transcript_of(id)
  group = docket.study.group_of(id)
  researchers = names_in_table(docket.study.researchers)
  ruling = docket.rulings.get(id)
  (first_status, second_status) = statuses(ruling)

  var rows = group.first.map(mark => row(transcript, mark, researchers.first, first_status))
    + group.second.map(mark => row(transcript, mark, researchers.second, second_status))
  if ruling is some(:adjusted(adjusted)) {
    rows.append(adjusted.map(mark => row(transcript, mark, "adjudicator", :kept)))
  }

  ruled = match ruling {
    none => ""
    some(:first) => researchers.first[..]
    some(:second) => researchers.second[..]
    some(:both) => "both"
    some(:adjusted(_)) => "adjusted"
  }

  dispute = docket.study.cases[id].dispute.title
  rows.map(each => Row { ..each, case: id + 1, dispute, ruling: ruled })
}

// The `marked_by` and `ruling` columns have words of their own, which can't be a researcher's name.
fn names_in_table(researchers: Researchers) -> Researchers {
  claim result == researchers or (result.first == "first" and result.second == "second")
  claim if not is_own_word(researchers.first) and not is_own_word(researchers.second) {
    result == researchers
  }

  claim not is_own_word(result.first) and not is_own_word(result.second)

  if is_own_word(researchers.first) or is_own_word(researchers.second) {
    return Researchers { first: "first", second: "second" }
  }

  researchers
}

fn is_own_word(name: Str) -> Bool { name is "both" | "adjudicator" | "adjusted" }

table statuses(ruling: Ruling?) -> (Status, Status) {
  none               => (:undecided, :undecided)
  some(:first)       => (:kept, :rejected)
  some(:second)      => (:rejected, :kept)
  some(:both)        => (:kept, :kept)
  some(:adjusted(_)) => (:rejected, :rejected)
}

fn row(transcript: Transcript, mark: Mark, marked_by: Str, status: Status) -> Row {
  Row {
    transcript: transcript.name,
    line: transcript.line_at(mark.start),
    start: mark.start,
    end: mark.end,
    phrase: mark.phrase,
    label: mark.label,
    marked_by,
    status: status.name,
  }
}
