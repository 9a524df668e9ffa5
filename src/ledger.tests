import ./agreed
import ./markup
import ./samples { Step, file_with, marks_from, sample_text, study_of, study_of_all }
import ./study { Researchers, Study }

test "each mark has a row that says what became of it" {
  var docket = Docket.new(
    study_of(
      "\{n|-ko} \{n|a, b}\n\{n|c} \{n|d} \{n|e} f \{n|g}",
      "\{n|-ko} \{n|a}, \{v|b}\n\{v|c} \{v|d} e f g",
    )
  )
  docket.rule(0, :second)
  docket.rule(1, :first)
  docket.rule(2, :both)
  docket.rule(3, :adjusted([Mark { start: 13, end: 16, label: "v", phrase: "e f" }]))
  expect encode(docket).lines() == [
    "transcript,line,start,end,phrase,label,marked_by,status,case,dispute,ruling",
    "t.txt,1,0,3,-ko,n,both,kept,,,",
    `t.txt,1,4,8,"a, b",n,amina,rejected,1,edges+kind,brian`,
    "t.txt,1,4,5,a,n,brian,kept,1,edges+kind,brian",
    "t.txt,1,7,8,b,v,brian,kept,1,edges+kind,brian",
    "t.txt,2,9,10,c,n,amina,kept,2,kind,amina",
    "t.txt,2,9,10,c,v,brian,rejected,2,kind,amina",
    "t.txt,2,11,12,d,n,amina,kept,3,kind,both",
    "t.txt,2,11,12,d,v,brian,kept,3,kind,both",
    "t.txt,2,13,14,e,n,amina,rejected,4,one only,adjusted",
    "t.txt,2,13,16,e f,v,adjudicator,kept,4,one only,adjusted",
    "t.txt,2,17,18,g,n,amina,undecided,5,one only,",
  ]
}

test "a phrase keeps its quotes and line breaks, and its row has the line where it starts" {
  phrase = "=\"Ng’ang’a\",\n\nmu\u{303}tu"
  docket = Docket.new(study_of("\n\n\{n|{phrase}}\n\{n|a}", "\n\n{phrase}\n\{n|a}"))
  rows = csv.decode<Row>(encode(docket), ',')
  expect rows.map(each => (each.line, each.phrase)) == [(3, phrase), (6, "a")]
}

test "a researcher who's called both isn't taken for an agreement" {
  names = Researchers { first: "both", second: "brian" }
  var docket = Docket.new(Study.new(names, [Transcript.new("t.txt", names, `{n|a}`, `{v|a}`)]))
  docket.rule(0, :first)
  expect encode(docket).lines()[1..] == [
    "t.txt,1,0,1,a,n,first,kept,1,kind,first",
    "t.txt,1,0,1,a,v,second,rejected,1,kind,first",
  ]
}

type Verdict = open | first | second | both | no_expression | widened

// Rules on each case in turn. `widened` takes in one more character, if there's room.
fn rule_all(edit docket: Docket, verdicts: [Verdict]) {
  for id, verdict in verdicts.first_items(docket.study.cases.size) {
    group = docket.study.group_of(id)
    wider = [Mark.over(sample_text(), group.start, group.end + 1, "wide")]
    ruling: Ruling? = match verdict {
      :open => none
      :first => :first
      :second => :second
      :both => :both
      :no_expression => :adjusted([])
      :widened => if docket.has_room_for(id, wider) { :adjusted(copy wider) } else { none }
    }

    docket.rule(id, ruling)
  }
}

fn marks_in(rows: [Row]) -> List<Mark> {
  rows.map(each => Mark {
    start: each.start,
    end: each.end,
    label: each.label,
    phrase: each.phrase,
  })
}

test "marks.csv has every original mark once, and keeps what the agreed transcripts keep" (
  drawn: List<(List<Step>, List<Step>)>,
  verdicts: List<Verdict>,
) {
  copies = drawn.first_items(3).map(((ones, others)) => (marks_from(ones), marks_from(others)))
  var docket =
    Docket.new(study_of_all(copies.map(((first, second)) => (file_with(first), file_with(second)))))
  rule_all(edit docket, verdicts)

  all = csv.decode<Row>(encode(docket), ',')
  for t, (first, second) in copies {
    rows = all.filter(each => each.transcript == "{t}.txt")
    expect marks_in(rows.filter(each => each.marked_by is "amina" | "both")) == first
    expect marks_in(rows.filter(each => each.marked_by is "brian" | "both")) == second

    // One mark stands for each case that's open, or where both versions are valid.
    written = markup.read(agreed.transcript(docket, t).char_list()).marks
    cases = rows.filter(each => each.case is not none).group_by(each => each.case)
    expect written.count(mark => mark.label == "UNDECIDED")
      == cases.count((_, own) => own[0].ruling == "")
    expect written.count(mark => mark.label.contains(" OR "))
      == cases.count((_, own) => own[0].ruling == "both")
    expect written.filter(mark => mark.label is "noun" | "verb" | "wide")
      == marks_in(rows.filter(each => each.status == "kept" and each.ruling != "both"))
  }
}
