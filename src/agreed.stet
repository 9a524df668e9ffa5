// The agreed transcript, in the same notation as the researchers' own.
import ./align { Group }
import ./docket { Docket, Ruling }
import ./marks { Label, Mark, describe, is_label_char, text_of }
import ./markup

const undecided: Label = "UNDECIDED"

// `at` is a position in the study's transcripts.
pub fn transcript(docket: Docket, at: Size) -> Text {
  claim markup.spelling(result.char_list()) == docket.study.transcripts[at].text

  text_of(markup.write(docket.study.transcripts[at].text, agreed_marks(docket, at)))
}

fn agreed_marks(docket: Docket, at: Size) -> List<Mark> {
  source = docket.study.transcripts[at]
  var marks = List<Mark>()
  for g, group in source.groups {
    marks.append(match docket.study.case_at(at, g) {
      none => group.first
      some(id) => marks_for_case(source.text, group, docket.rulings.get(id))
    })
  }

  marks
}

// Two valid versions may cross each other, which the notation can't show. So they become one mark
// over the whole case, whose label gives both.
fn marks_for_case(text: [Char], group: Group, ruling: Ruling?) -> List<Mark> {
  match ruling {
    none => [Mark.over(text, group.start, group.end, undecided)]
    some(:first) => group.first
    some(:second) => group.second
    some(:both) => [Mark.over(text, group.start, group.end, label_for_both(group))]
    some(:adjusted(marks)) => marks
  }
}

fn label_for_both(group: Group) -> Label {
  words = "{reading(group, group.first)} OR {reading(group, group.second)}"
  text_of(words.char_list().map(char => if is_label_char(char) { char } else { '_' }))
}

fn reading(group: Group, marks: [Mark]) -> Text {
  if marks is [mark] and mark.start == group.start and mark.end == group.end { return mark.label }
  describe(marks)
}
