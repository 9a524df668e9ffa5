// The agreed transcript, in the same notation as the researchers' own.
import ./align { Group }
import ./docket { Docket, Ruling, adjustment, suits_case }
import ./marks { Label, Mark, are_in_order, describe, is_label_char, overlaps, text_of }
import ./markup

const undecided: Label = "UNDECIDED"

// `at` is a position in the study's transcripts.
pub fn transcript(docket: Docket, at: Size) -> Text {
  claim markup.spelling(result.char_list()) == docket.study.transcripts[at].text
  claim markup.openings(result.char_list())
    == agreed_marks(docket, at).map(mark => markup.opening_of(mark))
  claim markup.closings(result.char_list()) == agreed_marks(docket, at).map(mark => Int(mark.end))

  text_of(markup.write(docket.study.transcripts[at].text, agreed_marks(docket, at)))
}

fn agreed_marks(docket: Docket, at: Size) -> List<Mark> {
  require at < docket.study.transcripts.size
  spec groups = docket.study.transcripts[at].groups

  // It has the marks of every agreement and every ruling, and no others.
  claim every g in 0..groups.size { has_all_of(result, docket, at, g) }
  claim every mark in result {
    any g in 0..groups.size { comes_from(mark, docket, at, g) }
  }

  // They never overlap, so they can always be written.
  claim are_in_order(result)
  claim every mark in result { mark.end <= docket.study.transcripts[at].text.size }

  source = docket.study.transcripts[at]
  var marks = List<Mark>()
  for g, group in source.groups {
    invariant every done in 0..g { has_all_of(marks, docket, at, done) }
    invariant every mark in marks {
      any done in 0..g { comes_from(mark, docket, at, done) }
    }

    invariant are_in_order(marks) and every mark in marks { mark.end <= source.text.size }

    more = match docket.study.case_at(at, g) {
      none => group.first
      some(id) => marks_for_case(source.text, group, docket.rulings.get(id))
    }

    prove has_all_of(more, docket, at, g)
    prove every mark in more { comes_from(mark, docket, at, g) }
    prove are_in_order(more) and every mark in more { mark.end <= source.text.size }
    prove every done in 0..g {
      every mark in marks {
        every next in more {
          if comes_from(mark, docket, at, done) { mark.end <= next.start }
        }
      }
    } by {
      keeps_order(docket, at, mark, done, next, g)
    }

    spec before = marks
    marks.append(more)
    prove every done in 0..=g { has_all_of(marks, docket, at, done) } by {
      keeps_all(before, more, docket, at, done)
    }
  }

  marks
}

// Whether the mark belongs in the agreed transcript on account of group `g`.
spec fn comes_from(mark: Mark, docket: Docket, at: Size, g: Size) -> Bool {
  group = docket.study.transcripts.get(at)?.groups.get(g) else return false
  id = docket.study.case_at(at, g) else return group.first.has(mark)
  ruling = docket.rulings.get(id)
  chosen_marks(group, ruling).has(mark) or stands_in(mark, group, ruling)
}

spec fn has_all_of(marks: [Mark], docket: Docket, at: Size, g: Size) -> Bool {
  group = docket.study.transcripts.get(at)?.groups.get(g) else return false
  id = docket.study.case_at(at, g) else return every mark in group.first { marks.has(mark) }
  ruling = docket.rulings.get(id)
  if ruling is none | some(:both) {
    return any mark in marks { stands_in(mark, group, ruling) }
  }

  every mark in chosen_marks(group, ruling) { marks.has(mark) }
}

spec fn chosen_marks(group: Group, ruling: Ruling?) -> [Mark] {
  match ruling {
    some(:first) => group.first
    some(:second) => group.second
    some(:adjusted(marks)) => marks
    none | some(:both) => []
  }
}

// Whether it's the one mark over a case that's open, or where both versions are valid.
spec fn stands_in(mark: Mark, group: Group, ruling: Ruling?) -> Bool {
  mark.start == group.start
    and mark.end == group.end
    and (ruling is some(:both) or (ruling is none and mark.label == "UNDECIDED"))
}

// Two valid versions may cross each other, which the notation can't show. So they become one mark
// over the whole case, whose label gives both.
fn marks_for_case(text: [Char], group: Group, ruling: Ruling?) -> List<Mark> {
  match ruling {
    none => [Mark.over(text, group.start, group.end, undecided)]
    some(:first) => group.first
    some(:second) => group.second
    some(:both) => [Mark.over(text, group.start, group.end, label_for_both(group))]
    some(:adjusted(marks)) => marks
  }
}

fn label_for_both(group: Group) -> Label {
  words = "{reading(group, group.first)} OR {reading(group, group.second)}"
  text_of(words.char_list().map(char => if is_label_char(char) { char } else { '_' }))
}

fn reading(group: Group, marks: [Mark]) -> Text {
  if marks is [mark] and mark.start == group.start and mark.end == group.end { return mark.label }
  describe(marks)
}

proof fn keeps_all(before: [Mark], more: [Mark], docket: Docket, at: Size, g: Size) {
  require has_all_of(before, docket, at, g) or has_all_of(more, docket, at, g)
  claim has_all_of(before + more, docket, at, g)
}

proof fn keeps_order(docket: Docket, at: Size, one: Mark, g: Size, other: Mark, later: Size) {
  require g < later, comes_from(one, docket, at, g), comes_from(other, docket, at, later)
  claim one.end <= other.start

  groups = docket.study.transcripts[at].groups
  prove groups[g].end <= groups[later].start
  prove overlaps(one, groups[g].start, groups[g].end)
    and not overlaps(one, groups[later].start, groups[later].end)
  prove overlaps(other, groups[later].start, groups[later].end)
    and not overlaps(other, groups[g].start, groups[g].end)
  prove not overlaps(one, other.start, other.end)
}
