// Finds the cases that are the same dispute, in whichever transcripts.
import ./marks { Label, Mark, phrase_key, text_of }
import ./study { CaseId, Study }

// `before` is the words since the last mark, which tell "{noma} noma" from "noma {noma}".
data MarkedWords { before: Text, phrase: Text, label: Label }

// What like cases have in common. All of its words are keys.
data Wording { stretch: Text, first: List<MarkedWords>, second: List<MarkedWords> }

// For each case, the earliest that's like it.
pub type Likeness { earliest: List<CaseId> }

pub fn Likeness.new(study: Study) -> Likeness {
  var seen = Map<Wording, CaseId>(), earliest = List<CaseId>()
  for id in 0..study.cases.size { earliest.push(seen.get_or_insert(wording_of(study, id), id)) }
  Likeness { earliest }
}

// Returns this case and those like it, in queue order.
pub fn Likeness.cases_like(self, id: CaseId) -> List<CaseId> {
  var cases = List<CaseId>()
  for other, earliest in @earliest {
    if earliest == @earliest[id] { cases.push(other) }
  }

  cases
}

fn wording_of(study: Study, id: CaseId) -> Wording {
  transcript = study.transcript_of(id)
  group = study.group_of(id)
  Wording {
    stretch: phrase_key(transcript.phrase(group)),
    first: marked_words(transcript.text, group.start, group.first),
    second: marked_words(transcript.text, group.start, group.second),
  }
}

fn marked_words(text: [Char], start: Size, marks: [Mark]) -> List<MarkedWords> {
  var words = List<MarkedWords>(), done = start
  for mark in marks {
    before = phrase_key(text_of(text[done..mark.start]))
    words.push(MarkedWords { before, phrase: phrase_key(mark.phrase), label: mark.label })
    done = mark.end
  }

  words
}
