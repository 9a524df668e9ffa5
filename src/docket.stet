// The senior speaker's rulings on a study's cases.
import ./marks { Mark }
import ./study { CaseId, Study }

pub type Ruling = first | second | both

// Returns the ways of marking a case that the ruling accepts.
pub fn Ruling.readings(self, first: [Mark], second: [Mark]) -> List<List<Mark>> {
  match self {
    :first => [copy first]
    :second => [copy second]
    :both => [copy first, copy second]
  }
}

// A ruling with all that it was made about, so that it makes sense without the study.
pub data Decision {
  transcript: Text,
  line: Size,
  phrase: Text,
  first: List<Mark>,
  second: List<Mark>,
  ruling: Ruling,
}

pub type Docket {
  pub readonly study: Frozen<Study>,
  // From the oldest to the newest. A case that isn't here is open.
  pub readonly rulings: Map<CaseId, Ruling> = Map(),
  // Saved rulings that fit no case, because the researchers' files have changed.
  pub readonly set_aside: List<Decision> = [],
}
  // No ruling changes the researchers' marks.
  claim every method { identical(@study, old @study) }

pub fn Docket.new(take study: Study) -> Docket {
  claim result.rulings.is_empty()

  Docket { study: Frozen.of(study) }
}

// Gives each decision back to the very case that it was made about, if that's still open.
pub fn Docket.restore(take study: Study, take decisions: List<Decision>) -> Docket {
  var cases = Map<(Text, List<Mark>, List<Mark>), CaseId>()
  for id in 0..study.cases.size {
    group = study.group_of(id)
    cases[(study.transcript_of(id).name, group.first, group.second)] = id
  }

  var docket = Docket.new(study)
  for decision in take decisions {
    found = cases.get((decision.transcript, decision.first, decision.second))
    if found is some(id) and not docket.rulings.has(id) {
      docket.rule(id, decision.ruling)
    } else {
      docket.set_aside.push(decision)
    }
  }

  docket
}

// From the oldest to the newest.
pub fn Docket.decisions(self) -> List<Decision> {
  @rulings.map((id, ruling) => {
    transcript = @study.transcript_of(id)
    group = @study.group_of(id)
    Decision {
      transcript: transcript.name,
      line: transcript.line_at(group.start),
      phrase: transcript.phrase(group),
      first: group.first,
      second: group.second,
      ruling,
    }
  })
}

// Gives a case this ruling, or opens it again if that's none.
pub fn Docket.rule(edit self, id: CaseId, take ruling: Ruling?) {
  require id < @study.cases.size
  claim @rulings.get(id) == old ruling

  // It settles no other case, even one on the same phrase.
  claim every other: CaseId {
    other == id or @rulings.get(other) == (old @rulings).get(other)
  }

  // A ruling that replaces another becomes the newest.
  if @rulings.has(id) { @rulings.retain((other, _) => other != id) }
  if take ruling is some(given) { @rulings[id] = given }
}
