// The senior speaker's rulings on a study's cases.
import ./marks { Mark }
import ./study { CaseId, Study }

pub type Ruling = first | second | both

// Returns the ways of marking a case that the ruling accepts.
pub fn Ruling.readings(self, first: [Mark], second: [Mark]) -> List<List<Mark>> {
  match self {
    :first => [copy first]
    :second => [copy second]
    :both => [copy first, copy second]
  }
}

pub type Docket {
  pub readonly study: Frozen<Study>,
  // From the oldest to the newest. A case that isn't here is open.
  pub readonly rulings: Map<CaseId, Ruling> = Map(),
}
  // No ruling changes the researchers' marks.
  claim every method { identical(@study, old @study) }

pub fn Docket.new(take study: Study) -> Docket {
  claim result.rulings.is_empty()

  Docket { study: Frozen.of(study) }
}

// Gives a case this ruling, or opens it again if that's none.
pub fn Docket.rule(edit self, id: CaseId, take ruling: Ruling?) {
  require id < @study.cases.size
  claim @rulings.get(id) == old ruling

  // It settles no other case, even one on the same phrase.
  claim every other: CaseId {
    other == id or @rulings.get(other) == (old @rulings).get(other)
  }

  // A ruling that replaces another becomes the newest.
  if @rulings.has(id) { @rulings.retain((other, _) => other != id) }
  if take ruling is some(given) { @rulings[id] = given }
}
