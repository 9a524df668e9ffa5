// The senior speaker's rulings on a study's cases.
part docket_matching, docket_room, docket_rules

import json { Json }
import ./marks { Mark, are_in_order, is_on, overlaps, text_of }
import ./study { CaseId, Study, fingerprint_of }
import ./words { is_between_letters, is_inside_word }

// An `adjusted` ruling with no marks says that there's no expression there.
pub type Ruling = first | second | both | adjusted(List<Mark>)

// Returns the ways of marking a case that the ruling accepts.
pub fn Ruling.readings(self, first: [Mark], second: [Mark]) -> List<List<Mark>> {
  match self {
    :first => [copy first]
    :second => [copy second]
    :both => [copy first, copy second]
    :adjusted(marks) => [marks]
  }
}

// A ruling with all that it was made about, so that it makes sense without the study.
pub data Decision {
  transcript: Text,
  line: Size,
  phrase: Text,
  first: List<Mark>,
  second: List<Mark>,
  ruling: Ruling,
  // A hash of the transcript as far as the ruling reaches. Rulings in older files have none.
  fingerprint: Text? = none,
  // This is only for marks that end beyond the case. Rulings in older files have none.
  ends_inside_word: Bool? = none,
  // Whether it has lost its case to another ruling. From then on it's only a suggestion.
  is_overruled: Bool = false,
}

Decision is Json { omits_defaults = true }

// A new ruling for each of some cases, or none for one that's to be open.
pub type Changes = Map<CaseId, Ruling?>

pub type Docket {
  pub readonly study: Frozen<Study>,
  // From the oldest to the newest. A case that isn't here is open.
  pub readonly rulings: Map<CaseId, Ruling> = Map(),
  // Saved rulings whose words or marks have changed, that are waiting for room, or were overruled.
  pub readonly set_aside: List<Decision> = [],
  // Whether restoring changed a saved ruling, by overruling it or adding what an older file lacked.
  pub readonly changed_by_restore: Bool = false,
}
  // No ruling changes the researchers' marks.
  claim every method { identical(@study, old @study) }
  // Nor does it push out one that was set aside.
  claim every method { are_kept(old @set_aside, @set_aside) }
  // Nothing is left waiting for a case that has a ruling, so opening it again lets nothing in.
  claim if has_distinct_names(@study) {
    every decision in @set_aside {
      every id, _ in @rulings { not is_about(decision, @study, id) }
    }
  }
  // Adjusted marks stay with their own case, and clear of every other.
  claim every id, ruling in @rulings {
    id < @study.cases.size and suits_case(@study, id, adjustment(ruling))
  }
  claim every id, ruling in @rulings { avoids_others(@study, @rulings, id, adjustment(ruling)) }

pub fn Docket.new(take study: Study) -> Docket {
  claim result.rulings.is_empty()

  Docket { study: Frozen.of(study) }
}

// Gives a case this ruling, or opens it again if that's none. The tests use this shorthand.
pub fn Docket.rule(edit self, id: CaseId, take ruling: Ruling?) {
  require id < @study.cases.size
  require if ruling is some(given) { @allows(id, given) }
  claim @rulings.get(id) == old ruling

  // It settles no other case, even one on the same phrase.
  claim every other: CaseId {
    other == id or @rulings.get(other) == (old @rulings).get(other)
  }

  // It overrules just the rulings that were waiting for room on this case.
  claim every i, was in old @set_aside {
    @set_aside[i].is_overruled
      == (was.is_overruled or (old ruling is not none and is_about(was, @study, id)))
  }

  @rule_all(Map.of_pairs([(id, ruling)]))
}

// Makes the changes in turn, so that a ruling which replaces another becomes the newest. It panics
// if adjusted marks have no room, so ask `those_with_room` or `has_room_for` first.
pub fn Docket.rule_all(edit self, changes: Changes) {
  claim are_made(changes, old @rulings, @rulings)
  claim every i, was in old @set_aside {
    @set_aside[i].is_overruled
      == (was.is_overruled
        or any id, ruling in changes { ruling is not none and is_about(was, @study, id) })
  }

  ruled = changes.keys().filter(id => changes[id] is not none)
  overrule_waiting(edit @set_aside, @study, ruled)

  // The old rulings all go first. That takes one pass, and frees the room that an undo needs.
  @rulings.retain((id, _) => not changes.has(id))
  for id, ruling in changes {
    // allow(slow-guard): This checks each ruling for room, and reads only its marks and neighbors.
    if ruling is some(given) { @record(id, given) }
  }
}

// Gives an open case its ruling. Whatever was waiting for that case has been overruled already.
fn Docket.record(edit self, id: CaseId, take ruling: Ruling) {
  require id < @study.cases.size
  require @allows(id, ruling)
  proved require every decision in @set_aside { not is_about(decision, @study, id) }
  claim @rulings.get(id) == old ruling
  claim every other: CaseId {
    other == id or @rulings.get(other) == (old @rulings).get(other)
  }

  @rulings[id] = ruling
}
