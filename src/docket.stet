// The senior speaker's rulings on a study's cases.
part docket_rules

import json { Json }
import ./marks { Mark, are_in_order, is_on, overlaps, text_of }
import ./study { CaseId, Study, fingerprint_of }
import ./words { is_between_letters, is_inside_word }

// An `adjusted` ruling with no marks says that there's no expression there.
pub type Ruling = first | second | both | adjusted(List<Mark>)

// Returns the ways of marking a case that the ruling accepts.
pub fn Ruling.readings(self, first: [Mark], second: [Mark]) -> List<List<Mark>> {
  match self {
    :first => [copy first]
    :second => [copy second]
    :both => [copy first, copy second]
    :adjusted(marks) => [marks]
  }
}

// A ruling with all that it was made about, so that it makes sense without the study.
pub data Decision {
  transcript: Text,
  line: Size,
  phrase: Text,
  first: List<Mark>,
  second: List<Mark>,
  ruling: Ruling,
  // A hash of the transcript as far as the ruling reaches. Rulings in older files have none.
  fingerprint: Text? = none,
  // This is only for marks that end beyond the case. Rulings in older files have none.
  ends_inside_word: Bool? = none,
  // Whether it has lost its case to another ruling. From then on it's only a suggestion.
  is_overruled: Bool = false,
}

Decision is Json { omits_defaults = true }

// A new ruling for each of some cases, or none for one that's to be open.
pub type Changes = Map<CaseId, Ruling?>

pub type Docket {
  pub readonly study: Frozen<Study>,
  // From the oldest to the newest. A case that isn't here is open.
  pub readonly rulings: Map<CaseId, Ruling> = Map(),
  // Saved rulings whose words or marks have changed, that are waiting for room, or were overruled.
  pub readonly set_aside: List<Decision> = [],
  // Whether restoring changed a saved ruling, by overruling it or adding what an older file lacked.
  pub readonly changed_by_restore: Bool = false,
}
  // No ruling changes the researchers' marks.
  claim every method { identical(@study, old @study) }
  // Nor does it push out one that was set aside.
  claim every method { are_kept(old @set_aside, @set_aside) }
  // Nothing is left waiting for a case that has a ruling, so opening it again lets nothing in.
  claim if has_distinct_names(@study) {
    every decision in @set_aside {
      every id, _ in @rulings { not is_about(decision, @study, id) }
    }
  }
  // Adjusted marks stay with their own case, and clear of every other.
  claim every id, ruling in @rulings {
    id < @study.cases.size and suits_case(@study, id, adjustment(ruling))
  }
  claim every id, ruling in @rulings { avoids_others(@study, @rulings, id, adjustment(ruling)) }

pub fn Docket.new(take study: Study) -> Docket {
  claim result.rulings.is_empty()

  Docket { study: Frozen.of(study) }
}

// Gives each decision back to the very case that it was made about. The first in the list that has
// room there gets the case, and any others about it are overruled.
pub fn Docket.restore(take study: Study, take decisions: List<Decision>) -> Docket {
  claim identical(result.study.value, old study)
  claim is_restored(result, old decisions)
  claim result.changed_by_restore or every made in result.set_aside { (old decisions).has(made) }

  cases = cases_by_marks(study)
  var docket = Docket.new(study), left_over = List<Decision>(), has_changed = false
  for at, decision in take decisions {
    invariant docket.set_aside.is_empty() and docket.rulings.size + left_over.size == at
    invariant identical(docket.study.value, old study)
    invariant every id, ruling in docket.rulings {
      any made in old decisions { made.ruling == ruling and is_about(made, old study, id) }
    }

    invariant every made in (old decisions)[..at] {
      left_over.has(made) or any id, ruling in docket.rulings {
        is_about(made, old study, id) and ruling == made.ruling
      }
    }

    invariant every made in left_over { (old decisions).has(made) }
    invariant if has_distinct_names(old study) {
      every made in left_over { has_no_place(made, old study, docket.rulings) }
    }

    if case_of(decision, docket.study, cases) is some(id)
        and not docket.rulings.has(id)
        and docket.allows(id, decision.ruling) {
      docket.rule(id, decision.ruling)
      if decision.fingerprint is none
          or decision.ends_inside_word != ends_inside_word(docket.study, id, decision.ruling) {
        has_changed = true
      }
    } else {
      left_over.push(decision)
    }
  }

  // This comes last, since a case can go to a decision that's after one with no room there.
  for at, edit decision in left_over {
    invariant if has_distinct_names(docket.study) {
      every made in left_over[..at] {
        every id, _ in docket.rulings { not is_about(made, docket.study, id) }
      }
    }

    if case_of(decision, docket.study, cases) is some(id) and docket.rulings.has(id) {
      decision.is_overruled = true
      has_changed = true
    }
  }

  Docket { ..docket, set_aside: left_over, changed_by_restore: has_changed }
}

// Each case, by its transcript's name and the two researchers' marks.
type CasesByMarks = Map<(Text, List<Mark>, List<Mark>), CaseId>

fn cases_by_marks(study: Study) -> CasesByMarks {
  claim has_every_case(result, study)

  var cases: CasesByMarks = Map()
  for id in 0..study.cases.size {
    invariant every earlier in 0..id { cases.has(key_of(study, earlier)) }

    group = study.group_of(id)
    cases[(study.transcript_of(id).name, group.first, group.second)] = id
  }

  cases
}

fn case_of(decision: Decision, study: Study, cases: CasesByMarks) -> CaseId? {
  proved require has_every_case(cases, study)
  claim if result is some(id) { is_about(decision, study, id) }
  claim every id: CaseId {
    if has_distinct_names(study) and is_about(decision, study, id) { result == id }
  }

  id = try cases.get((decision.transcript, decision.first, decision.second))
  if decision.is_for(study, id) { id } else { none }
}

// Whether it could settle this case, given room. A case's marks don't identify it, since a
// correction can move another occurrence of the phrase to the same position. So the text that leads
// up to it has to be the same too. And what follows an adjusted end decides which word that's in.
fn Decision.is_for(self, study: Study, id: CaseId) -> Bool {
  require id < study.cases.size
  claim result == is_about(self, study, id)

  transcript = study.transcript_of(id)
  group = study.group_of(id)
  not @is_overruled
    and @transcript == transcript.name
    and @first == group.first
    and @second == group.second
    and @ruling.has_words_of(transcript.text)
    and (@fingerprint is none or @fingerprint == fingerprint(study, id, @ruling))
    and not (@ruling is :adjusted(marks) and ends_inside_letter(study, id, marks))
    and (@ends_inside_word is none or @ends_inside_word == ends_inside_word(study, id, @ruling))
}

fn Ruling.has_words_of(self, text: [Char]) -> Bool {
  claim result == are_on(adjustment(self), text)

  :adjusted(marks) = self else return true
  are_in_order(marks) and marks.all(mark => {
    mark.end <= text.size and mark.phrase == text_of(text[mark.start..mark.end])
  })
}

// Covers the transcript to the end of the case, or of the adjusted marks if they reach further.
fn fingerprint(study: Study, id: CaseId, ruling: Ruling) -> Text {
  proved require are_in_order(adjustment(ruling))
  claim result == fingerprint_for(study, id, ruling)

  var end = study.group_of(id).end
  if ruling is :adjusted([.., last]) { end = max(end, last.end) }
  study.transcript_of(id).fingerprint(study.cases[id].group, end)
}

// Returns none unless the ruling's marks end beyond the case.
fn ends_inside_word(study: Study, id: CaseId, ruling: Ruling) -> Bool? {
  proved require are_in_order(adjustment(ruling))
  claim result == is_far_end_in_word(study, id, adjustment(ruling))

  :adjusted(marks) = ruling else return none
  is_inside_word(study.transcript_of(id).text, try end_beyond_case(study, id, marks))
}

// Whether the marks end beyond the case, between a letter and its accent.
fn ends_inside_letter(study: Study, id: CaseId, marks: [Mark]) -> Bool {
  proved require are_in_order(marks)
  claim result == is_far_end_in_letter(study, id, marks)

  end_beyond_case(study, id, marks) is some(end)
    and not is_between_letters(study.transcript_of(id).text, end)
}

fn end_beyond_case(study: Study, id: CaseId, marks: [Mark]) -> Size? {
  proved require are_in_order(marks)
  claim result == far_end(study, id, marks)

  case_end = study.group_of(id).end
  last = try marks.last()
  if last.end > case_end { last.end } else { none }
}

// From the oldest to the newest.
pub fn Docket.decisions(self) -> List<Decision> {
  claim result.size == @rulings.size
  claim every i, entry in @rulings.entry_list() {
    result[i].ruling == entry.value
      and result[i].fingerprint is not none
      and result[i].ends_inside_word
        == is_far_end_in_word(@study, entry.key, adjustment(entry.value))
      and is_about(result[i], @study, entry.key)
  }

  @rulings.map((id, _) => @decision(id))
}

pub fn Docket.decision(self, id: CaseId) -> Decision {
  require @rulings.has(id)
  claim result.ruling == @rulings[id] and result.fingerprint is not none
  claim result.ends_inside_word == is_far_end_in_word(@study, id, adjustment(@rulings[id]))
  claim is_about(result, @study, id)

  transcript = @study.transcript_of(id)
  group = @study.group_of(id)
  Decision {
    transcript: transcript.name,
    line: transcript.line_at(group.start),
    phrase: transcript.phrase(group),
    first: group.first,
    second: group.second,
    ruling: @rulings[id],
    fingerprint: fingerprint(@study, id, @rulings[id]),
    ends_inside_word: ends_inside_word(@study, id, @rulings[id]),
  }
}

// Gives a case this ruling, or opens it again if that's none.
pub fn Docket.rule(edit self, id: CaseId, take ruling: Ruling?) {
  require id < @study.cases.size
  require if ruling is some(given) { @allows(id, given) }
  claim @rulings.get(id) == old ruling

  // It settles no other case, even one on the same phrase.
  claim every other: CaseId {
    other == id or @rulings.get(other) == (old @rulings).get(other)
  }

  // It overrules just the rulings that were waiting for room on this case.
  claim every i, was in old @set_aside {
    @set_aside[i].is_overruled
      == (was.is_overruled or (old ruling is not none and is_about(was, @study, id)))
  }

  if ruling is not none { overrule_waiting(edit @set_aside, @study, [id]) }

  // A ruling that replaces another becomes the newest.
  if @rulings.has(id) { @rulings.retain((other, _) => other != id) }
  if take ruling is some(given) { @rulings[id] = given }
}

// Does what `rule` would for each change in turn, but goes through the other rulings only once.
pub fn Docket.rule_all(edit self, changes: Changes) {
  claim are_made(changes, old @rulings, @rulings)
  claim every i, was in old @set_aside {
    @set_aside[i].is_overruled
      == (was.is_overruled
        or any id, ruling in changes { ruling is not none and is_about(was, @study, id) })
  }

  var in_force = Docket {
    study: copy @study,
    rulings: @rulings.filter((id, _) => not changes.has(id)),
  }

  for id, ruling in changes { in_force.rule(id, ruling) }

  ruled = changes.keys().filter(id => changes[id] is not none)
  overrule_waiting(edit @set_aside, @study, ruled)
  @rulings = in_force.rulings
}

// Returns the rulings that would have room if they were made in turn, and the rest were left out.
pub fn Docket.those_with_room(self, wanted: Map<CaseId, Ruling>) -> Changes {
  require every id, _ in wanted { id < @study.cases.size }
  claim every id, ruling in result { wanted.has(id) and ruling == wanted[id] }
  claim every id, ruling in wanted { ruling is :adjusted(_) or result.has(id) }

  var trial = Docket { study: @study, rulings: @rulings }, changes: Changes = Map()
  for id, ruling in wanted {
    if trial.allows(id, ruling) {
      trial.rulings[id] = ruling
      changes[id] = ruling
    }
  }

  changes
}

fn overrule_waiting(edit set_aside: List<Decision>, study: Study, ruled: [CaseId]) {
  require every id in ruled { id < study.cases.size }
  claim are_kept(old set_aside, set_aside)
  claim every i, was in old set_aside {
    set_aside[i].is_overruled == (was.is_overruled or any id in ruled { is_about(was, study, id) })
  }

  if set_aside.is_empty() { return }
  var by_marks = Map<(Text, List<Mark>, List<Mark>), List<CaseId>>()
  for at, id in ruled {
    invariant every earlier in ruled[..at] {
      by_marks.get(key_of(study, earlier)) is some(ids) and ids.has(earlier)
    }

    invariant every _, ids in by_marks {
      every found in ids { ruled.has(found) }
    }

    group = study.group_of(id)
    by_marks.get_or_insert((study.transcript_of(id).name, group.first, group.second), []).push(id)
  }

  for edit decision in set_aside {
    if by_marks.get((decision.transcript, decision.first, decision.second)) is some(ids)
        and ids.any(id => decision.is_for(study, id)) {
      decision.is_overruled = true
    }
  }
}

fn Docket.allows(self, id: CaseId, ruling: Ruling) -> Bool {
  if ruling is :adjusted(marks) { @has_room_for(id, marks) } else { true }
}

// Adjusted marks may reach beyond their case, as long as they still overlap it.
pub fn Docket.has_room_for(self, id: CaseId, marks: [Mark]) -> Bool {
  require id < @study.cases.size
  claim result == (suits_case(@study, id, marks) and avoids_others(@study, @rulings, id, marks))

  text = @study.transcript_of(id).text
  group = @study.group_of(id)
  (low, high) = @room(id)
  are_in_order(marks)
    and marks.all(mark => {
      low <= mark.start < group.end
        and group.start < mark.end <= high
        and mark.phrase == text_of(text[mark.start..mark.end])
    })
    and not ends_inside_letter(@study, id, marks)
}

// Returns the stretch between a case's neighbors. A neighbor keeps its original stretch even after
// it has been narrowed, since its ruling may change.
fn Docket.room(self, id: CaseId) -> (Size, Size) {
  require id < @study.cases.size
  spec own = @study.cases[id]
  spec groups = @study.transcripts[own.transcript].groups
  spec size = @study.transcripts[own.transcript].text.size
  claim result.0 <= groups[own.group].start and groups[own.group].end <= result.1 <= size

  // Everything else in the transcript is outside it.
  claim every g, group in groups {
    (g >= own.group or group.end <= result.0) and (g <= own.group or result.1 <= group.start)
  }

  claim every other: CaseId {
    every mark in adjusted_in(self, other, own.transcript) {
      (other >= id or mark.end <= result.0) and (other <= id or result.1 <= mark.start)
    }
  }

  // It goes right up to the nearest of them.
  claim result.0 == 0
    or groups.get(own.group - 1)?.end == result.0
    or any mark in adjusted_in(self, id - 1, own.transcript) { mark.end == result.0 }
  claim result.1 == size
    or groups.get(own.group + 1)?.start == result.1
    or any mark in adjusted_in(self, id + 1, own.transcript) { mark.start == result.1 }

  case = @study.cases[id]
  transcript = @study.transcript_of(id)
  var low: Size = transcript.groups.get(case.group - 1)?.end else 0
  var high: Size = transcript.groups.get(case.group + 1)?.start else transcript.text.size
  for mark in @adjusted_marks(id - 1, case.transcript) { low = max(low, mark.end) }
  for mark in @adjusted_marks(id + 1, case.transcript) { high = min(high, mark.start) }
  prove every mark in adjusted_in(self, id - 1, own.transcript) { mark.end <= low }
  prove every mark in adjusted_in(self, id + 1, own.transcript) { high <= mark.start }
  prove every other: CaseId {
    every mark in adjusted_in(self, other, own.transcript) {
      (other >= id - 1 or mark.end <= low) and (other <= id + 1 or high <= mark.start)
    }
  } by {
    stays_behind_neighbors(self, id, other)
  }

  (low, high)
}

// Returns no marks unless there's such a case in this transcript, and it has been adjusted.
fn Docket.adjusted_marks(self, id: Int, transcript: Size) -> List<Mark> {
  claim result == adjusted_in(self, id, transcript)

  if @study.cases.get(id)?.transcript != transcript { return [] }
  if @rulings.get(id) is some(:adjusted(marks)) { marks } else { [] }
}
