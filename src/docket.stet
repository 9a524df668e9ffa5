// The senior speaker's rulings on a study's cases.
import ./marks { Mark, are_in_order, ends_before_the_rest, is_on, overlaps, text_of }
import ./study { CaseId, Study, fingerprint_of }

// An `adjusted` ruling with no marks says that there's no expression there.
pub type Ruling = first | second | both | adjusted(List<Mark>)

// Returns the ways of marking a case that the ruling accepts.
pub fn Ruling.readings(self, first: [Mark], second: [Mark]) -> List<List<Mark>> {
  match self {
    :first => [copy first]
    :second => [copy second]
    :both => [copy first, copy second]
    :adjusted(marks) => [marks]
  }
}

// A ruling with all that it was made about, so that it makes sense without the study.
pub data Decision {
  transcript: Text,
  line: Size,
  phrase: Text,
  first: List<Mark>,
  second: List<Mark>,
  ruling: Ruling,
  // A hash of the transcript as far as the ruling reaches. Rulings in older files have none.
  fingerprint: Text? = none,
}

pub type Docket {
  pub readonly study: Frozen<Study>,
  // From the oldest to the newest. A case that isn't here is open.
  pub readonly rulings: Map<CaseId, Ruling> = Map(),
  // Saved rulings that fit no case, because the researchers' files have changed.
  pub readonly set_aside: List<Decision> = [],
  // Whether a case was given a saved ruling that had no fingerprint. Saving it again gives it one.
  pub readonly restored_old_ruling: Bool = false,
}
  // No ruling changes the researchers' marks.
  claim every method { identical(@study, old @study) }
  claim every id, ruling in @rulings {
    id < @study.cases.size and suits_case(@study, id, adjustment(ruling))
  }
  claim every id, ruling in @rulings { avoids_others(@study, @rulings, id, adjustment(ruling)) }

// The senior speaker's own marks, if the ruling has any.
pub spec fn adjustment(ruling: Ruling) -> [Mark] {
  if ruling is :adjusted(marks) { marks } else { [] }
}

// Whether the marks are in order, and each overlaps this case but no other case or agreement.
pub spec fn suits_case(study: Study, id: CaseId, marks: [Mark]) -> Bool {
  case = study.cases[id]
  transcript = study.transcripts[case.transcript]
  (every i in 1..marks.size { marks[i - 1].end <= marks[i].start }) and every mark in marks {
    is_on(mark, transcript.text) and every g, group in transcript.groups {
      overlaps(mark, group.start, group.end) == (g == case.group)
    }
  }
}

// Whether the marks stay out of the adjusted marks of the other cases in the same transcript.
pub spec fn avoids_others(
  study: Study,
  rulings: Map<CaseId, Ruling>,
  id: CaseId,
  marks: [Mark],
) -> Bool {
  every other, ruling in rulings {
    if other != id and study.cases.get(other)?.transcript == study.cases[id].transcript {
      every mark in marks {
        every theirs in adjustment(ruling) { not overlaps(mark, theirs.start, theirs.end) }
      }
    }
  }
}

pub fn Docket.new(take study: Study) -> Docket {
  claim result.rulings.is_empty()

  Docket { study: Frozen.of(study) }
}

// Gives each decision back to the very case that it was made about, if that's still open.
pub fn Docket.restore(take study: Study, take decisions: List<Decision>) -> Docket {
  claim identical(result.study.value, old study)
  claim is_restored(result, old decisions)

  var cases = Map<(Text, List<Mark>, List<Mark>), CaseId>()
  for id in 0..study.cases.size {
    invariant every key, known in cases {
      known < study.cases.size
        and key.0 == study.transcript_of(known).name
        and key.1 == study.group_of(known).first
        and key.2 == study.group_of(known).second
    }

    invariant every earlier in 0..id { cases.has(key_of(study, earlier)) }

    group = study.group_of(id)
    cases[(study.transcript_of(id).name, group.first, group.second)] = id
  }

  var docket = Docket.new(study)
  for at, decision in take decisions {
    invariant docket.rulings.size + docket.set_aside.size == at
    invariant identical(docket.study.value, old study)
    invariant every id, ruling in docket.rulings {
      any made in old decisions { made.ruling == ruling and is_about(made, old study, id) }
    }

    invariant every made in (old decisions)[..at] { docket.keeps(made) }
    invariant if has_distinct_names(old study) {
      every made in docket.set_aside { has_no_place(made, old study, docket.rulings) }
    }

    found = cases.get((decision.transcript, decision.first, decision.second))
    prove every id: CaseId {
      if has_distinct_names(old study) and is_about(decision, old study, id) { found == id }
    } by {
      prove cases.has(key_of(old study, id))
      if found is some(known) { marks_identify_a_case(old study, id, known) }
    }

    if found is some(id) and not docket.rulings.has(id) and docket.fits(id, decision) {
      docket.rule(id, decision.ruling)
      if decision.fingerprint is none { docket.restored_old_ruling = true }
    } else {
      docket.set_aside.push(decision)
    }
  }

  docket
}

pub spec fn is_restored(docket: Docket, decisions: [Decision]) -> Bool {
  none_is_lost = docket.rulings.size + docket.set_aside.size == decisions.size
    and every decision in decisions { docket.keeps(decision) }

  // No case is settled by a decision about other marks, or other text.
  none_has_moved = every id, ruling in docket.rulings {
    any decision in decisions {
      decision.ruling == ruling and is_about(decision, docket.study, id)
    }
  }

  // One is only set aside if its case has changed, or the others have left no room for it.
  all_that_fit_apply = not has_distinct_names(docket.study)
    or every decision in docket.set_aside { has_no_place(decision, docket.study, docket.rulings) }

  none_is_lost and none_has_moved and all_that_fit_apply
}

// Whether the decision is in force on its own case, or else is set aside.
spec fn Docket.keeps(self, decision: Decision) -> Bool {
  @set_aside.has(decision)
    or any id, ruling in @rulings { ruling == decision.ruling and is_about(decision, @study, id) }
}

spec fn has_no_place(decision: Decision, study: Study, rulings: Map<CaseId, Ruling>) -> Bool {
  every id: CaseId {
    if is_about(decision, study, id) and not rulings.has(id) {
      not suits_case(study, id, adjustment(decision.ruling))
        or not avoids_others(study, rulings, id, adjustment(decision.ruling))
    }
  }
}

spec fn has_distinct_names(study: Study) -> Bool {
  every i, one in study.transcripts {
    every j, other in study.transcripts { i == j or one.name != other.name }
  }
}

// Whether the decision was made about this case's marks, and the text that it has now.
pub spec fn is_about(decision: Decision, study: Study, id: CaseId) -> Bool {
  if id >= study.cases.size { return false }
  transcript = study.transcripts[study.cases[id].transcript]
  group = transcript.groups[study.cases[id].group]
  decision.transcript == transcript.name
    and decision.first == group.first
    and decision.second == group.second
    and (decision.fingerprint is none
      or decision.fingerprint == fingerprint_for(study, id, decision.ruling))
}

spec fn fingerprint_for(study: Study, id: CaseId, ruling: Ruling) -> Text? {
  if id >= study.cases.size { return none }
  transcript = study.transcripts[study.cases[id].transcript]
  end = furthest_end(transcript.groups[study.cases[id].group].end, adjustment(ruling))
  if 0 <= end <= transcript.text.size { fingerprint_of(transcript.text[..end]) } else { none }
}

spec fn furthest_end(case_end: Int, marks: [Mark]) -> Int {
  claim case_end <= result and every mark in marks { mark.end <= result }
  claim result == case_end or any mark in marks { mark.end == result }

  last = marks.last() else return case_end
  max(furthest_end(case_end, marks[..marks.size - 1]), last.end)
}

// A case's marks don't identify it, since a correction can move another occurrence of the phrase to
// the same position. So the text that leads up to it has to be the same too.
fn Docket.fits(self, id: CaseId, decision: Decision) -> Bool {
  @allows(id, decision.ruling)
    and (decision.fingerprint is none
      or decision.fingerprint == fingerprint(@study, id, decision.ruling))
}

// Covers the transcript to the end of the case, or of the adjusted marks if they reach further.
fn fingerprint(study: Study, id: CaseId, ruling: Ruling) -> Text {
  proved require are_in_order(adjustment(ruling))
  claim result == fingerprint_for(study, id, ruling)

  var end = study.group_of(id).end
  if ruling is :adjusted([.., last]) { end = max(end, last.end) }
  study.transcript_of(id).fingerprint(study.cases[id].group, end)
}

// From the oldest to the newest.
pub fn Docket.decisions(self) -> List<Decision> {
  claim result.size == @rulings.size
  claim every i, entry in @rulings.entry_list() {
    result[i].ruling == entry.value
      and result[i].fingerprint is not none
      and is_about(result[i], @study, entry.key)
  }

  @rulings.map((id, _) => @decision(id))
}

pub fn Docket.decision(self, id: CaseId) -> Decision {
  require @rulings.has(id)
  claim result.ruling == @rulings[id] and result.fingerprint is not none
  claim is_about(result, @study, id)

  transcript = @study.transcript_of(id)
  group = @study.group_of(id)
  Decision {
    transcript: transcript.name,
    line: transcript.line_at(group.start),
    phrase: transcript.phrase(group),
    first: group.first,
    second: group.second,
    ruling: @rulings[id],
    fingerprint: fingerprint(@study, id, @rulings[id]),
  }
}

// Gives a case this ruling, or opens it again if that's none.
pub fn Docket.rule(edit self, id: CaseId, take ruling: Ruling?) {
  require id < @study.cases.size
  require if ruling is some(given) { @allows(id, given) }
  claim @rulings.get(id) == old ruling

  // It settles no other case, even one on the same phrase.
  claim every other: CaseId {
    other == id or @rulings.get(other) == (old @rulings).get(other)
  }

  // A ruling that replaces another becomes the newest.
  if @rulings.has(id) { @rulings.retain((other, _) => other != id) }
  if take ruling is some(given) { @rulings[id] = given }
}

fn Docket.allows(self, id: CaseId, ruling: Ruling) -> Bool {
  if ruling is :adjusted(marks) { @has_room_for(id, marks) } else { true }
}

// Adjusted marks may reach beyond their case, as long as they still overlap it.
pub fn Docket.has_room_for(self, id: CaseId, marks: [Mark]) -> Bool {
  require id < @study.cases.size
  claim result == (suits_case(@study, id, marks) and avoids_others(@study, @rulings, id, marks))

  text = @study.transcript_of(id).text
  group = @study.group_of(id)
  (low, high) = @room(id)
  are_in_order(marks) and marks.all(mark => {
    low <= mark.start < group.end
      and group.start < mark.end <= high
      and mark.phrase == text_of(text[mark.start..mark.end])
  })
}

// Returns the stretch between a case's neighbors. A neighbor keeps its original stretch even after
// it has been narrowed, since its ruling may change.
fn Docket.room(self, id: CaseId) -> (Size, Size) {
  require id < @study.cases.size
  spec own = @study.cases[id]
  spec groups = @study.transcripts[own.transcript].groups
  spec size = @study.transcripts[own.transcript].text.size
  claim result.0 <= groups[own.group].start and groups[own.group].end <= result.1 <= size

  // Everything else in the transcript is outside it.
  claim every g, group in groups {
    (g >= own.group or group.end <= result.0) and (g <= own.group or result.1 <= group.start)
  }

  claim every other: CaseId {
    every mark in adjusted_in(self, other, own.transcript) {
      (other >= id or mark.end <= result.0) and (other <= id or result.1 <= mark.start)
    }
  }

  // It goes right up to the nearest of them.
  claim result.0 == 0
    or groups.get(own.group - 1)?.end == result.0
    or any mark in adjusted_in(self, id - 1, own.transcript) { mark.end == result.0 }
  claim result.1 == size
    or groups.get(own.group + 1)?.start == result.1
    or any mark in adjusted_in(self, id + 1, own.transcript) { mark.start == result.1 }

  case = @study.cases[id]
  transcript = @study.transcript_of(id)
  var low: Size = transcript.groups.get(case.group - 1)?.end else 0
  var high: Size = transcript.groups.get(case.group + 1)?.start else transcript.text.size
  for mark in @adjusted_marks(id - 1, case.transcript) { low = max(low, mark.end) }
  for mark in @adjusted_marks(id + 1, case.transcript) { high = min(high, mark.start) }
  prove every mark in adjusted_in(self, id - 1, own.transcript) { mark.end <= low }
  prove every mark in adjusted_in(self, id + 1, own.transcript) { high <= mark.start }
  prove every other: CaseId {
    every mark in adjusted_in(self, other, own.transcript) {
      (other >= id - 1 or mark.end <= low) and (other <= id + 1 or high <= mark.start)
    }
  } by {
    stays_behind_neighbors(self, id, other)
  }

  (low, high)
}

// Returns no marks unless there's such a case in this transcript, and it has been adjusted.
fn Docket.adjusted_marks(self, id: Int, transcript: Size) -> List<Mark> {
  claim result == adjusted_in(self, id, transcript)

  if @study.cases.get(id)?.transcript != transcript { return [] }
  if @rulings.get(id) is some(:adjusted(marks)) { marks } else { [] }
}

spec fn adjusted_in(docket: Docket, id: Int, transcript: Int) -> [Mark] {
  if not 0 <= id < docket.study.cases.size or docket.study.cases[id].transcript != transcript {
    return []
  }

  if docket.rulings.get(id) is some(ruling) { adjustment(ruling) } else { [] }
}

// A case that's further off can't reach past the group next to this one.
proof fn stays_behind_neighbors(docket: Docket, id: CaseId, other: CaseId) {
  require id < docket.study.cases.size

  spec own = docket.study.cases[id]
  spec groups = docket.study.transcripts[own.transcript].groups
  claim every mark in adjusted_in(docket, other, own.transcript) {
    (other >= id - 1 or (own.group > 0 and mark.end <= groups[own.group - 1].end))
      and (other <= id + 1
        or (own.group + 1 < groups.size and groups[own.group + 1].start <= mark.start))
  }

  cases = docket.study.cases
  if other >= cases.size or cases[other].transcript != own.transcript { return }
  prove suits_case(docket.study, other, adjusted_in(docket, other, own.transcript))
  if other < id - 1 { prove cases[other].group < cases[id - 1].group < own.group }
  if other > id + 1 { prove own.group < cases[id + 1].group < cases[other].group }
}

spec fn key_of(study: Study, id: CaseId) -> (Text, List<Mark>, List<Mark>) {
  transcript = study.transcripts[study.cases[id].transcript]
  group = transcript.groups[study.cases[id].group]
  (transcript.name, group.first, group.second)
}

proof fn marks_identify_a_case(study: Study, one: CaseId, other: CaseId) {
  require one < study.cases.size, other < study.cases.size, has_distinct_names(study)
  require key_of(study, one) == key_of(study, other)
  claim one == other
}
