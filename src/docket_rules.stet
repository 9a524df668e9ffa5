// The terms that a Docket's claims use, and their lemmas. None of this runs, and it's kept apart
// from the code so that one slip can't change both. A term whose name ends in `_spec` says what the
// function without that ending has to return.
part of docket

// The senior speaker's own marks, if the ruling has any.
pub spec fn adjustment(ruling: Ruling) -> [Mark] {
  if ruling is :adjusted(marks) { marks } else { [] }
}

// Whether the marks are in order, and each overlaps this case but no other case or agreement. If
// they end beyond the case, that parts no letter from its accent.
pub spec fn suits_case(study: Study, id: CaseId, marks: [Mark]) -> Bool {
  case = study.cases[id]
  transcript = study.transcripts[case.transcript]
  if ends_inside_letter_spec(study, id, marks) { return false }
  (every i in 1..marks.size { marks[i - 1].end <= marks[i].start }) and every mark in marks {
    is_on(mark, transcript.text) and every g, group in transcript.groups {
      overlaps(mark, group.start, group.end) == (g == case.group)
    }
  }
}

// Whether the marks stay out of the adjusted marks of the other cases in the same transcript.
pub spec fn avoids_others(
  study: Study,
  rulings: Map<CaseId, Ruling>,
  id: CaseId,
  marks: [Mark],
) -> Bool {
  every other, ruling in rulings {
    if other != id and study.cases.get(other)?.transcript == study.cases[id].transcript {
      every mark in marks {
        every theirs in adjustment(ruling) { not overlaps(mark, theirs.start, theirs.end) }
      }
    }
  }
}

// Whether each decision is as it was, except that it may have been overruled since.
pub spec fn are_kept(was: [Decision], now: [Decision]) -> Bool {
  now.size == was.size and every i, decision in was {
    now[i] == decision or now[i] == Decision { ..decision, is_overruled: true }
  }
}

// Whether each of these cases has its new ruling, and every other has the one that it had.
pub spec fn are_made(changes: Changes, was: Map<CaseId, Ruling>, now: Map<CaseId, Ruling>) -> Bool {
  (every id, ruling in changes { now.get(id) == ruling })
    and every id: CaseId { changes.has(id) or now.get(id) == was.get(id) }
}

pub spec fn is_restored(docket: Docket, decisions: [Decision]) -> Bool {
  none_is_lost = docket.rulings.size + docket.set_aside.size == decisions.size
    and every decision in decisions { docket.keeps(decision) }

  // No case is settled by a decision about other marks, or other text.
  none_has_moved = every id, ruling in docket.rulings {
    any decision in decisions {
      decision.ruling == ruling and is_about(decision, docket.study, id)
    }
  }

  // One that's set aside has no place on its case, if it still has a case.
  all_that_fit_apply = not has_distinct_names(docket.study)
    or every decision in docket.set_aside { has_no_place(decision, docket.study, docket.rulings) }

  none_is_lost and none_has_moved and all_that_fit_apply
}

// Whether the decision is set aside, is in force on its own case, or has lost that case to another.
spec fn Docket.keeps(self, decision: Decision) -> Bool {
  @set_aside.has(decision) or any id, ruling in @rulings {
    is_about(decision, @study, id)
      and (ruling == decision.ruling or @set_aside.has(Decision { ..decision, is_overruled: true }))
  }
}

spec fn has_no_place(decision: Decision, study: Study, rulings: Map<CaseId, Ruling>) -> Bool {
  every id: CaseId {
    if is_about(decision, study, id) {
      rulings.has(id)
        or not suits_case(study, id, adjustment(decision.ruling))
        or not avoids_others(study, rulings, id, adjustment(decision.ruling))
    }
  }
}

// A decision that had no place still has none once more cases have rulings.
proof fn more_rulings_make_no_place(
  decisions: [Decision],
  study: Study,
  was: Map<CaseId, Ruling>,
  now: Map<CaseId, Ruling>,
) {
  require every id, ruling in was { now.get(id) == ruling }
  claim every decision in decisions {
    if has_no_place(decision, study, was) { has_no_place(decision, study, now) }
  }
}

spec fn has_distinct_names(study: Study) -> Bool {
  every i, one in study.transcripts {
    every j, other in study.transcripts { i == j or one.name != other.name }
  }
}

// Whether the decision was made about this case's marks, and the text that it has now, and hasn't
// been overruled.
pub spec fn is_about(decision: Decision, study: Study, id: CaseId) -> Bool {
  if id >= study.cases.size or decision.is_overruled { return false }
  transcript = study.transcripts[study.cases[id].transcript]
  group = transcript.groups[study.cases[id].group]
  decision.transcript == transcript.name
    and decision.first == group.first
    and decision.second == group.second
    and are_on(adjustment(decision.ruling), transcript.text)
    and (decision.fingerprint is none
      or decision.fingerprint == fingerprint_spec(study, id, decision.ruling))
    and not ends_inside_letter_spec(study, id, adjustment(decision.ruling))
    and (decision.ends_inside_word is none
      or decision.ends_inside_word == ends_inside_word_spec(study, id, adjustment(decision.ruling)))
}

// Whether the marks are in order, and have the text's words.
spec fn are_on(marks: [Mark], text: [Char]) -> Bool {
  (every i in 1..marks.size { marks[i - 1].end <= marks[i].start })
    and every mark in marks { is_on(mark, text) }
}

spec fn fingerprint_spec(study: Study, id: CaseId, ruling: Ruling) -> Text? {
  if id >= study.cases.size { return none }
  transcript = study.transcripts[study.cases[id].transcript]
  end = furthest_end(transcript.groups[study.cases[id].group].end, adjustment(ruling))
  if 0 <= end <= transcript.text.size { fingerprint_of(transcript.text[..end]) } else { none }
}

spec fn furthest_end(case_end: Int, marks: [Mark]) -> Int {
  claim case_end <= result and every mark in marks { mark.end <= result }
  claim result == case_end or any mark in marks { mark.end == result }

  last = marks.last() else return case_end
  max(furthest_end(case_end, marks[..marks.size - 1]), last.end)
}

// Where the marks end, if that's beyond their case.
spec fn end_beyond_case_spec(study: Study, id: CaseId, marks: [Mark]) -> Int? {
  if id >= study.cases.size { return none }
  case_end = study.transcripts[study.cases[id].transcript].groups[study.cases[id].group].end
  end = furthest_end(case_end, marks)
  if end > case_end { end } else { none }
}

pub spec fn ends_inside_word_spec(study: Study, id: CaseId, marks: [Mark]) -> Bool? {
  opaque

  end = try end_beyond_case_spec(study, id, marks)
  is_inside_word(study.transcripts[study.cases[id].transcript].text, end)
}

spec fn ends_inside_letter_spec(study: Study, id: CaseId, marks: [Mark]) -> Bool {
  opaque

  end = end_beyond_case_spec(study, id, marks) else return false
  text = study.transcripts[study.cases[id].transcript].text
  end <= text.size and not is_between_letters(text, end)
}

spec fn adjusted_in(docket: Docket, id: Int, transcript: Int) -> [Mark] {
  if not 0 <= id < docket.study.cases.size or docket.study.cases[id].transcript != transcript {
    return []
  }

  if docket.rulings.get(id) is some(ruling) { adjustment(ruling) } else { [] }
}

// A case that's further off can't reach past the group next to this one.
proof fn stays_behind_neighbors(docket: Docket, id: CaseId, other: CaseId) {
  require id < docket.study.cases.size

  spec own = docket.study.cases[id]
  spec groups = docket.study.transcripts[own.transcript].groups
  claim every mark in adjusted_in(docket, other, own.transcript) {
    (other >= id - 1 or (own.group > 0 and mark.end <= groups[own.group - 1].end))
      and (other <= id + 1
        or (own.group + 1 < groups.size and groups[own.group + 1].start <= mark.start))
  }

  cases = docket.study.cases
  if other >= cases.size or cases[other].transcript != own.transcript { return }
  prove suits_case(docket.study, other, adjusted_in(docket, other, own.transcript))
  if other < id - 1 { prove cases[other].group < cases[id - 1].group < own.group }
  if other > id + 1 { prove own.group < cases[id + 1].group < cases[other].group }
}

// Whether the index lists this case under its own key.
spec fn is_indexed(index: CaseIndex, study: Study, id: CaseId) -> Bool {
  opaque

  if id >= study.cases.size { return false }
  transcript = study.transcripts[study.cases[id].transcript]
  group = transcript.groups[study.cases[id].group]
  key = CaseKey { transcript: transcript.name, first: group.first, second: group.second }
  index.get(key) is some(listed) and listed.has(id)
}
