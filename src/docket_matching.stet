// Turns rulings into decisions that can be saved, and matches saved ones to their cases again.
part of docket

// Gives each decision back to the very case that it was made about. The first in the list that has
// room there gets the case, and any others about it are overruled.
pub fn Docket.restore(take study: Study, take decisions: List<Decision>) -> Docket {
  claim identical(result.study.value, old study)
  claim is_restored(result, old decisions)
  claim result.changed_by_restore or every made in result.set_aside { (old decisions).has(made) }

  cases = index_of_all(study)
  var docket = Docket.new(study), left_over = List<Decision>(), has_changed = false
  for at, decision in take decisions {
    invariant docket.set_aside.is_empty() and docket.rulings.size + left_over.size == at
    invariant every id, ruling in docket.rulings {
      any made in old decisions { made.ruling == ruling and is_about(made, old study, id) }
    }

    invariant every made in (old decisions)[..at] {
      left_over.has(made) or any id, ruling in docket.rulings {
        is_about(made, old study, id) and ruling == made.ruling
      }
    }

    invariant if has_distinct_names(old study) {
      every made in left_over { has_no_place(made, old study, docket.rulings) }
    }

    if case_of(decision, docket.study, cases) is some(id)
        and not docket.rulings.has(id)
        and docket.allows(id, decision.ruling) {
      spec before = docket.rulings
      docket.record(id, decision.ruling)
      proof more_rulings_make_no_place(left_over, old study, before, docket.rulings)
      if decision.fingerprint is none
          or decision.ends_inside_word != ends_inside_word(docket.study, id, decision.ruling) {
        has_changed = true
      }
    } else {
      left_over.push(decision)
    }
  }

  // This comes last, since a case can go to a decision that's after one with no room there.
  for at, edit decision in left_over {
    invariant if has_distinct_names(docket.study) {
      every made in left_over[..at] {
        every id, _ in docket.rulings { not is_about(made, docket.study, id) }
      }
    }

    if case_of(decision, docket.study, cases) is some(id) and docket.rulings.has(id) {
      decision.is_overruled = true
      has_changed = true
    }
  }

  Docket { ..docket, set_aside: left_over, changed_by_restore: has_changed }
}

// Overrules each decision that was waiting for room on one of these cases.
fn overrule_waiting(edit set_aside: List<Decision>, study: Study, ruled: [CaseId]) {
  require every id in ruled { id < study.cases.size }
  claim are_kept(old set_aside, set_aside)
  claim every i, was in old set_aside {
    set_aside[i].is_overruled == (was.is_overruled or any id in ruled { is_about(was, study, id) })
  }

  if set_aside.is_empty() { return }
  cases = index_of(study, ruled)
  for edit decision in set_aside {
    if case_of(decision, study, cases) is not none { decision.is_overruled = true }
  }
}

// What a decision has in common with its case: the transcript's name, and each researcher's marks.
data CaseKey { transcript: Text, first: List<Mark>, second: List<Mark> }

// Some of a study's cases, so that a decision can find its own without trying them all.
type CaseIndex = Map<CaseKey, List<CaseId>>

fn index_of(study: Study, ids: [CaseId]) -> CaseIndex {
  proved require every id in ids { id < study.cases.size }
  claim every id: CaseId { is_indexed(result, study, id) == ids.has(id) }

  var index: CaseIndex = Map()
  for at, id in ids {
    invariant every earlier in ids[..at] { is_indexed(index, study, earlier) }
    invariant every _, listed in index {
      every found in listed { ids.has(found) }
    }

    transcript = study.transcript_of(id).name
    group = study.group_of(id)
    key = CaseKey { transcript, first: group.first, second: group.second }
    index.get_or_insert(key, []).push(id)
  }

  index
}

fn index_of_all(study: Study) -> CaseIndex {
  claim every id: CaseId { is_indexed(result, study, id) == (id < study.cases.size) }

  index_of(study, List.filled_by(study.cases.size, id => id))
}

// Returns the case that the decision is about, if that's in the index.
fn case_of(decision: Decision, study: Study, index: CaseIndex) -> CaseId? {
  claim if result is some(id) {
    is_about(decision, study, id) and is_indexed(index, study, id)
  }

  claim every id: CaseId {
    if is_about(decision, study, id) and is_indexed(index, study, id) {
      if has_distinct_names(study) { result == id } else { result is not none }
    }
  }

  key = CaseKey { transcript: decision.transcript, first: decision.first, second: decision.second }
  candidates = try index.get(key)
  candidates.first_where(id => decision.is_for(study, id))
}

// Whether it could settle this case, given room. A case's marks don't identify it, since a
// correction can move another occurrence of the phrase to the same position. So the text that leads
// up to it has to be the same too. And what follows an adjusted end decides which word that's in.
fn Decision.is_for(self, study: Study, id: CaseId) -> Bool {
  require id < study.cases.size
  claim result == is_about(self, study, id)

  transcript = study.transcript_of(id)
  group = study.group_of(id)
  not @is_overruled
    and @transcript == transcript.name
    and @first == group.first
    and @second == group.second
    and @ruling.has_words_of(transcript.text)
    and (@fingerprint is none or @fingerprint == fingerprint(study, id, @ruling))
    and not (@ruling is :adjusted(marks) and ends_inside_letter(study, id, marks))
    and (@ends_inside_word is none or @ends_inside_word == ends_inside_word(study, id, @ruling))
}

fn Ruling.has_words_of(self, text: [Char]) -> Bool {
  claim result == are_on(adjustment(self), text)

  :adjusted(marks) = self else return true
  are_in_order(marks) and marks.all(mark => {
    mark.end <= text.size and mark.phrase == text_of(text[mark.start..mark.end])
  })
}

// Covers the transcript to the end of the case, or of the adjusted marks if they reach further.
fn fingerprint(study: Study, id: CaseId, ruling: Ruling) -> Text {
  proved require are_in_order(adjustment(ruling))
  claim result == fingerprint_spec(study, id, ruling)

  var end = study.group_of(id).end
  if ruling is :adjusted([.., last]) { end = max(end, last.end) }
  study.transcript_of(id).fingerprint(study.cases[id].group, end)
}

// Returns none unless the ruling's marks end beyond the case.
fn ends_inside_word(study: Study, id: CaseId, ruling: Ruling) -> Bool? {
  proved require are_in_order(adjustment(ruling))
  claim result == ends_inside_word_spec(study, id, adjustment(ruling))

  :adjusted(marks) = ruling else return none
  is_inside_word(study.transcript_of(id).text, try end_beyond_case(study, id, marks))
}

// Whether the marks end beyond the case, between a letter and its accent.
fn ends_inside_letter(study: Study, id: CaseId, marks: [Mark]) -> Bool {
  proved require are_in_order(marks)
  claim result == ends_inside_letter_spec(study, id, marks)

  end_beyond_case(study, id, marks) is some(end)
    and not is_between_letters(study.transcript_of(id).text, end)
}

fn end_beyond_case(study: Study, id: CaseId, marks: [Mark]) -> Size? {
  proved require are_in_order(marks)
  claim result == end_beyond_case_spec(study, id, marks)

  case_end = study.group_of(id).end
  last = try marks.last()
  if last.end > case_end { last.end } else { none }
}

// From the oldest to the newest.
pub fn Docket.decisions(self) -> List<Decision> {
  claim result.size == @rulings.size
  claim every i, entry in @rulings.entry_list() {
    result[i].ruling == entry.value
      and result[i].fingerprint is not none
      and result[i].ends_inside_word
        == ends_inside_word_spec(@study, entry.key, adjustment(entry.value))
      and is_about(result[i], @study, entry.key)
  }

  @rulings.map((id, _) => @decision(id))
}

pub fn Docket.decision(self, id: CaseId) -> Decision {
  require @rulings.has(id)
  claim result.ruling == @rulings[id] and result.fingerprint is not none
  claim result.ends_inside_word == ends_inside_word_spec(@study, id, adjustment(@rulings[id]))
  claim is_about(result, @study, id)

  transcript = @study.transcript_of(id)
  group = @study.group_of(id)
  Decision {
    transcript: transcript.name,
    line: transcript.line_at(group.start),
    phrase: transcript.phrase(group),
    first: group.first,
    second: group.second,
    ruling: @rulings[id],
    fingerprint: fingerprint(@study, id, @rulings[id]),
    ends_inside_word: ends_inside_word(@study, id, @rulings[id]),
  }
}
