// Whether adjusted marks have room between their case's neighbors.
part of docket

// Returns the rulings that would have room if they were made in turn, and the rest were left out.
pub fn Docket.those_with_room(self, wanted: Map<CaseId, Ruling>) -> Changes {
  require every id, _ in wanted { id < @study.cases.size }
  claim every id, ruling in result { wanted.has(id) and ruling == wanted[id] }
  claim every id, ruling in wanted { ruling is :adjusted(_) or result.has(id) }

  var trial = Docket { study: @study, rulings: @rulings }, changes: Changes = Map()
  for id, ruling in wanted {
    if trial.allows(id, ruling) {
      trial.rulings[id] = ruling
      changes[id] = ruling
    }
  }

  changes
}

fn Docket.allows(self, id: CaseId, ruling: Ruling) -> Bool {
  if ruling is :adjusted(marks) { @has_room_for(id, marks) } else { true }
}

// Adjusted marks may reach beyond their case, as long as they still overlap it.
pub fn Docket.has_room_for(self, id: CaseId, marks: [Mark]) -> Bool {
  require id < @study.cases.size
  claim result == (suits_case(@study, id, marks) and avoids_others(@study, @rulings, id, marks))

  text = @study.transcript_of(id).text
  group = @study.group_of(id)
  (low, high) = @room(id)
  are_in_order(marks)
    and marks.all(mark => {
      low <= mark.start < group.end
        and group.start < mark.end <= high
        and mark.phrase == text_of(text[mark.start..mark.end])
    })
    and not ends_inside_letter(@study, id, marks)
}

// Returns the stretch between a case's neighbors. A neighbor keeps its original stretch even after
// it has been narrowed, since its ruling may change.
fn Docket.room(self, id: CaseId) -> (Size, Size) {
  require id < @study.cases.size
  spec own = @study.cases[id]
  spec groups = @study.transcripts[own.transcript].groups
  spec size = @study.transcripts[own.transcript].text.size
  claim result.0 <= groups[own.group].start and groups[own.group].end <= result.1 <= size

  // Everything else in the transcript is outside it.
  claim every g, group in groups {
    (g >= own.group or group.end <= result.0) and (g <= own.group or result.1 <= group.start)
  }

  claim every other: CaseId {
    every mark in adjusted_in(self, other, own.transcript) {
      (other >= id or mark.end <= result.0) and (other <= id or result.1 <= mark.start)
    }
  }

  // It goes right up to the nearest of them.
  claim result.0 == 0
    or groups.get(own.group - 1)?.end == result.0
    or any mark in adjusted_in(self, id - 1, own.transcript) { mark.end == result.0 }
  claim result.1 == size
    or groups.get(own.group + 1)?.start == result.1
    or any mark in adjusted_in(self, id + 1, own.transcript) { mark.start == result.1 }

  case = @study.cases[id]
  transcript = @study.transcript_of(id)
  var low: Size = transcript.groups.get(case.group - 1)?.end else 0
  var high: Size = transcript.groups.get(case.group + 1)?.start else transcript.text.size
  for mark in @adjusted_marks(id - 1, case.transcript) { low = max(low, mark.end) }
  for mark in @adjusted_marks(id + 1, case.transcript) { high = min(high, mark.start) }
  prove every mark in adjusted_in(self, id - 1, own.transcript) { mark.end <= low }
  prove every mark in adjusted_in(self, id + 1, own.transcript) { high <= mark.start }
  prove every other: CaseId {
    every mark in adjusted_in(self, other, own.transcript) {
      (other >= id - 1 or mark.end <= low) and (other <= id + 1 or high <= mark.start)
    }
  } by {
    stays_behind_neighbors(self, id, other)
  }

  (low, high)
}

// Returns no marks unless there's such a case in this transcript, and it has been adjusted.
fn Docket.adjusted_marks(self, id: Int, transcript: Size) -> List<Mark> {
  claim result == adjusted_in(self, id, transcript)

  if @study.cases.get(id)?.transcript != transcript { return [] }
  if @rulings.get(id) is some(:adjusted(marks)) { marks } else { [] }
}
