import ./samples { Step, file_with, marks_from, only_amina, study_of, study_of_all }

// Each argument is Amina's and Brian's copies of a transcript that has one case.
fn are_alike(one: (Text, Text), other: (Text, Text)) -> Bool {
  study = study_of_all([one, other])
  expect study.cases.size == 2
  Likeness.new(study).cases_like(1) == [0, 1]
}

test "capitals, spacing and how an accent is stored don't count" {
  expect are_alike(only_amina("mũtu wa"), only_amina(each("MŨTU WA", "mu\u{303}tu \n\twa")))
  expect are_alike(only_amina("Straße"), only_amina("STRASSE"))
  expect not are_alike(only_amina("mũtu wa"), only_amina(each("mutu wa", "mũtuwa", "mũtu, wa")))
}

test "the words around a case don't count" {
  expect are_alike((`Sasa {n|msee}.`, "Sasa msee."), (`ka{n|msee}ko`, "kamseeko"))
}

test "each researcher has to have the same labels" {
  expect not are_alike(
    (`{a|msee}`, `{n|msee}`),
    each((`{a|msee}`, `{N|msee}`), (`{n|msee}`, `{a|msee}`), (`{a|msee}`, "msee")),
  )
}

test "a mark on another occurrence of a word within the case is another dispute" {
  likeness = Likeness.new(
    study_of(
      "\{adj|noma noma}\n\{adj|noma noma}\n\{adj|NOMA  noma}\n\{adj|noma} noma",
      "\{adj|noma} noma\nnoma \{adj|noma}\n\{adj|NOMA}  noma\n\{adj|noma noma}",
    )
  )
  expect likeness.cases_like(each(0, 2)) == [0, 2]
  expect likeness.cases_like(1) == [1] and likeness.cases_like(3) == [3]
}

// The sample text has one way to write each word, so like cases are written alike.
fn as_written(study: Study, id: CaseId) -> (Text, List<(Int, Int, Text)>, List<(Int, Int, Text)>) {
  group = study.group_of(id)
  (
    study.transcript_of(id).phrase(group),
    group.first.map(mark => (mark.start - group.start, mark.end - group.start, "{mark.label}")),
    group.second.map(mark => (mark.start - group.start, mark.end - group.start, "{mark.label}")),
  )
}

test "like cases are those with the same edges and labels on the same text" (
  ones: List<Step>,
  others: List<Step>,
) {
  (first, second) = (file_with(marks_from(ones)), file_with(marks_from(others)))
  study = study_of_all([(first, second), (second, first), (first, second)])
  likeness = Likeness.new(study)
  written = List.filled_by(study.cases.size, id => as_written(study, id))
  for id in 0..study.cases.size {
    all = List.filled_by(study.cases.size, other => other)
    expect likeness.cases_like(id) == all.filter(other => written[other] == written[id])
  }
}
