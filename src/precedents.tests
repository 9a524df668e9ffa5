import ./docket { Ruling }
import ./samples { only_amina, study_from, study_of }
import ./study { Study }

fn lines(docket: Docket, id: CaseId) -> List<Text> {
  find(docket, id).map(precedent => "{precedent.count} {precedent.outcome} {precedent.place}")
}

test "rulings on the same phrase are counted together, the newest first" {
  amina = ["msee", "Msee", "msee", "mse", "msee"].map(word => "\{address|{word}}").join("\n")
  var docket = Docket.new(study_from(amina))
  expect lines(docket, 0).is_empty()

  docket.rule(4, :first)
  docket.rule(2, :both)
  docket.rule(3, :second)
  docket.rule(1, :first)
  docket.rule(0, :second)
  expect lines(docket, 0) == ["2 address (Msee) t.txt:2", "1 address (msee) OR noun (msee) t.txt:3"]
}

test "a ruling on a part of the phrase comes after one on all of it" {
  var docket = Docket.new(
    study_of(
      "\{idiom|kula fare}\n\{idiom|kula\n fare}\n\{loan|fare}\n\{idiom|kula vako}",
      "\{verb|kula} \{loan|fare}\nkula\n fare\nfare\nkula vako",
    )
  )
  docket.rule(1, :first)
  docket.rule(2, :second)
  docket.rule(3, :first)
  expect lines(docket, 0) == ["1 idiom (kula fare) t.txt:2", "1 unmarked (fare) t.txt:4"]
}

test "a ruling that was set aside is still a suggestion" {
  var docket = Docket.new(study_of(`{n|doo}`, "doo"))
  docket.rule(0, :first)
  moved = Docket.restore(study_of(`a {n|doo}`, "a doo"), docket.decisions())
  expect lines(moved, 0) == ["1 n (doo) t.txt:1, set aside"] and moved.rulings.is_empty()
}

test "rulings in force come before those that were set aside, even a newer one" {
  amina = `{older|doo} {newer|doo} {open|doo}`
  var docket = Docket.new(study_of(amina, "doo doo doo"))
  docket.rule(0, :first)
  docket.rule(1, :first)
  corrected = study_of(amina.replace(` {newer`, `, {newer`), "doo, doo doo")
  expect lines(Docket.restore(corrected, docket.decisions()), 2)
    == ["1 older (doo) t.txt:1", "1 newer (doo) t.txt:1, set aside"]
}

// Returns whether a ruling on the first line's case is suggested for the second line's.
fn is_suggested(first: (Text, Text), second: (Text, Text), ruling: Ruling) -> Bool {
  var docket = Docket.new(study_of("{first.0}\n{second.0}", "{first.1}\n{second.1}"))
  docket.rule(0, ruling)
  expect docket.study.cases.size == 2
  not find(docket, 1).is_empty()
}

test "how an accent is stored doesn't make another phrase, but leaving it out does" {
  expect is_suggested(only_amina("mũtu"), only_amina("Mu\u{303}tu"), :first)
  expect not is_suggested(only_amina("mũtu"), only_amina("mutu"), :first)
}

test "a case is matched by its whole stretch, and by either researcher's marks" {
  crossed: (Text, Text) = (`{n|kula fare} yangu`, `kula {n|fare yangu}`)
  other = only_amina(each("kula fare yangu", "kula fare", "fare yangu"))
  expect is_suggested(crossed, other, :both) and is_suggested(other, crossed, :both)
  expect not is_suggested(crossed, only_amina("fare"), :both)
}

test "an adjusted ruling is suggested for the phrase that it was adjusted to" {
  narrowed = Mark { start: 5, end: 9, label: "n", phrase: "fare" }
  expect is_suggested(only_amina("kula fare"), only_amina("fare"), :adjusted([narrowed]))
}

// A correction changes that line's speaker, or changes it back.
type Line = Int where 0 <= it <= 3
type Turn = rule(Line, is_first: Bool) | correct(Line)

fn dialog(is_corrected: [Bool]) -> Study {
  amina =
    is_corrected.map(is_dogo => "{if is_dogo { "DOGO" } else { "KEVO" }}: \{a|doo}\n").join("")
  study_of(amina, amina.replace("a|", "b|"))
}

test "each row counts just the rulings in force, or just those set aside, that went its way" (
  turns: List<Turn>,
) {
  var is_corrected = [false; 5]
  var docket = Docket.new(dialog(is_corrected))
  for turn in turns {
    match turn {
      :rule(line, is_first) => docket.rule(line, if is_first { :first } else { :second })
      :correct(line) => {
        is_corrected[line] = not is_corrected[line]
        docket = Docket.restore(dialog(is_corrected), docket.decisions() + docket.set_aside)
      }
    }

    var expected = List<Text>()
    for (decisions, note) in [(docket.decisions(), ""), (docket.set_aside, ", set aside")] {
      for ruling, alike in decisions.reversed().group_by(decision => decision.ruling) {
        label = if ruling is :first { "a" } else { "b" }
        expected.push("{alike.size} {label} (doo) t.txt:{alike[0].line}{note}")
      }
    }

    expect lines(docket, 4) == expected
  }
}
