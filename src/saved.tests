import codec
import sha256
import ./marks { Mark }
import ./samples { study_of }

const by_amina = `{address|msee} ni {adjective|noma sana}`
const by_brian = `{noun|msee} ni {adjective|noma} sana`

fn two_rulings() -> Text {
  var docket = Docket.new(study_of(by_amina, by_brian))
  docket.rule(1, :both)
  docket.rule(0, :second)
  encode(docket)
}

test "rulings are read back in the order they were made" {
  docket = decode(study_of(by_amina, by_brian), two_rulings())
  expect docket.rulings.keys() == [1, 0] and docket.rulings.values() == [:both, :second]
  expect docket.set_aside.is_empty()
}

test "a ruling is set aside while its case's label, edges or words are different" {
  (was, now) = each(("address", "noun2"), ("msee}", "mse}e"), ("msee", "buda"))
  changed = decode(study_of(by_amina.replace(was, now), by_brian.replace(was, now)), two_rulings())

  // New words also set aside the ruling that comes after them.
  in_force: List<Size> = if now == "buda" { [] } else { [1] }
  expect changed.rulings.keys() == in_force and changed.set_aside.size == 2 - in_force.size

  put_back = decode(study_of(by_amina, by_brian), encode(changed))
  expect put_back.rulings.values() == [:both, :second] and put_back.set_aside.is_empty()
}

test "only a ruling that's overruled says so in the file, so that earlier versions can read the rest" {
  expect not two_rulings().contains("is_overruled")

  study = study_of(by_amina, by_brian)
  decisions = decode(copy study, two_rulings()).decisions()
  twice = Docket.restore(study, decisions + [Decision { ..decisions[0], ruling: :first }])
  expect twice.rulings.values() == [:both, :second]
  expect encode(twice).count(`"is_overruled": true`) == 1
}

test "a ruling doesn't follow its phrase to another place" {
  moved = decode(study_of("eh {by_amina}", "eh {by_brian}"), two_rulings())
  expect moved.rulings.is_empty() and moved.set_aside.size == 2
}

test "a damaged file is refused or read, and never loses a ruling" (at: u16, byte: u8) {
  var contents = two_rulings().into_bytes()
  contents[at % contents.size] = byte
  docket = decode(study_of(by_amina, by_brian), contents) catch Refusal(_) { return }
  expect docket.rulings.size + docket.set_aside.size == 2
}

test "an adjusted ruling is set aside if the words that it took in have changed" {
  var docket = Docket.new(study_of(`{n|noma} sana`, "noma sana"))
  docket.rule(0, :adjusted([Mark.over(docket.study.transcripts[0].text, 0, 9, "n")]))
  expect decode(study_of(`{n|noma} sana`, "noma sana"), encode(docket)).rulings == docket.rulings

  ending = each("tena", "")
  changed = decode(study_of("\{n|noma} {ending}", "noma {ending}"), encode(docket))
  expect changed.rulings.is_empty() and changed.set_aside.size == 1
}

fn widened_to_sana() -> Decision {
  var docket = Docket.new(study_of(`{n|noma} sana`, "noma sana"))
  docket.rule(0, :adjusted([Mark.over(docket.study.transcripts[0].text, 0, 9, "n")]))
  docket.decision(0)
}

test "a restored ruling overrules one that has no room, whichever was saved first" {
  widened = widened_to_sana()
  crowded = study_of(`{n|noma} {adv|sana}`, `noma {adv|sana}`)
  var docket = Docket.new(copy crowded)
  docket.rule(0, :second)

  var decisions: List<Decision> = [widened, docket.decision(0)]
  if each(true, false) { decisions.reverse() }
  restored = Docket.restore(crowded, decisions)
  expect restored.rulings == docket.rulings and restored.changed_by_restore
  expect restored.set_aside == [Decision { ..widened, is_overruled: true }]
}

test "a ruling whose words have changed isn't overruled, even if it has no fingerprint" {
  var widened = widened_to_sana()
  if each(true, false) { widened.fingerprint = none }
  ending = each("tena", "", "sanaa")
  var docket = Docket.restore(study_of("\{n|noma} {ending}", "noma {ending}"), [widened])
  docket.rule(0, :second)
  docket.rule(0, none)
  expect decode(study_of(`{n|noma} sana`, "noma sana"), encode(docket)).rulings.get(0)
    == widened.ruling
}

test "a ruling with two adjusted marks depends on the text as far as the second reaches" {
  var docket = Docket.new(study_of(`{n|noma sana}, eh tu leo`, "noma sana, eh tu leo"))
  text = docket.study.transcripts[0].text
  docket.rule(0, :adjusted([Mark.over(text, 0, 4, "n"), Mark.over(text, 5, 13, "n")]))
  [decision] = docket.decisions() else panic("there's one ruling")
  expect decision.fingerprint == codec.hex(sha256.sha256("noma sana, eh"))

  (ending, applies) = each((", eh tu jana", true), (", ah tu leo", false), (",", false))
  corrected = decode(study_of("\{n|noma sana}{ending}", "noma sana{ending}"), encode(docket))
  expect corrected.rulings.has(0) == applies
}

test "an older ruling takes its end from the first run in which it applies" {
  older = Decision { ..widened_to_sana(), ends_inside_word: none }
  accented = Docket.restore(study_of("\{n|noma} sana\u{301}", "noma sana\u{301}"), [older])
  expect accented.set_aside == [older] and not accented.changed_by_restore

  longer = decode(study_of(`{n|noma} sanaa`, "noma sanaa"), encode(accented))
  expect longer.rulings.has(0) and longer.changed_by_restore
  expect decode(study_of(`{n|noma} sana`, "noma sana"), encode(longer)).rulings.is_empty()
}
