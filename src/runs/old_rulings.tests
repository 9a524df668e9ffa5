// Rulings that an earlier version saved, which have no fingerprint.
import server/scenarios { becomes_true, write_file }
import ../main { after_ruling, kill, quit, screen, set_free_bytes, start, visit, write_copies }
import ./corrections { labeled, missed_line, two_lines }

// What the version without fingerprints saved for `two_lines`, after the keys 1 and 2.
const old_rulings = """
  [\{"transcript": "t.txt", "line": 1, "phrase": "msee",
    "first": [\{"start": 11, "end": 15, "label": "address", "phrase": "msee"}],
    "second": [\{"start": 11, "end": 15, "label": "noun", "phrase": "msee"}],
    "ruling": "first"},
   \{"transcript": "t.txt", "line": 2, "phrase": "msee",
    "first": [\{"start": 27, "end": 31, "label": "address", "phrase": "msee"}],
    "second": [\{"start": 27, "end": 31, "label": "noun", "phrase": "msee"}],
    "ruling": "second"}]
  """

fn write_old_rulings(were_in_force: Bool) {
  (rulings, set_aside) = if were_in_force { (old_rulings, "[]") } else { ("[]", old_rulings) }
  write_file(
    "out/rulings.json",
    `{"researchers": {"first": "amina", "second": "brian"}, `
      + "\"rulings\": {rulings}, \"set_aside\": {set_aside}}",
  )
}

test "old rulings follow the new rule after one run, however it ends" with scenarios {
  after_ruling(two_lines, "12", () => {
    write_old_rulings(were_in_force: each(true, false))
    process = start("2 of 2 ruled")
    if each(true, false) { quit(process) } else { kill(process) }

    write_copies(missed_line + two_lines)
    expect visit("0 of 2", set_aside: 2) == missed_line + labeled("UNDECIDED", "UNDECIDED")
    write_copies(two_lines)
    expect visit("2 of 2", set_aside: 0) == labeled("address", "noun")
  })
}

test "an old ruling that's set aside is matched by its marks until it has applied" with scenarios {
  after_ruling(two_lines, "12", () => {
    write_old_rulings(were_in_force: true)
    write_copies(two_lines.replace("Huyo", "Na huyo"))
    _ = visit("1 of 2", set_aside: 1)

    write_copies(two_lines.replace("Huyo", "Yule"))
    expect visit("2 of 2", set_aside: 0) == labeled("address", "noun").replace("Huyo", "Yule")
    write_copies(two_lines)
    expect visit("1 of 2", set_aside: 1) == labeled("address", "UNDECIDED")
  })
}

test "starting saves nothing unless an old ruling applies" with scenarios {
  after_ruling(two_lines, "12", () => {
    is_old = each(true, false)
    if is_old { write_old_rulings(were_in_force: true) }
    set_free_bytes(0)
    process = start("2 of 2 ruled")
    expect becomes_true(1s, () => screen(process).contains("Not saved")) == is_old
  })
}
