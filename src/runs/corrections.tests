// Transcripts that are corrected between runs.
import server/scenarios { HostProcess, write_file }
import ../keys { enter, left, right, up }
import ../main {
  after_ruling, kill, msee_line, on_machine, press, quit, screen, session, start, visit,
  write_copies,
}

pub const two_lines = "KEVO: Sasa \{address|msee}.\nOTI: Huyo \{address|msee} amefika.\n"
pub const missed_line = "OTI: Karibu tu.\n"

// Returns `two_lines` with these labels.
pub fn labeled(kevo: Str, oti: Str) -> Text {
  "KEVO: Sasa \{{kevo}|msee}.\nOTI: Huyo \{{oti}|msee} amefika.\n"
}

test "a line that's put in sets aside the rulings after it, which become suggestions"
    with scenarios {
  after_ruling(two_lines, "12", () => {
    write_copies(missed_line + two_lines)
    expect visit("0 of 2", set_aside: 2) == missed_line + labeled("UNDECIDED", "UNDECIDED")

    shown = screen(start("0 of 2 ruled"))
    expect shown.contains("1× address (msee)  t.txt:1, set aside")
    expect shown.contains("1× noun (msee)  t.txt:2, set aside")
  })
}

test "a ruling that's made again after a correction isn't counted with those set aside"
    with scenarios {
  on_machine(() => {
    lines = msee_line.repeat(3)
    write_copies("A\n{lines}")
    session("0 of 3 ruled", "11", "2 of 3 ruled")
    write_copies("B\n{lines}")

    rows: List<Text> = ["1× address (msee)  t.txt:2", "2× address (msee)  t.txt:3, set aside"]
    process = start("0 of 3 ruled")
    press(process, "1", "Case 2: t.txt")
    expect earlier_rulings(process) == rows
    press(process, "2", "Case 3: t.txt")
    expect earlier_rulings(process) == ["1× noun (msee)  t.txt:3"] + rows
  })
}

fn earlier_rulings(process: HostProcess) -> List<Text> {
  shown = screen(process)
  cells = shown.split_text("│").filter(cell => cell.contains("×"))
  cells.map(cell => "{cell.trim()}")
}

test "each wording of a transcript gets its own rulings back" with scenarios {
  after_ruling(two_lines, "12", () => {
    write_copies(missed_line + two_lines)
    session("0 of 2 ruled", "bb", "2 of 2 ruled")

    write_copies(two_lines)
    expect visit("2 of 2", set_aside: 2) == labeled("address", "noun")
    write_copies(missed_line + two_lines)
    expect visit("2 of 2", set_aside: 2)
      == missed_line + labeled("address OR noun", "address OR noun")
  })
}

test "a line that's taken out sets aside the rulings after it" with scenarios {
  after_ruling(missed_line + two_lines, "12", () => {
    write_copies(two_lines)
    expect visit("0 of 2", set_aside: 2) == labeled("UNDECIDED", "UNDECIDED")
  })
}

test "a ruling doesn't move to the same word in its own line" with scenarios {
  after_ruling(`KEVO: {address|msee} {address|msee}`, "12", () => {
    write_copies(`KEVO: Sasa {address|msee} {address|msee}`)
    expect visit("0 of 2", set_aside: 2) == "KEVO: Sasa \{UNDECIDED|msee} \{UNDECIDED|msee}\n"
  })
}

test "a correction that moves nothing still sets aside the rulings after it" with scenarios {
  after_ruling(two_lines, "12", () => {
    write_copies(two_lines.replace("Huyo", "Yule"))
    expect visit("1 of 2", set_aside: 1) == labeled("address", "UNDECIDED").replace("Huyo", "Yule")
  })
}

test "later text, other marks, other transcripts and line endings set nothing aside"
    with scenarios {
  after_ruling(two_lines, "12", () => {
    longer = two_lines.replace("amefika", "amefika sasa") + "KEVO: Poa.\n"
    write_copies(longer)
    by_amina = longer.replace("Sasa", `{greeting|Sasa}`).replace("\n", "\r\n")
    write_file("amina/t.txt", each("", "\u{feff}") + by_amina)
    write_file("amina/a.txt", "Niaje")
    write_file("brian/a.txt", "Niaje")
    expect visit("2 of 3", set_aside: 0)
      == "KEVO: \{UNDECIDED|Sasa} \{address|msee}.\nOTI: Huyo \{noun|msee} amefika sasa.\n"
        + "KEVO: Poa.\n"
  })
}

test "an adjusted ruling depends on the text as far as its marks reach" with scenarios {
  after_ruling(two_lines, "1e{right}{enter}", () => {
    write_copies(two_lines.replace("amefika", "ametoka"))
    expect visit("1 of 2", set_aside: 1)
      == labeled("address", "UNDECIDED").replace("amefika", "ametoka")

    write_copies(two_lines.replace("amefika.", "amefika!"))
    expect visit("2 of 2", set_aside: 0)
      == "KEVO: Sasa \{address|msee}.\nOTI: Huyo \{address|msee amefika}!\n"
  })
}

fn noma(rest: Str) -> Text { "Ni \{adj|noma}{rest}" }

// What was saved for e, Right and Enter, while a ruling didn't say if it ended inside a word.
const widened_to_sana = """
  \{"researchers": \{"first": "amina", "second": "brian"},
   "rulings": [\{"transcript": "t.txt", "line": 1, "phrase": "noma",
     "first": [\{"start": 3, "end": 7, "label": "adj", "phrase": "noma"}],
     "second": [\{"start": 3, "end": 7, "label": "noun", "phrase": "noma"}],
     "ruling": \{"adjusted": [\{"start": 3, "end": 12, "label": "adj", "phrase": "noma sana"}]},
     "fingerprint": "42d94782305cc6bee56cf7353484bb13e86179362976ec1709c77cd067bccc91"}],
   "set_aside": []}
  """

test "a ruling is set aside while the word that it took in is longer" with scenarios {
  after_ruling(noma(" sana."), "e{right}{enter}", () => {
    if each(false, true) {
      write_file("out/rulings.json", widened_to_sana)
      upgraded = start("1 of 1 ruled")
      kill(upgraded)
    }

    for rest in [" sanaa.", " sana'a.", " sana\u{301}."] {
      write_copies(noma(rest))
      expect visit("0 of 1", set_aside: 1) == "Ni \{UNDECIDED|noma}{rest}\n"
      quit(start("1× adj (noma sana)  t.txt:1, set aside"))
    }

    for ending in [".", "!", " tu."] {
      write_copies(noma(" sana{ending}"))
      expect visit("1 of 1", set_aside: 0) == "Ni \{adj|noma sana}{ending}\n"
    }
  })
}

test "a ruling that ended inside a word applies only while it still does" with scenarios {
  after_ruling(noma(" sana."), "e..{enter}", () => {
    expect visit("1 of 1", set_aside: 0) == "Ni \{adj|noma sa}na.\n"
    write_copies(noma(" sanaa."))
    expect visit("1 of 1", set_aside: 0) == "Ni \{adj|noma sa}naa.\n"
    for rest in [" sa na.", " sa\u{301}na."] {
      write_copies(noma(rest))
      expect visit("0 of 1", set_aside: 1) == "Ni \{UNDECIDED|noma}{rest}\n"
    }
  })
}

test "an end that's the researchers' own may come to be inside a word" with scenarios {
  after_ruling(noma("."), "e{up}{left}{enter}", () => {
    write_copies(noma("a."))
    expect visit("1 of 1", set_aside: 0) == "\{adj|Ni noma}a.\n"
  })
}
