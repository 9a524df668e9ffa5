// What the researchers are called, and which saved rulings go with those names.
import server/scenarios { write_file }
import ../main {
  command, msee_line, on_machine, press, quit, refusal, result_file, results, session, start, visit,
  with_folders,
}
import ../samples { brians_copy }

const in_order = "amina/2026/work brian/2026/work out"
const swapped = "brian/2026/work amina/2026/work out"

test "folders with one name go by the names above them, and the other order is refused"
    with scenarios {
  with_folders("amina/2026/work", "brian/2026/work", () => {
    session("1 amina  2 brian", "11", "2 of 2 ruled", in_order)
    expect result_file("figures.txt").starts_with("Agreement between amina and brian,")
    expect result_file("marks.csv").contains("msee,noun,brian,rejected,1,kind,amina")

    before = results()
    expect refusal(swapped) == "rulings.json was made with amina as FIRST and brian as SECOND"
    expect results() == before
  })
}

// What was saved for the keys 1 and 1, while all folders with one name were "first" and "second".
const unnamed_rulings = """
  \{"researchers": \{"first": "first", "second": "second"},
   "rulings": [
     \{"transcript": "t.txt", "line": 1, "phrase": "msee",
      "first": [\{"start": 11, "end": 15, "label": "address", "phrase": "msee"}],
      "second": [\{"start": 11, "end": 15, "label": "noun", "phrase": "msee"}],
      "ruling": "first",
      "fingerprint": "b5874954c127ecc8cb555c9a813fcd78b757d0a4d14c5c22d471d925b3a20f93"},
     \{"transcript": "t.txt", "line": 1, "phrase": "doo",
      "first": [\{"start": 22, "end": 25, "label": "money", "phrase": "doo"}],
      "second": [\{"start": 22, "end": 25, "label": "noun", "phrase": "doo"}],
      "ruling": "first",
      "fingerprint": "57327fa1b9ee6ba60657dbc3203f31b8377f09bb95910e024836b86452cf9377"}],
   "set_aside": []}
  """

test "folders with one name stay first and second if rulings were saved under those"
    with scenarios {
  with_folders("amina/2026/work", "brian/2026/work", () => {
    write_file("out/rulings.json", unnamed_rulings)
    process = start("1 first  2 second", in_order)
    press(process, "", "2 of 2 ruled")
    press(process, "x2", "Ruled: second's version")
    quit(process)

    session("1 first  2 second", "", "2 of 2 ruled", in_order)
    expect result_file("agreed/t.txt") == "KEVO: Sasa \{noun|msee}, sina \{money|doo}.\n"

    write_file("amina/2026/work/soko.txt", "Sasa")
    expect refusal(in_order) == "second has no copy of soko.txt"
  })
}

test "first and second lose no ruling if they're given in the other order" with scenarios {
  with_folders("amina/2026/work", "brian/2026/work", () => {
    write_file("out/rulings.json", unnamed_rulings)
    quit(start("Set aside 2 rulings", swapped))
    quit(start("2 of 2 ruled", in_order))
  })
}

test "first/work and second/work have every case open in the other order, and lose no ruling"
    with scenarios {
  on_machine(() => {
    write_file("first/work/t.txt", msee_line.repeat(3))
    write_file("second/work/t.txt", brians_copy(msee_line).repeat(3))
    session("0 of 3 ruled", "12", "2 of 3 ruled", "first/work second/work out")
    expect visit("0 of 3", set_aside: 2, arguments: "second/work first/work out").count("UNDECIDED")
      == 3
    _ = visit("2 of 3", set_aside: 0, arguments: "first/work second/work out")
  })
}

test "folders with two names don't take rulings that were saved under first and second"
    with scenarios {
  with_folders("amina", "brian", () => {
    write_file("out/rulings.json", unnamed_rulings)
    expect refusal(command) == "rulings.json was made with first as FIRST and second as SECOND"
  })
}

test "folders with one name don't take damaged rulings for none" with scenarios {
  with_folders("amina/2026/work", "brian/2026/work", () => {
    write_file("out/rulings.json", unnamed_rulings.trim_suffix("}"))
    expect refusal(in_order).starts_with("rulings.json is damaged")
  })
}
