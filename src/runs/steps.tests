// Saving a step, which rules on like cases together.
import server/scenarios { read_file, write_file }
import ../keys { down, escape, page_down }
import ../main {
  kill, msee_line, on_machine, press, quit, result_file, screen, session, set_free_bytes, start,
  write_copies,
}

fn write_like_cases(greeting: Str) {
  a = "KEVO: {greeting} \{address|msee}, sina \{money|doo}.\nOTI: \{address|Msee} amefika.\n"
  b = "SHIKO: Huyo \{address|msee} ni \{address|mzee}.\nNJERI: Poa \{address|msee}.\n"
  write_file("amina/a.txt", a)
  write_file("amina/b.txt", b)
  write_file("brian/a.txt", a.replace("address", "noun").replace("money", "noun"))
  write_file("brian/b.txt", b.replace("Poa \{address", "Poa \{Noun").replace("address", "noun"))
}

test "a step's results are those of its rulings made one at a time" with scenarios {
  on_machine(() => {
    write_like_cases("Sasa")
    session("2 more like it", "s1a1", "Ruled 3 cases: amina's version.")

    session("0 of 6 ruled", "1{down}11", "3 of 6 ruled", "amina brian singly")
    for name in ["rulings.json", "agreed/a.txt", "agreed/b.txt", "figures.txt", "marks.csv"] {
      expect read_file("singly/{name}") == result_file(name)
    }
  })
}

test "a step's rulings are set aside one by one, and a new case doesn't take them" with scenarios {
  on_machine(() => {
    write_like_cases("Sasa")
    session("0 of 6 ruled", "sa1", "3 of 6 ruled")
    write_like_cases("Niaje")
    write_file("amina/c.txt", `OTI: {address|msee}`)
    write_file("brian/c.txt", `OTI: {noun|msee}`)

    process = start("1 of 7 ruled")
    expect screen(process).contains("Set aside 2 rulings")
    press(process, "s", "0 of 4 ticked")
    expect screen(process).contains("[ ] 1 b.txt:1") and screen(process).count("[ ] ·") == 3
    press(process, "a", "3 of 4 ticked")
    press(process, escape, "Queue")
    expect screen(process).contains("1 of 7 ruled")
    press(process, "s", "0 of 4 ticked")
  })
}

test "a step, or its undo, that's been shown survives a kill" with scenarios {
  on_machine(() => {
    write_like_cases("Sasa")
    process = start("0 of 6 ruled")
    press(process, "sa2", "3 of 6 ruled")
    (keys, ruled) = each(("", "3 of 6 ruled"), ("u", "0 of 6 ruled"))
    press(process, keys, ruled)
    kill(process)
    quit(start(ruled))
  })
}

test "a step is saved whole or not at all, however little room the disk has" with scenarios {
  on_machine(() => {
    write_like_cases("Sasa")
    process = start("0 of 6 ruled")

    // The second is enough for one ruling, and not for three.
    (room, is_saved) = each((0, false), (900, false), (9000, true))
    set_free_bytes(room)
    press(process, "sa1", "3 of 6 ruled")
    expect screen(process).contains("Not saved") != is_saved
    kill(process)
    _ = start(if is_saved { "3 of 6 ruled" } else { "0 of 6 ruled" })
  })
}

test "a step on a list that A ticked survives a kill, and spares the cases that weren't shown"
    with scenarios {
  on_machine(() => {
    write_copies(msee_line.repeat(30))
    process = start(" 0 of 30 ruled")
    (pages, ruled) = each((0, "13 of 30 ruled"), (1, "26 of 30 ruled"), (2, "30 of 30 ruled"))
    press(process, "s{page_down.repeat(pages)}A", "30 of 30 ticked")
    press(process, "2", ruled)
    kill(process)
    quit(start(ruled))
  })
}
