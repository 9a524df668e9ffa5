// What the program writes as it ends.
import server/scenarios { read_file }
import ../keys { enter, up }
import ../main {
  on_machine, press, quit, result_file, screen, session, start, with_study, write_copies,
}

test "the researchers' files stay as they were, even beside the results" with scenarios {
  with_study(() => {
    paths = ["amina/matatu.txt", "amina/soko.txt", "brian/matatu.txt", "brian/soko.txt"]
    before = paths.map(path => read_file(path))
    session("0 of 3 ruled", "2bex{enter}", "3 of 3 ruled", "amina brian .")
    expect read_file("agreed/soko.txt") == "Sasa msee\n"
    expect paths.map(path => read_file(path)) == before
  })
}

test "the agreed transcripts are written at the end, even after a signal" with scenarios {
  with_study(() => {
    process = start("0 of 3 ruled")
    press(process, "b2", "2 of 3 ruled")
    if each(true, false) { process.type_text("q") } else { process.signal(:term) }
    expect process.wait_for_exit(10s) is not none
    expect process.stdout().contains("1 case is still open, and marked UNDECIDED.")
    expect read_file("out/agreed/matatu.txt")
      == "\{greeting|Niaje} \{address OR noun|msee}, ni \{adjective|noma} sana\n"
    expect read_file("out/agreed/soko.txt") == "Sasa \{UNDECIDED|msee}\n"
    expect result_file("marks.csv").contains("soko.txt,1,5,9,msee,noun,brian,undecided,3")
  })
}

test "marks.csv tells a study's own UNDECIDED or OR from the program's" with scenarios {
  on_machine(() => {
    write_copies(`Ni {UNDECIDED|doo} na {a OR b|poa} na {adj|noma}.`)
    process = start("0 of 3 ruled")
    press(process, "11", "2 of 3 ruled")
    quit(process)
    expect process.stdout().contains("1 case is still open")
    expect result_file("agreed/t.txt")
      == "Ni \{UNDECIDED|doo} na \{a OR b|poa} na \{UNDECIDED|noma}.\n"
    for row in ["doo,UNDECIDED,amina,kept", "poa,a OR b,amina,kept", "noma,adj,amina,undecided"] {
      expect result_file("marks.csv").contains(row)
    }
  })
}

test "the figures that are written don't depend on the rulings" with scenarios {
  with_study(() => {
    quit(start("0 of 3 ruled"))
    before = result_file("figures.txt")
    expect before.contains("6 of 8 marks have a match with the same edges")

    session("0 of 3 ruled", "1b2", "3 of 3 ruled")
    expect read_file("out/figures.txt") == before
  })
}

// What was saved for the key 2, while a moved boundary was listed under edges and kind.
const ruling_on_a_boundary = """
  \{"researchers": \{"first": "amina", "second": "brian"},
   "rulings": [\{"transcript": "t.txt", "line": 1, "phrase": "msee wa mtaa",
     "first": [\{"start": 5, "end": 12, "label": "address", "phrase": "msee wa"},
               \{"start": 13, "end": 17, "label": "place", "phrase": "mtaa"}],
     "second": [\{"start": 5, "end": 9, "label": "address", "phrase": "msee"},
                \{"start": 10, "end": 17, "label": "place", "phrase": "wa mtaa"}],
     "ruling": "second",
     "fingerprint": "43bf7bdb1de9ad9f967bddc4a95d6b18dedc3a239a5b9bc4f7f09e48bbfa0eb7"}],
   "set_aside": []}
  """

test "a moved boundary is about edges on the screen and in the results, and keeps its ruling"
    with scenarios {
  by_amina = "OTI: \{address|msee wa} \{place|mtaa}\n".repeat(3)
  by_brian = """
    OTI: \{address|msee} \{place|wa mtaa}
    OTI: \{place|msee} \{address|wa mtaa}
    OTI: \{address|msee wa mtaa}
    """
  files: [(Str, [u8]); 3] = [
    ("amina/t.txt", by_amina),
    ("brian/t.txt", by_brian),
    ("out/rulings.json", ruling_on_a_boundary),
  ]
  on_machine(files, () => {
    process = start("1 of 3 ruled")
    shown = screen(process)
    expect shown.contains("edges 1") and shown.contains("edges+kind 2")
    expect not shown.contains("Set aside")
    press(process, up, "Same kind, different edges: 2 marks against 2")
    quit(process)

    expect result_file("marks.csv").count(",1,edges,brian") == 4
    figures = result_file("figures.txt").words().list().join(" ")
    expect figures.contains("Same kind, different edges 1 ")
    expect figures.contains("Different edges and kind 2 ")
  })
}
