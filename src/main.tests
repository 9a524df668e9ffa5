// Runs the real main on a simulated machine. The tests in runs/ use these helpers too.
import unix
import extra/tui
import server/scenarios {
  HostProcess, becomes_true, main_host, read_file, run_command, start_command, write_file,
}
import ./keys { down, enter, escape, left, page_down, right, up }
import ./samples { brians_copy }

pub const command = "amina brian out"

// Runs the scene on a machine that has the program, and these files.
pub fn on_machine(files: [(Str, [u8])] = [], scene: fn()) {
  scenarios.run(main, autostart: false, files: files, scene)
}

// The study has three cases, in two transcripts.
pub fn with_study(scene: fn()) {
  files: [(Str, [u8]); 4] = [
    ("amina/matatu.txt", `{greeting|Niaje} {address|msee}, ni {adjective|noma sana}`),
    ("brian/matatu.txt", `{greeting|Niaje} {noun|msee}, ni {adjective|noma} sana`),
    ("amina/soko.txt", `Sasa {address|msee}`),
    ("brian/soko.txt", `Sasa {noun|msee}`),
  ]
  on_machine(files, scene)
}

// The study has two cases, in the transcript t.txt.
pub fn with_folders(aminas: Str, brians: Str, scene: fn()) {
  on_machine(() => {
    write_file("{aminas}/t.txt", `KEVO: Sasa {address|msee}, sina {money|doo}.`)
    write_file("{brians}/t.txt", `KEVO: Sasa {noun|msee}, sina {noun|doo}.`)
    scene()
  })
}

// Runs the scene after a session in which the keys have settled every case. Each mark is one.
pub fn after_ruling(by_amina: Str, keys: Str, scene: fn()) {
  cases = by_amina.count("|")
  on_machine(() => {
    write_copies(by_amina)
    session("0 of {cases} ruled", keys, "{cases} of {cases} ruled")
    scene()
  })
}

pub fn write_copies(by_amina: Str) {
  write_file("amina/t.txt", by_amina)
  write_file("brian/t.txt", brians_copy(by_amina))
}

pub fn set_free_bytes(count: Size) { main_host().edit_disk(disk => disk.free_bytes = count) }

// Returns the message with which the program refuses to start.
pub fn refusal(arguments: Str) -> Text {
  ran = run_command(arguments)
  expect ran.exit_code == 1
  ran.stderr.trim().trim_prefix("adjudicate: ")
}

pub fn screen(process: HostProcess) -> Text {
  var pane = tui.Pane.new(80, 24, 0)
  _ = pane.push(process.terminal_output().bytes)
  pane.frame(0).text()
}

// Types the keys, and waits for the screen to show the text.
pub fn press(process: HostProcess, keys: Str, expected: Str) {
  process.type_text(keys)
  expect becomes_true(5s, () => screen(process).contains(expected))
}

pub fn start(expected: Str, arguments: Str = command) -> HostProcess {
  process = start_command(arguments, has_terminal: true)
  press(process, "", expected)
  process
}

pub fn quit(process: HostProcess, exit_code: Int = 0) {
  process.type_text("q")
  expect process.wait_for_exit(5s) == exit_code
}

pub fn kill(process: HostProcess, signal: unix.SignalKind = :kill) {
  process.signal(signal)
  expect process.wait_for_exit(10s) is not none
}

// Starts the program, types the keys and quits.
pub fn session(first_screen: Str, keys: Str, last_screen: Str, arguments: Str = command) {
  process = start(first_screen, arguments)
  press(process, keys, last_screen)
  quit(process)
}

// Starts the program, checks the counts on its first screen, and quits. Returns the agreed
// transcript.
pub fn visit(ruled: Str, set_aside: Int) -> Text {
  process = start(" ruled")
  shown = screen(process)
  expect shown.contains("{ruled} ruled")
  expect shown.contains("Set aside") == (set_aside > 0)
  if set_aside > 0 { expect shown.contains("Set aside {set_aside} ruling") }
  quit(process)
  result_file("agreed/t.txt")
}

pub fn result_file(name: Str) -> Text { read_file("out/{name}") else panic("there's no {name}") }

// Each file that the program writes for a study of t.txt, or none if it isn't in this folder.
pub fn files_in(folder: Str) -> List<Text?> {
  names = ["rulings.json", "agreed/t.txt", "figures.txt", "marks.csv"]
  names.map(name => read_file("{folder}/{name}"))
}

pub fn results() -> List<Text> {
  files_in("out").map(file => file else panic("a result is missing"))
}

test "the cases of every transcript are shown until q is pressed" with scenarios {
  with_study(() => {
    write_file("amina/notes.doc", "This isn't a transcript.")
    write_file("brian/._soko.txt", "Nor is this.")
    quit(start("all 3"))
  })
}

test "it says so if there's no terminal" with scenarios {
  with_study(() => expect refusal(command).starts_with("can't use the terminal"))
}

// The rest are about transcripts that are corrected between runs.
const two_lines = "KEVO: Sasa \{address|msee}.\nOTI: Huyo \{address|msee} amefika.\n"
const missed_line = "OTI: Karibu tu.\n"

// Returns `two_lines` with these labels.
fn labeled(kevo: Str, oti: Str) -> Text {
  "KEVO: Sasa \{{kevo}|msee}.\nOTI: Huyo \{{oti}|msee} amefika.\n"
}

test "a line that's put in sets aside the rulings after it, which become suggestions"
    with scenarios {
  after_ruling(two_lines, "12", () => {
    write_copies(missed_line + two_lines)
    expect visit("0 of 2", set_aside: 2) == missed_line + labeled("UNDECIDED", "UNDECIDED")

    shown = screen(start("0 of 2 ruled"))
    expect shown.contains("1× address (msee)  t.txt:1, set aside")
    expect shown.contains("1× noun (msee)  t.txt:2, set aside")
  })
}

test "a ruling that's made again after a correction isn't counted with those set aside"
    with scenarios {
  on_machine(() => {
    lines = "OTI: Sasa \{address|msee}.\n".repeat(3)
    write_copies("A\n{lines}")
    session("0 of 3 ruled", "11", "2 of 3 ruled")
    write_copies("B\n{lines}")

    rows: List<Text> = ["1× address (msee)  t.txt:2", "2× address (msee)  t.txt:3, set aside"]
    process = start("0 of 3 ruled")
    press(process, "1", "Case 2: t.txt")
    expect earlier_rulings(process) == rows
    press(process, "2", "Case 3: t.txt")
    expect earlier_rulings(process) == ["1× noun (msee)  t.txt:3"] + rows
  })
}

fn earlier_rulings(process: HostProcess) -> List<Text> {
  shown = screen(process)
  cells = shown.split_text("│").filter(cell => cell.contains("×"))
  cells.map(cell => "{cell.trim()}")
}

test "each wording of a transcript gets its own rulings back" with scenarios {
  after_ruling(two_lines, "12", () => {
    write_copies(missed_line + two_lines)
    session("0 of 2 ruled", "bb", "2 of 2 ruled")

    write_copies(two_lines)
    expect visit("2 of 2", set_aside: 2) == labeled("address", "noun")
    write_copies(missed_line + two_lines)
    expect visit("2 of 2", set_aside: 2)
      == missed_line + labeled("address OR noun", "address OR noun")
  })
}

test "a line that's taken out sets aside the rulings after it" with scenarios {
  after_ruling(missed_line + two_lines, "12", () => {
    write_copies(two_lines)
    expect visit("0 of 2", set_aside: 2) == labeled("UNDECIDED", "UNDECIDED")
  })
}

test "a ruling doesn't move to the same word in its own line" with scenarios {
  after_ruling(`KEVO: {address|msee} {address|msee}`, "12", () => {
    write_copies(`KEVO: Sasa {address|msee} {address|msee}`)
    expect visit("0 of 2", set_aside: 2) == "KEVO: Sasa \{UNDECIDED|msee} \{UNDECIDED|msee}\n"
  })
}

test "a correction that moves nothing still sets aside the rulings after it" with scenarios {
  after_ruling(two_lines, "12", () => {
    write_copies(two_lines.replace("Huyo", "Yule"))
    expect visit("1 of 2", set_aside: 1) == labeled("address", "UNDECIDED").replace("Huyo", "Yule")
  })
}

test "later text, other marks, other transcripts and line endings set nothing aside"
    with scenarios {
  after_ruling(two_lines, "12", () => {
    longer = two_lines.replace("amefika", "amefika sasa") + "KEVO: Poa.\n"
    write_copies(longer)
    by_amina = longer.replace("Sasa", `{greeting|Sasa}`).replace("\n", "\r\n")
    write_file("amina/t.txt", each("", "\u{feff}") + by_amina)
    write_file("amina/a.txt", "Niaje")
    write_file("brian/a.txt", "Niaje")
    expect visit("2 of 3", set_aside: 0)
      == "KEVO: \{UNDECIDED|Sasa} \{address|msee}.\nOTI: Huyo \{noun|msee} amefika sasa.\n"
        + "KEVO: Poa.\n"
  })
}

test "an adjusted ruling depends on the text as far as its marks reach" with scenarios {
  after_ruling(two_lines, "1e{right}{enter}", () => {
    write_copies(two_lines.replace("amefika", "ametoka"))
    expect visit("1 of 2", set_aside: 1)
      == labeled("address", "UNDECIDED").replace("amefika", "ametoka")

    write_copies(two_lines.replace("amefika.", "amefika!"))
    expect visit("2 of 2", set_aside: 0)
      == "KEVO: Sasa \{address|msee}.\nOTI: Huyo \{address|msee amefika}!\n"
  })
}

test "a case that's opened again stays open, though an earlier ruling on it was set aside"
    with scenarios {
  after_ruling(two_lines, "1e{right}{enter}", () => {
    write_copies(two_lines.replace("amefika", "ametoka"))
    session("1 of 2 ruled", "2", "2 of 2 ruled")

    write_copies(two_lines)
    expect visit("2 of 2", set_aside: 1) == labeled("address", "noun")
    session("2 of 2 ruled", "{down}x", "Case 2 is open again.")

    expect visit("1 of 2", set_aside: 1) == labeled("address", "UNDECIDED")
    expect screen(start("1 of 2 ruled")).contains("1× address (msee amefika)")
  })
}

const two_neighbors = `KEVO: {address|msee} wa {address|mtaa}.`

// Runs the scene when both cases have been widened to take in "wa", and the first one has it.
fn with_waiting_ruling(scene: fn()) {
  on_machine(() => {
    write_copies(two_neighbors)
    session("0 of 2 ruled", "{down}e{up}{left}{enter}", "1 of 2 ruled")
    write_copies(two_neighbors.replace("mtaa", "mtaani"))
    session("0 of 2 ruled", "e{right}{enter}", "1 of 2 ruled")
    write_copies(two_neighbors)
    expect visit("1 of 2", set_aside: 1) == "KEVO: \{address|msee wa} \{UNDECIDED|mtaa}.\n"
    scene()
  })
}

test "a case that's opened again stays open, though a ruling was waiting for room on it"
    with scenarios {
  with_waiting_ruling(() => {
    session("1 of 2 ruled", "2{each("x", "u")}{up}1", "Case 1: amina's version.")
    expect visit("1 of 2", set_aside: 1) == "KEVO: \{address|msee} wa \{UNDECIDED|mtaa}.\n"
    expect screen(start("Case 2: t.txt")).contains("1× address (wa mtaa)  t.txt:1, set")
  })
}

test "a waiting ruling applies at the first start with room, if its case has had no other"
    with scenarios {
  with_waiting_ruling(() => {
    session("1 of 2 ruled", "{up}1", "Case 1: amina's version.")
    expect visit("2 of 2", set_aside: 0) == "KEVO: \{address|msee} \{address|wa mtaa}.\n"
  })
}

test "a ruling that's overruled as the program starts stays so, though no key changes anything"
    with scenarios {
  after_ruling(two_lines, "1e{right}{enter}", () => {
    corrected = two_lines.replace("amefika", "ametoka")
    write_copies(corrected)
    session("1 of 2 ruled", "2", "2 of 2 ruled")

    // Its words are back, with room for it or without.
    write_copies(two_lines.replace("amefika", each("amefika", `{verb|amefika}`)))
    _ = visit("2 of 2", set_aside: 1)

    write_copies(corrected)
    session("2 of 2 ruled", "{down}x", "Case 2 is open again.")
    write_copies(two_lines)
    expect visit("1 of 2", set_aside: 1) == labeled("address", "UNDECIDED")
  })
}

// What the version without fingerprints saved for `two_lines`, after the keys 1 and 2.
const old_rulings = """
  [\{"transcript": "t.txt", "line": 1, "phrase": "msee",
    "first": [\{"start": 11, "end": 15, "label": "address", "phrase": "msee"}],
    "second": [\{"start": 11, "end": 15, "label": "noun", "phrase": "msee"}],
    "ruling": "first"},
   \{"transcript": "t.txt", "line": 2, "phrase": "msee",
    "first": [\{"start": 27, "end": 31, "label": "address", "phrase": "msee"}],
    "second": [\{"start": 27, "end": 31, "label": "noun", "phrase": "msee"}],
    "ruling": "second"}]
  """

fn write_old_rulings(were_in_force: Bool) {
  (rulings, set_aside) = if were_in_force { (old_rulings, "[]") } else { ("[]", old_rulings) }
  write_file(
    "out/rulings.json",
    `{"researchers": {"first": "amina", "second": "brian"}, `
      + "\"rulings\": {rulings}, \"set_aside\": {set_aside}}",
  )
}

test "old rulings follow the new rule after one run, however it ends" with scenarios {
  after_ruling(two_lines, "12", () => {
    write_old_rulings(were_in_force: each(true, false))
    process = start("2 of 2 ruled")
    if each(true, false) { quit(process) } else { kill(process) }

    write_copies(missed_line + two_lines)
    expect visit("0 of 2", set_aside: 2) == missed_line + labeled("UNDECIDED", "UNDECIDED")
    write_copies(two_lines)
    expect visit("2 of 2", set_aside: 0) == labeled("address", "noun")
  })
}

test "an old ruling that's set aside is matched by its marks until it has applied" with scenarios {
  after_ruling(two_lines, "12", () => {
    write_old_rulings(were_in_force: true)
    write_copies(two_lines.replace("Huyo", "Na huyo"))
    _ = visit("1 of 2", set_aside: 1)

    write_copies(two_lines.replace("Huyo", "Yule"))
    expect visit("2 of 2", set_aside: 0) == labeled("address", "noun").replace("Huyo", "Yule")
    write_copies(two_lines)
    expect visit("1 of 2", set_aside: 1) == labeled("address", "UNDECIDED")
  })
}

test "starting saves nothing unless an old ruling applies" with scenarios {
  after_ruling(two_lines, "12", () => {
    is_old = each(true, false)
    if is_old { write_old_rulings(were_in_force: true) }
    set_free_bytes(0)
    process = start("2 of 2 ruled")
    expect becomes_true(1s, () => screen(process).contains("Not saved")) == is_old
  })
}

// The rest are about ruling on like cases together.
fn write_like_cases(greeting: Str) {
  a = "KEVO: {greeting} \{address|msee}, sina \{money|doo}.\nOTI: \{address|Msee} amefika.\n"
  b = "SHIKO: Huyo \{address|msee} ni \{address|mzee}.\nNJERI: Poa \{address|msee}.\n"
  write_file("amina/a.txt", a)
  write_file("amina/b.txt", b)
  write_file("brian/a.txt", a.replace("address", "noun").replace("money", "noun"))
  write_file("brian/b.txt", b.replace("Poa \{address", "Poa \{Noun").replace("address", "noun"))
}

test "a step's results are those of its rulings made one at a time" with scenarios {
  on_machine(() => {
    write_like_cases("Sasa")
    session("2 more like it", "s1a1", "Ruled 3 cases: amina's version.")

    session("0 of 6 ruled", "1{down}11", "3 of 6 ruled", "amina brian singly")
    for name in ["rulings.json", "agreed/a.txt", "agreed/b.txt", "figures.txt", "marks.csv"] {
      expect read_file("singly/{name}") == result_file(name)
    }
  })
}

test "a step's rulings are set aside one by one, and a new case doesn't take them" with scenarios {
  on_machine(() => {
    write_like_cases("Sasa")
    session("0 of 6 ruled", "sa1", "3 of 6 ruled")
    write_like_cases("Niaje")
    write_file("amina/c.txt", `OTI: {address|msee}`)
    write_file("brian/c.txt", `OTI: {noun|msee}`)

    process = start("1 of 7 ruled")
    expect screen(process).contains("Set aside 2 rulings")
    press(process, "s", "0 of 4 ticked")
    expect screen(process).contains("[ ] 1 b.txt:1") and screen(process).count("[ ] ·") == 3
    press(process, "a", "3 of 4 ticked")
    press(process, escape, "Queue")
    expect screen(process).contains("1 of 7 ruled")
    press(process, "s", "0 of 4 ticked")
  })
}

test "a step, or its undo, that's been shown survives a kill" with scenarios {
  on_machine(() => {
    write_like_cases("Sasa")
    process = start("0 of 6 ruled")
    press(process, "sa2", "3 of 6 ruled")
    (keys, ruled) = each(("", "3 of 6 ruled"), ("u", "0 of 6 ruled"))
    press(process, keys, ruled)
    kill(process)
    quit(start(ruled))
  })
}

test "a step is saved whole or not at all, however little room the disk has" with scenarios {
  on_machine(() => {
    write_like_cases("Sasa")
    process = start("0 of 6 ruled")

    // The second is enough for one ruling, and not for three.
    (room, is_saved) = each((0, false), (900, false), (9000, true))
    set_free_bytes(room)
    press(process, "sa1", "3 of 6 ruled")
    expect screen(process).contains("Not saved") != is_saved
    kill(process)
    _ = start(if is_saved { "3 of 6 ruled" } else { "0 of 6 ruled" })
  })
}

test "a step overrules a ruling that's waiting for room, even if it's undone" with scenarios {
  with_waiting_ruling(() => {
    session("1 of 2 ruled", "s 2u{up}1", "Case 1: amina's version.")
    expect visit("1 of 2", set_aside: 1) == "KEVO: \{address|msee} wa \{UNDECIDED|mtaa}.\n"
  })
}

test "a step on a list that A ticked survives a kill, and spares the cases that weren't shown"
    with scenarios {
  on_machine(() => {
    write_copies("OTI: Sasa \{address|msee}.\n".repeat(30))
    process = start(" 0 of 30 ruled")
    (pages, ruled) = each((0, "13 of 30 ruled"), (1, "26 of 30 ruled"), (2, "30 of 30 ruled"))
    press(process, "s{page_down.repeat(pages)}A", "30 of 30 ticked")
    press(process, "2", ruled)
    kill(process)
    quit(start(ruled))
  })
}

// The rest are about a correction just after the end of an adjusted mark.
fn noma(rest: Str) -> Text { "Ni \{adj|noma}{rest}" }

// What was saved for e, Right and Enter, while a ruling didn't say if it ended inside a word.
const widened_to_sana = """
  \{"researchers": \{"first": "amina", "second": "brian"},
   "rulings": [\{"transcript": "t.txt", "line": 1, "phrase": "noma",
     "first": [\{"start": 3, "end": 7, "label": "adj", "phrase": "noma"}],
     "second": [\{"start": 3, "end": 7, "label": "noun", "phrase": "noma"}],
     "ruling": \{"adjusted": [\{"start": 3, "end": 12, "label": "adj", "phrase": "noma sana"}]},
     "fingerprint": "42d94782305cc6bee56cf7353484bb13e86179362976ec1709c77cd067bccc91"}],
   "set_aside": []}
  """

test "a ruling is set aside while the word that it took in is longer" with scenarios {
  after_ruling(noma(" sana."), "e{right}{enter}", () => {
    if each(false, true) {
      write_file("out/rulings.json", widened_to_sana)
      upgraded = start("1 of 1 ruled")
      kill(upgraded)
    }

    for rest in [" sanaa.", " sana'a.", " sana\u{301}."] {
      write_copies(noma(rest))
      expect visit("0 of 1", set_aside: 1) == "Ni \{UNDECIDED|noma}{rest}\n"
      quit(start("1× adj (noma sana)  t.txt:1, set aside"))
    }

    for ending in [".", "!", " tu."] {
      write_copies(noma(" sana{ending}"))
      expect visit("1 of 1", set_aside: 0) == "Ni \{adj|noma sana}{ending}\n"
    }
  })
}

test "a ruling that ended inside a word applies only while it still does" with scenarios {
  after_ruling(noma(" sana."), "e..{enter}", () => {
    expect visit("1 of 1", set_aside: 0) == "Ni \{adj|noma sa}na.\n"
    write_copies(noma(" sanaa."))
    expect visit("1 of 1", set_aside: 0) == "Ni \{adj|noma sa}naa.\n"
    for rest in [" sa na.", " sa\u{301}na."] {
      write_copies(noma(rest))
      expect visit("0 of 1", set_aside: 1) == "Ni \{UNDECIDED|noma}{rest}\n"
    }
  })
}

test "an end that's the researchers' own may come to be inside a word" with scenarios {
  after_ruling(noma("."), "e{up}{left}{enter}", () => {
    write_copies(noma("a."))
    expect visit("1 of 1", set_aside: 0) == "\{adj|Ni noma}a.\n"
  })
}
