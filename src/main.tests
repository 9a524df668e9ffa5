// Runs the real main on a simulated machine. The tests in runs/ use these helpers too.
import file_details
import unix
import extra/tui
import server/scenarios {
  HostProcess, becomes_true, main_host, read_file, run_command, start_command, write_file,
}
import ./samples { brians_copy }

pub const command = "amina brian out"

// A line of a transcript, with one case.
pub const msee_line = "OTI: Sasa \{address|msee}.\n"

// Runs the scene on a machine that has the program, and these files.
pub fn on_machine(files: [(Str, [u8])] = [], scene: fn()) {
  scenarios.run(main, autostart: false, files: files, scene)
}

// The study has three cases, in two transcripts.
pub fn with_study(scene: fn()) {
  files: [(Str, [u8]); 4] = [
    ("amina/matatu.txt", `{greeting|Niaje} {address|msee}, ni {adjective|noma sana}`),
    ("brian/matatu.txt", `{greeting|Niaje} {noun|msee}, ni {adjective|noma} sana`),
    ("amina/soko.txt", `Sasa {address|msee}`),
    ("brian/soko.txt", `Sasa {noun|msee}`),
  ]
  on_machine(files, scene)
}

// The study has two cases, in the transcript t.txt.
pub fn with_folders(aminas: Str, brians: Str, scene: fn()) {
  on_machine(() => {
    write_file("{aminas}/t.txt", `KEVO: Sasa {address|msee}, sina {money|doo}.`)
    write_file("{brians}/t.txt", `KEVO: Sasa {noun|msee}, sina {noun|doo}.`)
    scene()
  })
}

// Runs the scene after a session in which the keys have settled every case. Each mark is one.
pub fn after_ruling(by_amina: Str, keys: Str, scene: fn()) {
  cases = by_amina.count("|")
  on_machine(() => {
    write_copies(by_amina)
    session("0 of {cases} ruled", keys, "{cases} of {cases} ruled")
    scene()
  })
}

pub fn write_copies(by_amina: Str) {
  write_file("amina/t.txt", by_amina)
  write_file("brian/t.txt", brians_copy(by_amina))
}

pub fn rename(from: Path, to: Path) { main_host().run_function(() => io.rename(from, to)) }

pub fn make_folder(path: Path) { main_host().run_function(() => io.make_folders(path)) }

pub fn make_link(target: Path, at: Path) {
  main_host().run_function(() => file_details.make_symlink(target, at))
}

pub fn set_free_bytes(count: Size) { main_host().edit_disk(disk => disk.free_bytes = count) }

// Returns the message with which the program refuses to start.
pub fn refusal(arguments: Str) -> Text {
  ran = run_command(arguments)
  expect ran.exit_code == 1
  ran.stderr.trim().trim_prefix("adjudicate: ")
}

pub fn screen(process: HostProcess) -> Text {
  var pane = tui.Pane.new(80, 24, 0)
  _ = pane.push(process.terminal_output().bytes)
  pane.frame(0).text()
}

// Types the keys, and waits for the screen to show the text.
pub fn press(process: HostProcess, keys: Str, expected: Str) {
  process.type_text(keys)
  expect becomes_true(5s, () => screen(process).contains(expected))
}

pub fn start(expected: Str, arguments: Str = command) -> HostProcess {
  process = start_command(arguments, has_terminal: true)
  press(process, "", expected)
  process
}

pub fn quit(process: HostProcess, exit_code: Int = 0) {
  process.type_text("q")
  expect process.wait_for_exit(5s) == exit_code
}

pub fn kill(process: HostProcess, signal: unix.SignalKind = :kill) {
  process.signal(signal)
  expect process.wait_for_exit(10s) is not none
}

// Starts the program, types the keys and quits.
pub fn session(first_screen: Str, keys: Str, last_screen: Str, arguments: Str = command) {
  process = start(first_screen, arguments)
  press(process, keys, last_screen)
  quit(process)
}

// Starts the program, checks the counts on its first screen, and quits. Returns the agreed
// transcript.
pub fn visit(ruled: Str, set_aside: Int, arguments: Str = command) -> Text {
  process = start(" ruled", arguments)
  shown = screen(process)
  expect shown.contains("{ruled} ruled")
  expect shown.contains("Set aside") == (set_aside > 0)
  if set_aside > 0 { expect shown.contains("Set aside {set_aside} ruling") }
  quit(process)
  result_file("agreed/t.txt")
}

pub fn result_file(name: Str) -> Text { read_file("out/{name}") else panic("there's no {name}") }

// Each file that the program writes for a study of t.txt, or none if it isn't in this folder.
pub fn files_in(folder: Str) -> List<Text?> {
  names = ["rulings.json", "agreed/t.txt", "figures.txt", "marks.csv"]
  names.map(name => read_file("{folder}/{name}"))
}

pub fn results() -> List<Text> {
  files_in("out").map(file => file else panic("a result is missing"))
}

test "the cases of every transcript are shown until q is pressed" with scenarios {
  with_study(() => {
    write_file("amina/notes.doc", "This isn't a transcript.")
    write_file("brian/._soko.txt", "Nor is this.")
    quit(start("all 3"))
  })
}

test "it says so if there's no terminal" with scenarios {
  with_study(() => expect refusal(command).starts_with("can't use the terminal"))
}

const example_by_amina = embed "../example/amina/"
const example_by_brian = embed "../example/brian/"

// README.md shows this run.
test "a few keys take the study in example/ to its agreed transcripts" with scenarios {
  on_machine(() => {
    for (name, contents) in example_by_amina { write_file("example/amina/{name}", contents) }
    for (name, contents) in example_by_brian { write_file("example/brian/{name}", contents) }
    process = start("0 of 15 ruled", "example/amina example/brian out")
    press(process, "sa1", "Ruled 2 cases: amina's version.")
    process.type_text("2b")
    quit(process)
    expect process.stdout().contains("11 cases are still open, and marked UNDECIDED.")
    expect result_file("agreed/matatu.txt").lines()[1]
      == `SHIKO: Eeh, lakini sina {money|doo}. `
        + `Jana Oti {idiom OR verb (alikula) + loan (fare)|alikula fare yangu}.`

    soko = result_file("agreed/soko.txt")
    expect soko.contains(`{address|msee}`) and soko.contains(`{UNDECIDED|doo}`)
  })
}
