// These tests run the real main on a simulated machine.
import extra/tui
import server/scenarios { HostProcess, becomes_true, run_command, start_command, write_file }

const command = "amina brian"

fn with_study(scene: fn()) {
  files: [(Str, [u8]); 4] = [
    ("amina/matatu.txt", `{greeting|Niaje} {address|msee}, ni {adjective|noma sana}`),
    ("brian/matatu.txt", `{greeting|Niaje} {noun|msee}, ni {adjective|noma} sana`),
    ("amina/soko.txt", `Sasa {address|msee}`),
    ("brian/soko.txt", `Sasa {noun|msee}`),
  ]
  scenarios.run(main, autostart: false, files: files, scene)
}

// Returns the message with which the program refuses to start.
fn refusal(arguments: Str) -> Text {
  ran = run_command(arguments)
  expect ran.exit_code == 1
  ran.stderr.trim().trim_prefix("adjudicate: ")
}

fn screen(process: HostProcess) -> Text {
  var pane = tui.Pane.new(80, 24, 0)
  _ = pane.push(process.terminal_output().bytes)
  pane.frame(0).text()
}

// Types the keys, and waits for the screen to show the text.
fn press(process: HostProcess, keys: Str, expected: Str) {
  process.type_text(keys)
  expect becomes_true(5s, () => screen(process).contains(expected))
}

fn quit(process: HostProcess) {
  process.type_text("q")
  expect process.wait_for_exit(5s) == 0
}

test "the cases of every transcript are shown until q is pressed" with scenarios {
  with_study(() => {
    write_file("amina/notes.doc", "This isn't a transcript.")
    write_file("brian/._soko.txt", "Nor is this.")
    process = start_command(command, has_terminal: true)
    press(process, "", "all 3")
    quit(process)
  })
}

test "folders that don't make a study are refused" with scenarios {
  with_study(() => {
    expect refusal("amina amina/") == "FIRST and SECOND are the same folder"
    expect refusal("amina chebet") == "chebet: no such file or folder"
    write_file("brian/shule.txt", "Poa")
    expect refusal(command) == "amina has no copy of shule.txt"
    expect refusal("brian amina") == "amina has no copy of shule.txt"
    write_file("amina/shule.txt", [0xff])
    expect refusal(command).starts_with("amina/shule.txt: ")
  })
}

test "it says so if there's no terminal" with scenarios {
  with_study(() => expect refusal(command).starts_with("can't use the terminal"))
}
