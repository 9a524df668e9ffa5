// These tests run the real main on a simulated machine.
import extra/tui
import server/scenarios { HostProcess, becomes_true, run_command, start_command }

fn with_study(scene: fn()) {
  scenarios.run(main, autostart: false, files: [("matatu.txt", `Niaje {address|msee}`)], scene)
}

fn screen(process: HostProcess) -> Text {
  var pane = tui.Pane.new(80, 24, 0)
  _ = pane.push(process.terminal_output().bytes)
  pane.frame(0).text()
}

// Types the keys, and waits for the screen to show the text.
fn press(process: HostProcess, keys: Str, expected: Str) {
  process.type_text(keys)
  expect becomes_true(5s, () => screen(process).contains(expected))
}

fn quit(process: HostProcess) {
  process.type_text("q")
  expect process.wait_for_exit(5s) == 0
}

test "the marks are shown until q is pressed" with scenarios {
  with_study(() => {
    process = start_command("matatu.txt", has_terminal: true)
    press(process, "", "address (msee)")
    quit(process)
  })
}

test "it says so if there's no terminal" with scenarios {
  with_study(() => {
    ran = run_command("matatu.txt")
    expect ran.exit_code == 1 and ran.stderr.contains("can't use the terminal")
  })
}
