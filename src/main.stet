// adjudicate FILE
import cli
import io
import screen_io { ScreenIo }
import terminal
import extra/term_ui as ui
import ./marks { Mark }
import ./markup
import ./view

// Lists the marks in a transcript.
data Options { file: cli.File }

Options is cli.Cli { file as "FILE" }

// How long the program has to finish after a signal such as SIGTERM.
const time_to_stop = 5s

// Takes over the terminal, runs the view until it ends, and then puts the terminal back.
fn run_on_screen(edit marks: List<Mark>) -> ui.Ending {
  (ending, received) = terminal.full_screen(time_to_stop, screen => with ScreenIo = screen.io() {
    ui.run(edit marks, (edit draft, edit provider) => with ui.View = edit provider {
      view.show(draft)
    })
  })

  // If a signal stopped the program, it exits by that signal once main has returned.
  if received is some(signal) { Signals.exit_with_signal(signal) }
  ending
}

fn main() -> u8 {
  options = cli.read<Options>("adjudicate") catch e { return cli.report(e) }
  source = io.read_text(options.file.path()) catch e { return io.report(1, "adjudicate: {e}") }
  var version = markup.read(source.char_list()) catch e {
    return io.report(1, "adjudicate: line {e.line}: {e.problem.message}")
  }

  ending = run_on_screen(edit version.marks) catch e {
    return io.report(1, "adjudicate: can't use the terminal: {e}")
  }

  match ending {
    :quit => 0
    :interrupted => 130  // as a shell reports Ctrl-C
  }
}
