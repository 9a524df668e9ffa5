// adjudicate FIRST SECOND
import cli
import io
import screen_io { ScreenIo }
import system
import terminal
import extra/term_ui as ui
import ./app { App }
import ./docket { Docket }
import ./inputs
import ./study { Refusal }
import ./view

// Settles the differences between two researchers' marks on the same transcripts.
data Options {
  first: cli.File,   // one researcher's folder of .txt files, marked as {label|phrase}
  second: cli.File,  // the other researcher's folder, with the same transcripts
}

Options is cli.Cli { first as "FIRST", second as "SECOND" }

// How long the program has to finish after a signal such as SIGTERM.
const time_to_stop = 5s

// Takes over the terminal, runs the view until it ends, and then puts the terminal back.
fn run_on_screen(edit app: App) -> ui.Ending {
  (ending, received) = terminal.full_screen(time_to_stop, screen => with ScreenIo = screen.io() {
    ui.run(edit app, (edit draft, edit provider) => with ui.View = edit provider {
      view.show(edit draft)
    })
  })

  // If a signal stopped the program, it exits by that signal once main has returned.
  if received is some(signal) { Signals.exit_with_signal(signal) }
  ending
}

fn adjudicate(options: Options) -> ui.Ending {
  study = inputs.read_study(options.first.path(), options.second.path())
  var app = App.new(Docket.new(study))
  run_on_screen(edit app) catch e { fail Refusal { message: "can't use the terminal: {e}" } }
}

fn main() -> u8 {
  options = cli.read<Options>("adjudicate") catch e { return cli.report(e) }
  ending = adjudicate(options) catch e {
    message = match e {
      Refusal(refusal) => refusal.message
      io.Error(failure) => failure.unquoted()
    }

    return io.report(1, "adjudicate: {system.unquoted_line(message)}")
  }

  match ending {
    :quit => 0
    :interrupted => 130  // as a shell reports Ctrl-C
  }
}
