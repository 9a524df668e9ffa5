// adjudicate FIRST SECOND OUT
import cli
import io
import screen_io { ScreenIo }
import system
import terminal
import extra/term_ui as ui
import ./app { App }
import ./docket { Docket }
import ./inputs
import ./outputs { OutFolder }
import ./saved
import ./study { Refusal }
import ./view

// Settles the differences between two researchers' marks on the same transcripts.
data Options {
  first: cli.File,   // one researcher's folder of .txt files, marked as {label|phrase}
  second: cli.File,  // the other researcher's folder, with the same transcripts
  out: cli.File,     // the folder for the rulings and the results
}

Options is cli.Cli { first as "FIRST", second as "SECOND", out as "OUT" }

// Once OUT is locked, nothing is written without a check that it's still the same folder.
claim never uses files except [
  files.read,
  outputs.lock,
  outputs.OutFolder.save,
  outputs.OutFolder.make_folder,
]

// How long the program has to finish after a signal such as SIGTERM.
const time_to_stop = 5s

// After a failure the work goes on, and the next change tries again.
fn save_if_due(edit app: App, out: OutFolder) {
  claim identical(app.docket, old app.docket)
  claim if app.saving is :saved and old app.saving is not :saved {
    any outputs.save_rulings(_, docket) returned _ { identical(docket, app.docket.value) }
  }

  if app.saving is not :due { return }
  outputs.save_rulings(out, app.docket) catch e { return app.note_save(e.message) }
  app.note_save(none)
}

fn save_at_exit(app: App, out: OutFolder) {
  // Rulings that aren't on the disk yet are saved, or else the program says that they weren't.
  claim if succeeds and app.saving is not :saved {
    any outputs.save_rulings(_, docket) returned _ { identical(docket, app.docket.value) }
  }

  if app.saving is :saved { return }
  outputs.save_rulings(out, app.docket) catch e {
    Console.print(saved.encode(app.docket))
    fail Refusal { message: "can't save the rulings, so they're printed above: {e.message}" }
  }
}

// Takes over the terminal, runs the view until it ends, and then puts the terminal back.
fn run_on_screen(edit app: App, out: OutFolder) -> ui.Ending {
  (ending, received) = terminal.full_screen(time_to_stop, screen => with ScreenIo = screen.io() {
    ui.run(edit app, (edit draft, edit provider) => with ui.View = edit provider {
      view.show(edit draft)
      save_if_due(edit draft, out)
    })
  })

  // If a signal stopped the program, it exits by that signal once main has returned.
  if received is some(signal) { Signals.exit_with_signal(signal) }
  ending
}

// A Path that ends in /. takes that for a marker of its own once more is added to it. With a slash
// after it, the dot is dropped as the Path is made.
fn folder_path(folder: cli.File) -> Path {
  if not folder.text().ends_with("/.") { return folder.path() }
  with_slash: system.Setting = "{folder.setting()}/"
  "{with_slash}"
}

fn adjudicate(options: Options) -> ui.Ending {
  (first, second, out) = (options.first.path(), options.second.path(), folder_path(options.out))
  researchers = inputs.researchers_of(first, second, () => outputs.saved_researchers(out))
  study = inputs.read_study(first, second, researchers)
  outputs.check_apart(out, first)
  outputs.check_apart(out, second)

  locked = outputs.lock(out)
  var app = App.new(outputs.read_rulings(locked, study))
  ending = run_on_screen(edit app, locked) catch e {
    save_at_exit(app, locked)
    fail Refusal { message: "can't use the terminal: {e}" }
  }

  // This runs after a signal too, so that the results aren't older than the rulings.
  as_cleanup(() => {
    save_at_exit(app, locked)
    outputs.write_results(locked, app.docket)
  })

  Console.print(summary(app.docket, out.display()))
  ending
}

fn summary(docket: Docket, out: Str) -> Text {
  open = docket.study.cases.size - docket.rulings.size
  state = if open == 0 {
    "No case is open"
  } else {
    "{open.with_noun("case is", "cases are")} still open, and marked UNDECIDED"
  }

  "{state}. The results are in {out}."
}

fn main() -> u8 {
  options = cli.read<Options>("adjudicate") catch e { return cli.report(e) }
  ending = adjudicate(options) catch e {
    message = match e {
      Refusal(refusal) => refusal.message
      io.Error(failure) => failure.unquoted()
    }

    return io.report(1, "adjudicate: {system.unquoted_line(message)}")
  }

  match ending {
    :quit => 0
    :interrupted => 130  // as a shell reports Ctrl-C
  }
}
