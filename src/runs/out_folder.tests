// The folder OUT: where it may be, who holds it, and what happens if it's replaced during a run.
import io
import server/scenarios { HostProcess, main_host, read_file, write_file }
import ../keys { end }
import ../main {
  command, files_in, make_folder, make_link, msee_line, on_machine, press, quit, refusal, rename,
  result_file, results, screen, session, start, visit, with_folders, with_study, write_copies,
}

test "nothing is written in a researcher's folder" with scenarios {
  with_study(() => {
    write_file("agreed/matatu.txt", "Niaje msee, ni noma sana")
    write_file("agreed/soko.txt", "Sasa msee")
    expect refusal(
      each(
        "amina brian amina",
        "amina brian amina/.",
        "amina brian brian/results",
        "amina agreed .",
      )
    ) == "the results in OUT would be written in a researcher's folder"
  })
}

test "OUT can be written as out/., even before it exists" with scenarios {
  with_folders("amina", "brian", () => {
    session("0 of 2 ruled", "1", "1 of 2 ruled", "amina brian out/.")
    expect result_file("agreed/t.txt") == "KEVO: Sasa \{address|msee}, sina \{UNDECIDED|doo}.\n"

    quit(start("1 of 2 ruled", "amina brian out"))
    quit(start("1 of 2 ruled", "amina brian out/."))
  })
}

test "however the folders are written, they have the same rulings, results and lock"
    with scenarios {
  with_folders("amina", "brian", () => {
    (prefix, suffix) = (each("", "./", "/here/"), each("/", "/.", "/./", "//.", "/./."))
    written = ["amina", "brian", "out"].map(folder => "{prefix}{folder}{suffix}").join(" ")
    process = start("0 of 2 ruled", written)
    expect refusal(command) == "another copy of the program is using OUT"
    expect refusal(written) == "another copy of the program is using OUT"
    press(process, "1", "1 of 2 ruled")
    quit(process)

    before = results()
    quit(start("1 of 2 ruled"))
    expect results() == before
  })
}

test "a second copy is kept out until the first has quit" with scenarios {
  with_study(() => {
    process = start("0 of 3 ruled")
    expect refusal(command) == "another copy of the program is using OUT"
    press(process, "1", "1 of 3 ruled")
    quit(process)
    quit(start("1 of 3 ruled"))
  })
}

const replaced = "OUT has been replaced since the program started"

// Runs the scene with a copy that has ruled on the first of three lines, and whose `out` has since
// been renamed to `old`.
fn with_forgotten_window(scene: fn(HostProcess)) {
  on_machine(() => {
    write_copies(msee_line.repeat(3))
    forgotten = start("0 of 3 ruled")
    press(forgotten, "1", "1 of 3 ruled")
    rename("out", "old")
    scene(forgotten)
  })
}

test "a forgotten window writes nothing in the folder that has replaced its own" with scenarios {
  with_forgotten_window(forgotten => {
    session("0 of 3 ruled", "{end}2", "1 of 3 ruled")
    before = results()

    has_change = each(true, false)
    if has_change { press(forgotten, "b", "Not saved: {replaced}") }
    quit(forgotten, exit_code: 1)
    expect forgotten.stderr().contains(replaced)
    expect forgotten.stdout().count(`"ruling":`) == if has_change { 2 } else { 0 }
    expect results() == before
    expect visit("1 of 3", set_aside: 0).ends_with("OTI: Sasa \{noun|msee}.\n")
  })
}

test "saving starts again once the program's own folder is back" with scenarios {
  with_forgotten_window(forgotten => {
    make_folder("out")
    press(forgotten, "b", "Not saved: {replaced}")
    expect main_host().run_function(() => io.remove_folder_if_empty("out"))

    rename("old", "out")
    press(forgotten, "2", "3 of 3 ruled")
    expect not screen(forgotten).contains("Not saved")
    quit(forgotten)
    quit(start("3 of 3 ruled"))
  })
}

fn point_out_at(folder: Path) {
  main_host().run_function(() => io.remove("out"))
  make_link(folder, at: "out")
}

test "an OUT that's a link is written only while it leads to the same folder" with scenarios {
  on_machine(() => {
    write_copies(msee_line.repeat(3))
    make_folder("one")
    make_folder("two")
    point_out_at("one")
    process = start("0 of 3 ruled")
    press(process, "1", "1 of 3 ruled")
    point_out_at("two")
    press(process, "b", "Not saved: {replaced}")

    point_out_at("one")
    press(process, "2", "3 of 3 ruled")
    expect not screen(process).contains("Not saved")
    quit(process)
    expect read_file("one/rulings.json")?.count(`"ruling":`) == 3
    expect main_host().run_function(() => io.list_names("two")).is_empty()
  })
}

test "an OUT that's gone is reported as missing, and isn't made again" with scenarios {
  with_forgotten_window(forgotten => {
    has_change = each(true, false)
    if has_change {
      press(forgotten, "b", "Not saved: out/rulings.json: no such file or folder")
    }

    quit(forgotten, exit_code: 1)
    expect forgotten.stderr().contains("no such file")
    expect not main_host().run_function(() => io.exists("out"))
  })
}

// There are two folders, each with a window that was started in it. At most one is called `out`.
type Side = Int where 0 <= it <= 1
type Move = rule(Side) | quit(Side) | hang_up(Side) | name_out(Side?)

fn folder_of(side: Side, out: Side?) -> Text {
  if out == side { "out" } else { "aside{side}" }
}

test "however folders are moved, a window writes only in its own, or says that it hasn't" (
  moves: [Move; 5],
) with scenarios {
  on_machine(() => {
    write_copies(msee_line.repeat(5))
    var windows = List<HostProcess>(), out: Side? = 1, made = [0, 0], on_disk = [0, 0]
    windows.push(start("0 of 5 ruled"))
    rename("out", "aside0")
    windows.push(start("0 of 5 ruled"))

    for move in moves {
      side = match move {
        :rule(acting) | :quit(acting) | :hang_up(acting) => acting
        :name_out(next) => {
          if out is some(was) { rename("out", "./aside{was}") }
          if next is some(now) { rename("./aside{now}", "out") }
          out = next
          continue
        }
      }

      window = windows[side]
      if window.exit_code() is not none { continue }
      (own, other) = (folder_of(side, out), folder_of(1 - side, out))
      others_files = files_in(other)
      if move is :rule(_) { made[side] += 1 }
      if out == side { on_disk[side] = made[side] }

      if move is :rule(_) {
        press(window, "{side + 1}", "{made[side]} of 5 ruled")
        expect screen(window).contains("Not saved") == (out != side)
      } else {
        if move is :quit(_) { window.type_text("q") } else { window.signal(:hup) }
        expect window.wait_for_exit(10s) is not none
        expect window.stdout().contains("The results are in out.") == (out == side)
        printed = window.stdout().count(`"ruling":`)
        expect printed == if on_disk[side] == made[side] { 0 } else { made[side] }
      }

      expect files_in(other) == others_files
      expect (read_file("{own}/rulings.json") else "").count(`"ruling":`) == on_disk[side]
    }
  })
}
