// Saving the rulings and reading them back, through kills, signals and a full disk.
import file_details
import server/scenarios { main_host, read_file, write_file }
import ../keys { ctrl_c, up }
import ../main {
  command, kill, make_link, msee_line, on_machine, press, quit, refusal, rename, result_file,
  screen, session, set_free_bytes, start, with_study, write_copies,
}

test "a ruling that's been shown survives however the program ends" with scenarios {
  with_study(() => {
    process = start("0 of 3 ruled")
    press(process, "1b", "2 of 3 ruled")
    kill(process, each(:kill, :term, :hup))
    press(start("2 of 3 ruled"), "", "Case 3: soko.txt")
  })
}

test "rulings that are typed just before q or Ctrl-C are saved" with scenarios {
  with_study(() => {
    (key, code) = each(("q", 0), (ctrl_c, 130))
    process = start("0 of 3 ruled")
    process.type_text("122u{key}")
    expect process.wait_for_exit(5s) == code
    quit(start("2 of 3 ruled"))
  })
}

test "a ruling that's withdrawn stays withdrawn after a kill" with scenarios {
  with_study(() => {
    process = start("0 of 3 ruled")
    press(process, "11", "2 of 3 ruled")
    press(process, each("u", "{up}x"), "1 of 3 ruled")
    kill(process)
    quit(start("1 of 3 ruled"))
  })
}

test "a ruling on one transcript is a suggestion in another, and in a later session"
    with scenarios {
  with_study(() => {
    session("0 of 3 ruled", "11", "2 of 3 ruled")
    press(start("2 of 3 ruled"), "", "1× address (msee)  matatu.txt:1")
  })
}

test "a full disk is reported at once, and the rulings are printed at the end" with scenarios {
  with_study(() => {
    process = start("0 of 3 ruled")
    set_free_bytes(0)
    press(process, "b", "Not saved")
    quit(process, exit_code: 1)
    expect process.stdout().contains(`"ruling": "both"`)
  })
}

test "the rulings that are printed can be used as rulings.json" with scenarios {
  with_study(() => {
    process = start("0 of 3 ruled")
    set_free_bytes(0)
    press(process, "b12", "3 of 3 ruled")
    quit(process, exit_code: 1)

    printed = process.stdout()
    start_at = printed.find('{') else panic("nothing was printed")
    end_at = printed.find_last('}') else panic("nothing was printed")
    set_free_bytes(1_000_000)
    write_file("out/rulings.json", printed[start_at..end_at + 1])
    quit(start("3 of 3 ruled"))
  })
}

test "a save that failed is tried again at the next change, or at the end" with scenarios {
  with_study(() => {
    process = start("0 of 3 ruled")
    set_free_bytes(0)
    press(process, "b", "Not saved")
    set_free_bytes(1_000_000)
    if each(true, false) {
      press(process, "1", "2 of 3 ruled")
      expect not screen(process).contains("Not saved")
      kill(process)
      quit(start("2 of 3 ruled"))
    } else {
      quit(process)
      quit(start("1 of 3 ruled"))
    }
  })
}

test "rulings that can't be read aren't taken for none" with scenarios {
  with_study(() => {
    write_file("out/rulings.json/inside", "")
    expect refusal(command).starts_with("out/rulings.json: ")
  })
}

test "rulings that can't be used are left alone" with scenarios {
  with_study(() => {
    session("0 of 3 ruled", "1", "1 of 3 ruled")
    expect refusal("brian amina out")
      == "rulings.json was made with amina as FIRST and brian as SECOND"

    write_file("amina/matatu.txt", "Niaje msee, ni noma sana")
    quit(start("Set aside 1 ruling, because"))

    write_file("out/rulings.json", "shopping list")
    expect refusal(command).starts_with("rulings.json is damaged")
    expect read_file("out/rulings.json") == "shopping list"
  })
}

test "a rulings.json that's a link is read and saved through it" with scenarios {
  on_machine(() => {
    write_copies(msee_line.repeat(3))
    session("0 of 3 ruled", "1", "1 of 3 ruled")
    rename("out/rulings.json", "out/kept.json")
    make_link("kept.json", at: "out/rulings.json")
    session("1 of 3 ruled", "2", "2 of 3 ruled")
    expect main_host().run_function(() => file_details.link_target("out/rulings.json"))
      == "kept.json"
    expect result_file("kept.json").count(`"ruling":`) == 2
  })
}
