// Which folders and files make a study, and how the program refuses the rest.
import io
import server/scenarios { main_host, read_file, write_file }
import ../main {
  command, make_folder, make_link, msee_line, on_machine, quit, refusal, result_file, start,
  with_folders, with_study,
}
import ../samples { brians_copy }

test "a transcript's ending may be in capitals" with scenarios {
  with_study(() => {
    name = each("SHULE.TXT", "Shule.Txt", "shule ya 2.v1.txt")
    write_file("amina/{name}", `{money|Doo}`)
    expect refusal(command) == "brian has no copy of {name}"

    write_file("brian/{name}", "Doo")
    quit(start("all 4"))
    expect read_file("out/agreed/{name}") == "\{UNDECIDED|Doo}\n"
    expect result_file("marks.csv").contains("{name},1,0,3,Doo,money,amina,undecided")
    expect result_file("figures.txt").contains("6 of 9 marks have a match")
  })
}

test "a subfolder is ignored, whatever it's called" with scenarios {
  with_study(() => {
    write_file("amina/old.txt/soko.txt", "Sasa")
    quit(start("all 3"))
  })
}

test "folders with no transcripts are refused, and those with one name are told apart"
    with scenarios {
  files: [(Str, [u8]); 2] = [("amina/work/notes.doc", ""), ("brian/work/notes.doc", "")]
  on_machine(files, () => {
    expect refusal("amina/work brian/work out") == "the two folders have no .txt files"
    write_file("amina/work/soko.txt", "Sasa")
    expect refusal("amina/work brian/work out") == "brian has no copy of soko.txt"
  })
}

test "folders that don't make a study are refused" with scenarios {
  with_study(() => {
    expect refusal("amina amina/ out") == "FIRST and SECOND are the same folder"
    expect refusal("amina chebet out") == "chebet: no such file or folder"
    write_file("brian/shule.txt", "Poa")
    expect refusal(command) == "amina has no copy of shule.txt"
    expect refusal("brian amina out") == "amina has no copy of shule.txt"
    write_file("amina/shule.txt", [0xff])
    expect refusal(command).starts_with("amina/shule.txt: ")
  })
}

test "a link that leads out of a researcher's folder is refused" with scenarios {
  on_machine(() => {
    write_file("elsewhere/a.txt", msee_line)
    write_file("brian/a.txt", brians_copy(msee_line))
    make_folder("amina")
    make_link("../elsewhere/a.txt", at: "amina/a.txt")
    expect refusal(command).starts_with("amina/a.txt: ")
    expect not main_host().run_function(() => io.exists("out"))
  })
}

test "copies that look alike are refused with the code points where they part" with scenarios {
  with_folders("amina", "brian", () => {
    (by_amina, by_brian, line, column, points) = each(
      (`{name|Oti} ni msee`, "Oti\u{a0}ni msee", 1, 4, "U+0020 against U+00A0"),
      ("M\u{169}thoni", "Mu\u{303}thoni", 1, 2, "U+0169 against U+0075"),
      ("Poa\nSawa", "Poa", 2, 1, "U+0053 against nothing"),
    )
    write_file("amina/t.txt", by_amina)
    write_file("brian/t.txt", by_brian)
    message = refusal(command)
    expect message.starts_with("t.txt, line {line}: the two copies differ")
    expect message.ends_with(
      ". They part at character {column} of that line, not counting markup: {points}"
    )
  })
}
