// Saved rulings that wait for room, or that lose their case to another.
import server/scenarios
import ../keys { down, enter, left, right, up }
import ../main { after_ruling, on_machine, screen, session, start, visit, write_copies }
import ./corrections { labeled, two_lines }

test "a case that's opened again stays open, though an earlier ruling on it was set aside"
    with scenarios {
  after_ruling(two_lines, "1e{right}{enter}", () => {
    write_copies(two_lines.replace("amefika", "ametoka"))
    session("1 of 2 ruled", "2", "2 of 2 ruled")

    write_copies(two_lines)
    expect visit("2 of 2", set_aside: 1) == labeled("address", "noun")
    session("2 of 2 ruled", "{down}x", "Case 2 is open again.")

    expect visit("1 of 2", set_aside: 1) == labeled("address", "UNDECIDED")
    expect screen(start("1 of 2 ruled")).contains("1× address (msee amefika)")
  })
}

const two_neighbors = `KEVO: {address|msee} wa {address|mtaa}.`

// Runs the scene when both cases have been widened to take in "wa", and the first one has it.
fn with_waiting_ruling(scene: fn()) {
  on_machine(() => {
    write_copies(two_neighbors)
    session("0 of 2 ruled", "{down}e{up}{left}{enter}", "1 of 2 ruled")
    write_copies(two_neighbors.replace("mtaa", "mtaani"))
    session("0 of 2 ruled", "e{right}{enter}", "1 of 2 ruled")
    write_copies(two_neighbors)
    expect visit("1 of 2", set_aside: 1) == "KEVO: \{address|msee wa} \{UNDECIDED|mtaa}.\n"
    scene()
  })
}

test "a case that's opened again stays open, though a ruling was waiting for room on it"
    with scenarios {
  with_waiting_ruling(() => {
    session("1 of 2 ruled", "2{each("x", "u")}{up}1", "Case 1: amina's version.")
    expect visit("1 of 2", set_aside: 1) == "KEVO: \{address|msee} wa \{UNDECIDED|mtaa}.\n"
    expect screen(start("Case 2: t.txt")).contains("1× address (wa mtaa)  t.txt:1, set")
  })
}

test "a waiting ruling applies at the first start with room, if its case has had no other"
    with scenarios {
  with_waiting_ruling(() => {
    session("1 of 2 ruled", "{up}1", "Case 1: amina's version.")
    expect visit("2 of 2", set_aside: 0) == "KEVO: \{address|msee} \{address|wa mtaa}.\n"
  })
}

test "a step overrules a ruling that's waiting for room, even if it's undone" with scenarios {
  with_waiting_ruling(() => {
    session("1 of 2 ruled", "s 2u{up}1", "Case 1: amina's version.")
    expect visit("1 of 2", set_aside: 1) == "KEVO: \{address|msee} wa \{UNDECIDED|mtaa}.\n"
  })
}

test "a ruling that's overruled as the program starts stays so, though no key changes anything"
    with scenarios {
  after_ruling(two_lines, "1e{right}{enter}", () => {
    corrected = two_lines.replace("amefika", "ametoka")
    write_copies(corrected)
    session("1 of 2 ruled", "2", "2 of 2 ruled")

    // Its words are back, with room for it or without.
    write_copies(two_lines.replace("amefika", each("amefika", `{verb|amefika}`)))
    _ = visit("2 of 2", set_aside: 1)

    write_copies(corrected)
    session("2 of 2 ruled", "{down}x", "Case 2 is open again.")
    write_copies(two_lines)
    expect visit("1 of 2", set_aside: 1) == labeled("address", "UNDECIDED")
  })
}
