// The list of like cases, as the senior speaker sees it.
import unicode
import extra/term_ui as ui
import ./agreed
import ./desk { Desk }
import ./docket { Ruling }
import ./keys { down, end, enter, escape, home, left, page_down, page_up, right, up }
import ./markup
import ./samples { brians_copy, researchers, study_from, study_of }
import ./saved
import ./study { CaseId, Researchers, Study, Transcript }

fn Desk.highlight_after(edit self, keys: Str) -> Text {
  squeezed(ui.highlighted_text(@frame_after(keys)))
}

fn squeezed(line: Str) -> Text { line.replace("│", "").words().list().join(" ") }

fn rows_in(screen: Str) -> List<Text> {
  screen.lines().filter(line => line.starts_with("│ [")).map(line => squeezed(line))
}

fn notice_in(screen: Str) -> Text { squeezed(screen.lines().last_items(2)[0]) }

// This and `case_in` are for a transcript with one case on each line.
fn on_lines(first: Size, last: Size, ruling: Ruling) -> List<(CaseId, Ruling)> {
  List.filled_by(last + 1 - first, at => (CaseId(first - 1 + at), ruling))
}

fn case_in(row: Str) -> CaseId {
  line = row.cut(':').1?.cut(' ').0.to_int() else panic("a row has its line")
  line - 1
}

fn two_transcripts() -> Desk {
  a = Transcript.new(
    "a.txt",
    researchers(),
    "KEVO: Sasa \{address|msee}, sina \{money|doo}.\nOTI: \{address|Msee} amefika.",
    "KEVO: Sasa \{noun|msee}, sina \{noun|doo}.\nOTI: \{noun|Msee} amefika.",
  )
  b = Transcript.new(
    "b.txt",
    researchers(),
    "SHIKO: Huyo \{address|msee} ni \{address|mzee}.\nNJERI: Poa \{address|msee}.",
    "SHIKO: Huyo \{noun|msee} ni \{noun|mzee}.\nNJERI: Poa \{Noun|msee}.",
  )
  Desk.new(Study.new(researchers(), [a, b]))
}

fn many_lines(count: Size, size: (Int, Int) = (80, 24)) -> Desk {
  Desk.new(study_from("OTI: Sasa \{address|msee}.\n".repeat(count)), size)
}

test "s lists the selected case with those like it, and nothing is ticked" {
  var desk = two_transcripts()
  expect desk.screen().contains("2 more like it")
  screen = desk.press("{down}{down}2s")
  expect rows_in(screen) == [
    "[ ] · a.txt:1 KEVO: Sasa msee, sina doo.",
    "[ ] 2 a.txt:2 OTI: Msee amefika.",
    "[ ] · b.txt:1 SHIKO: Huyo msee ni mzee.",
  ]
  expect screen.contains("0 of 3 ticked") and screen.contains("1 of 6 ruled")
  expect desk.highlight_after("") == "[ ] · b.txt:1 SHIKO: Huyo msee ni mzee."
}

test "the list shows the highlighted case's versions, and v shows them in full" {
  var desk = two_transcripts()
  screen = desk.press("s{down}")
  expect screen.contains("Case 3: a.txt, line 2")
  expect screen.contains("1 amina    address (Msee)") and screen.contains("2 brian    noun (Msee)")
  expect desk.press("v").contains("Case 3: every mark") and desk.press("q") == screen
}

test "the phrases line up, whatever is around them and however long the names are" {
  befores = ["", "Mu\u{303}thoni:\t", "你好 ", "sana ".repeat(200)]
  by_amina = befores.map(before => "{before}\{n|kula\nfare} {"yangu ".repeat(200)}").join("\n")
  transcripts = ["a.txt", "{"mahojiano ".repeat(9)}7.txt"].map(name => {
    Transcript.new(name, researchers(), by_amina, brians_copy(by_amina))
  })

  var desk = Desk.new(Study.new(researchers(), transcripts))
  screen = desk.press("s")
  rows = screen.lines().filter(line => line.starts_with("│ ["))
  columns = rows.map(row => unicode.display_width(row.cut_text("kula fare yangu").0))
  expect columns == List.filled(8, columns[0]) and columns[0] < 60
  expect rows[7].contains(" 7.txt:7 ") and rows[7].contains("sana sana kula")
}

test "Space ticks or unticks any case, and a ticks only the open ones" {
  var desk = two_transcripts()
  screen = desk.press("{down}{down}2sa")
  expect rows_in(screen).map(row => "{row[..3]}") == ["[x]", "[ ]", "[x]"]
  expect screen.contains("2 of 3 ticked") and desk.press("a") == screen
  expect desk.press("{up} ").contains("3 of 3 ticked") and desk.press(" ") != screen
  expect rows_in(desk.screen()) == rows_in(screen)
}

test "Escape and q return to the case that you came from, and Enter goes to the highlighted one" {
  var desk = two_transcripts()
  (key, case) = each((escape, 0), ("q", 0), (enter, 3))
  expect desk.press("{right}{right}sa{end}{key}").contains("Queue") and not desk.session.has_quit()
  expect desk.app.selected() == case and desk.app.filter is :kind
  expect desk.app.docket.rulings.is_empty() and desk.press("s").contains("0 of 3 ticked")
}

test "a ticks just the rows on the screen, and the page keys skip none" {
  var desk = many_lines(100)
  rows = rows_in(desk.press("s")).size
  expect rows >= 12 and desk.press("a").contains(" {rows} of 100 ticked")
  expect desk.highlight_after(page_down).starts_with("[ ] · t.txt:{rows + 1} ")
  expect desk.press("a").contains(" {2 * rows} of 100 ticked")
  expect desk.highlight_after("{end}{page_up}").starts_with("[ ] · t.txt:{100 - rows} ")
  expect desk.highlight_after(home).starts_with("[x] · t.txt:1 ")
}

test "12 rows fit at 80x24, even with long names and a save that failed" {
  names = Researchers { first: "amina ".repeat(9), second: "brian ".repeat(9) }
  lines = "\{address|{"msee ".repeat(50)}}\n".repeat(20)
  transcript = Transcript.new("t.txt", names, lines, brians_copy(lines))
  var desk = Desk.new(Study.new(names, [transcript]))
  desk.app.note_save("the disk is full")
  expect rows_in(desk.press("s")).size >= 12
}

test "a screen that's too narrow for the phrase has no rows to tick" {
  var desk = many_lines(40, (each(5, 23), 30))
  expect rows_in(desk.press("s a1")).is_empty() and desk.rulings().is_empty()

  desk.session.resize((24, 30))
  expect rows_in(desk.press(" "))[0].contains("msee") and desk.app.checklist?.ticked.size == 1
}

type Rows = Int where 0 <= it <= 30
type Columns = Int where 0 <= it <= 90

test "a row that there's no room to show can't be ticked" (columns: Columns, rows: Rows) {
  var desk = many_lines(40, (columns, rows))
  for keys in ["s ", "{escape}sa"] {
    screen = desk.press(keys)
    expect desk.app.checklist?.ticked.size == screen.count("[x]")
  }
}

test "the list knows just which rows have been drawn, whatever its size and whatever covers it" (
  origin: u8,
  turns: List<(u8, Rows?)>,
) {
  keys = [up, down, page_up, page_down, home, end, " ", "a", "1", "e", "v", "?"]
  var desk = many_lines(100), drawn = Set<CaseId>()
  desk.app.select(origin % 100)
  var screen = desk.press("s")
  for (choice, resized) in turns.first_items(15) {
    if resized is some(rows) {
      desk.session.resize((80, rows))
      screen = desk.screen()
    }

    drawn.extend(rows_in(screen).map(row => case_in(row)))
    is_covered = desk.app.page is not none or desk.app.draft is not none
    screen = desk.press(if is_covered { escape } else { keys[choice % keys.size] })
    list = desk.app.checklist else return
    expect list.shown.value == drawn
  }
}

test "with nothing ticked, a key that rules says so and changes nothing" {
  var desk = two_transcripts()
  screen = desk.press("2{up}s{each("1", "2", "b", "x", "e")}")
  expect screen.contains("Nothing is ticked.") and screen.contains("0 of 3 ticked")
  expect desk.rulings() == [(0, :second)]
  expect desk.press("u").contains("0 of 6 ruled")
}

test "one key rules on every ticked case, and the queue goes on to the next open one" {
  var desk = two_transcripts()
  screen = desk.press("sa1")
  expect screen.contains("Ruled 3 cases: amina's version.") and screen.contains("3 of 6 ruled")
  expect screen.contains("Queue") and screen.contains("Case 2: a.txt")
  expect desk.rulings() == [(0, :first), (2, :first), (3, :first)]

  last = desk.press(end)
  expect last.contains("Open") and last.contains("3× address (msee)")
}

test "a step changes only the ticked cases, and one undo gives each back what it had" {
  var desk = two_transcripts()
  expect desk.press("{down}{down}2sa").contains("2 of 3 ticked")
  expect desk.press("b").contains("Ruled 2 cases: both are valid.") and desk.app.selected() == 4
  expect desk.rulings() == [(2, :second), (0, :both), (3, :both)]

  _ = desk.press("{home}s {down} 1")
  expect desk.rulings() == [(3, :both), (0, :first), (2, :first)]
  expect desk.press("u").contains("Undid the last change to 2 cases.") and desk.app.selected() == 0
  expect desk.rulings().sorted_by(entry => entry.0) == [(0, :both), (2, :second), (3, :both)]
  expect desk.press("u").contains("1 of 6 ruled") and desk.rulings() == [(2, :second)]
}

test "cases are ruled in queue order, whichever was ticked first" {
  var desk = two_transcripts()
  _ = desk.press("s{end} {home} 2")
  expect desk.rulings() == [(0, :second), (3, :second)]
}

test "the list stays while a case is open, with the first such highlighted and no ticks" {
  var desk = many_lines(5000)
  rows = rows_in(desk.press("s")).size
  screen = desk.press("a{page_down}a2")
  expect screen.contains("Ruled {2 * rows} cases: brian's version.")
  expect desk.rulings() == List.filled_by(2 * rows, id => (CaseId(id), Ruling.second))
  expect desk.highlight_after("").starts_with("[ ] · t.txt:{2 * rows + 1} ")
  expect screen.contains(" 0 of 5000 ticked") and desk.press("a").contains(" {rows} of 5000 ticked")
}

test "x opens the ticked cases again, and is a step only if one had a ruling" {
  var desk = two_transcripts()
  expect desk.press("sa1{home}s{down} {down} x").contains("Opened 2 cases again.")
  expect desk.rulings() == [(0, :first)] and desk.highlight_after("").starts_with("[ ] · a.txt:2")
  expect desk.press("ax").contains("Opened 0 cases again.")

  screen = desk.press("u")
  expect screen.contains("3 of 6 ruled") and screen.contains("Queue") and desk.app.selected() == 2
}

test "the list stays, with its ticks, if there's nothing to undo" {
  var desk = two_transcripts()
  screen = desk.press("sau")
  expect screen.contains("There's nothing to undo.") and screen.contains("3 of 3 ticked")
}

test "the queue suggests a step's rulings as soon as the list is closed" {
  var desk = two_transcripts()
  expect desk.press("s{down} 2{escape}").contains("1× noun (Msee)  a.txt:2")
}

test "e opens the editor on the first ticked case, and Escape returns to the list as it was" {
  var desk = two_transcripts()
  list = desk.press("s{down} {down} ")
  editor = desk.press("e{right}")
  expect editor.contains("Case 3: a.txt, line 2") and editor.contains("for 2 cases")
  expect editor.contains("e draft    address (Msee amefika)")
  expect desk.press(escape) == list and desk.rulings().is_empty()
  expect desk.press(escape).contains("Case 1: a.txt")
}

test "the queue goes on from the case that you came from, and not the one that was adjusted" {
  var desk = two_transcripts()
  expect desk.press("{down}{down}{down}sael{enter}").contains("Ruled 3 cases: adjusted.")
  expect desk.app.selected() == 4
}

test "an adjustment that ends up as one researcher's version is that version for all" {
  var desk = Desk.new(
    study_of(
      "\{adj|noma noma}\n\{adj|noma noma}\n\{adj|NOMA  noma}\n\{adj|noma} noma",
      "\{adj|noma} noma\nnoma \{adj|noma}\n\{adj|NOMA}  noma\n\{adj|noma noma}",
    )
  )
  expect rows_in(desk.press("s")) == ["[ ] · t.txt:1 noma noma", "[ ] · t.txt:3 NOMA noma"]
  expect rows_in(desk.press("q{down}s")).size == 1 and rows_in(desk.press("q{end}s")).size == 1
  expect desk.press("q{home}sae{left}{enter}").contains("Ruled 2 cases: brian's version.")
  expect desk.rulings() == [(0, :second), (2, :second)]
  expect desk.agreed().lines()[2] == `{adj|NOMA}  noma`
}

const five_lines = """
  Ni \{adj|noma} sana.
  Ni \{adj|Noma}  SANA leo.
  Ni \{adj|noma} sanaa.
  Ni \{adj|noma} tu.
  Ni \{adj|noma} \{adv|sana}.
  """

test "the cases that adjusted marks don't fit are left, and stay ticked" {
  var desk = Desk.new(study_from(five_lines))
  screen = desk.press("sae{right}{enter}")
  expect screen.contains("Ruled 2 cases: adjusted. Left 3 that the marks don't fit.")
  expect screen.contains("3 of 5 ticked") and desk.highlight_after("").starts_with("[x] · t.txt:3")

  last = desk.press("ex{enter}")
  expect last.contains("Ruled 3 cases: no expression.") and last.contains("5 of 5 ruled")
  expect desk.agreed()
    == "Ni \{adj|noma sana}.\nNi \{adj|Noma  SANA} leo.\nNi noma sanaa.\nNi noma tu.\n"
      + "Ni noma \{adv|sana}.\n"
}

test "a case that's left keeps its ruling, and keeps the list open" {
  var desk = Desk.new(study_from(five_lines))
  expect desk.press("sab{home}s {end} e{right}{enter}").contains("Ruled 1 case: adjusted. Left 1 ")
  expect desk.highlight_after("").starts_with("[x] b t.txt:5")
  expect desk.press("u").contains("Undid the last change to case 1.")
  expect desk.rulings().all(entry => entry.1 is :both)
}

test "marks have no room where the step has already put some" {
  var desk = Desk.new(study_from(`sana {adj|noma} sana {adj|noma} sana`))
  screen = desk.press("sae{right}{up}{left}{enter}")
  expect screen.contains("Ruled 1 case: adjusted. Left 1 that the marks don't fit.")
  expect desk.agreed() == "\{adj|sana noma sana} \{UNDECIDED|noma} sana\n"
}

test "marks have the room that the step has already freed, and undo gives it back" {
  var desk = Desk.new(study_from(`sana {adj|noma} sana {adj|noma} sana`))
  _ = desk.press("sae{right}{enter}")
  expect desk.agreed() == "sana \{adj|noma sana} \{adj|noma sana}\n"
  _ = desk.press("s {down} e1{up}{left}{enter}")
  expect desk.agreed() == "\{adj|sana noma} \{adj|sana noma} sana\n"
  _ = desk.press("u")
  expect desk.agreed() == "sana \{adj|noma sana} \{adj|noma sana}\n"
}

test "each case keeps its own way of storing an accent" {
  var desk = Desk.new(study_from("\{name|M\u{169}thoni}\n\{name|Mu\u{303}thoni}"))
  _ = desk.press("sae,,,,,{enter}")
  expect desk.agreed() == "\{name|M\u{169}}thoni\n\{name|Mu\u{303}}thoni\n"
}

test "A ticks a whole list without moving it, for one step that one undo takes back" {
  var desk = many_lines(30)
  screen = desk.press("s{page_down}{page_down}A")
  expect screen.contains("Ticked 30 cases.") and screen.contains("30 of 30 ticked")
  expect screen.contains(" 0 of 30 ruled")
  expect rows_in(screen) == List.filled_by(13, at => "[x] · t.txt:{18 + at} OTI: Sasa msee.")
  expect desk.highlight_after("").starts_with("[x] · t.txt:27 ")
  expect notice_in(desk.press("1")) == "Ruled 30 cases: amina's version."
  expect desk.press("u").contains(" 0 of 30 ruled")
}

test "A counts only the ticks that it adds, and Space takes one off" {
  var desk = many_lines(30)
  screen = desk.press("2s {down.repeat(28)}A")
  expect screen.contains("Ticked 28 cases.") and screen.contains("29 of 30 ticked")
  expect desk.press("A").contains("Ticked 0 cases.")
  expect desk.highlight_after(" b").starts_with("[ ] · t.txt:30 ")
  expect desk.rulings() == on_lines(1, 1, :second) + on_lines(2, 29, :both)
}

test "leaving the list drops the ticks of A, and a still ticks a screenful" {
  var desk = many_lines(30)
  expect desk.press("{end}s{page_up}{page_up}A").contains("30 of 30 ticked")
  screen = desk.press(escape)
  expect screen.contains("Case 30: t.txt") and screen.contains(" 0 of 30 ruled")
  expect desk.press("s").contains(" 0 of 30 ticked") and desk.press("a").contains("13 of 30 ticked")
}

test "A does nothing in the queue, and leaves a ruled case's tick on" {
  var desk = many_lines(3)
  queue = desk.screen()
  expect desk.press("A") == queue
  screen = desk.press("2s {up} A")
  expect screen.contains("Ticked 1 case.") and screen.contains("3 of 3 ticked")
  _ = desk.press("1")
  expect desk.rulings() == on_lines(1, 3, :first)
}

test "A does nothing while the editor or a page covers the list" {
  var desk = many_lines(3)
  cover = desk.press("s {each("e", "v", "?")}")
  expect desk.press("A") == cover and desk.press(escape).contains("1 of 3 ticked")
}

test "adjusted marks go to the cases that A ticked, in every transcript" {
  line = "Ni \{adj|noma} sana.\n"
  files: List<(Text, Text)> = [
    ("a.txt", line.repeat(10)),
    ("b.txt", "{line.repeat(9)}Ni \{adj|noma} tu.\nNi \{adj|poa} sana.\n"),
  ]
  transcripts =
    files.map(((name, text)) => { Transcript.new(name, researchers(), text, brians_copy(text)) })

  var desk = Desk.new(Study.new(researchers(), transcripts))
  expect desk.press("s{page_down}A").contains("Ticked 20 cases.")
  screen = desk.press("e{right}{enter}")
  expect notice_in(screen) == "Ruled 19 cases: adjusted. Left 1 that the marks don't fit."
  expect screen.contains(" 1 of 20 ticked") and screen.contains("19 of 21 ruled")

  adjusted = "Ni \{adj|noma sana}.\n"
  expect desk.agreed() == adjusted.repeat(10)
  expect agreed.transcript(desk.app.docket, 1)
    == "{adjusted.repeat(9)}Ni \{UNDECIDED|noma} tu.\nNi \{UNDECIDED|poa} sana.\n"
}

test "a step leaves the ticked cases that haven't been shown, and goes to the first of them" {
  var desk = many_lines(30)
  expect desk.press("sA").contains("Ticked 30 cases.")
  screen = desk.press("1")
  expect notice_in(screen) == "Ruled 13 cases: amina's version. Left 17 unseen."
  expect screen.contains("17 of 30 ticked") and desk.rulings() == on_lines(1, 13, :first)
  expect desk.highlight_after("").starts_with("[x] · t.txt:14 ")
  expect desk.press("u").contains(" 0 of 30 ruled")
}

test "a case may be shown after A has ticked it" {
  var desk = many_lines(30)
  expect notice_in(desk.press("sA{page_down}{page_down}b")) == "Ruled 30 cases: both are valid."
}

test "rows that End jumps over aren't shown, even if an earlier list showed them" {
  var desk = many_lines(30)
  screen = desk.press("s{page_down}qs{end}A2")
  expect notice_in(screen) == "Ruled 26 cases: brian's version. Left 4 unseen."
  expect desk.rulings() == on_lines(1, 13, :second) + on_lines(18, 30, :second)
}

test "e adjusts only the ticked cases that have been shown, starting from the first of those" {
  var desk = Desk.new(study_from("Ni \{adj|noma} sana.\n".repeat(29) + `Ni {adj|noma} tu.`))
  editor = desk.press("{end}sAe")
  expect editor.contains("Case 18: t.txt") and editor.contains("for 13 cases")
  screen = desk.press("{right}{enter}")
  expect notice_in(screen)
    == "Ruled 12 cases: adjusted. Left 17 unseen. Left 1 that the marks don't fit."
  expect screen.contains("18 of 30 ticked")
  expect desk.rulings().map(entry => entry.0) == List.filled_by(12, at => CaseId(17 + at))
}

test "if no ticked case has been shown, a key that rules says so and changes nothing" {
  var desk = many_lines(30)
  screen = desk.press("sabqsA{each("1", "2", "b", "x", "e")}")
  expect screen.contains("No ticked case has been on the screen yet.")
  expect screen.contains("17 of 30 ticked") and desk.rulings() == on_lines(1, 13, :both)
}

test "after A, a step rules on just the rows that there was room to show" (
  columns: Columns,
  rows: Rows,
) {
  var desk = many_lines(40, (columns, rows))
  drawn = desk.press("sA").count("[x]")
  _ = desk.press("1")
  expect desk.rulings() == on_lines(1, drawn, :first)
}

test "the help gives the list's keys, in the queue and in the list" {
  var desk = two_transcripts()
  expect desk.press("?").contains("s     list the cases that are like it")
  expect desk.press(page_down).contains("a      tick every open case on the screen")
  list = desk.press("qsa")
  expect desk.press("?").contains("Space  tick or untick") and desk.press("1q") == list
}

test "both ? pages give A, and the list still has 13 rows" {
  var desk = many_lines(30)
  line = "A      tick every open case in the whole list"
  expect desk.press("?{page_down}").contains(line)
  expect rows_in(desk.press("qs")).size == 13 and desk.press("?").contains(line)
}

// Each line has one case, so a row's line number is its case's number.
const sayings = [
  `ni {adj|noma} sana`,
  `NI  {adj|Noma}  SANA`,
  `kwani {adj|noma} sanaa`,
  `{adj|noma}`,
  `ni {adj|noma} {adv|sana}`,
  `ni {adj|poa} sana`,
]

// Runs of keys that often rule on several cases.
const moves: List<List<Text>> = [
  ["s", "a"],
  ["s", " ", down, " "],
  ["s", "A"],
  ["a"],
  ["A"],
  [" "],
  [up],
  [down],
  [page_down],
  [home],
  [end],
  ["1"],
  ["2"],
  ["b"],
  ["x"],
  ["u"],
  [escape],
  [enter],
  ["e"],
  ["e", right, enter],
  ["e", up, left, enter],
  ["e", right, right, ",", "l", enter],
]

// What the senior speaker knows from the screen and her own keys.
type Watcher {
  seen: Set<CaseId> = Set(),
  ticked: Set<CaseId> = Set(),
  history: List<Map<CaseId, Ruling>> = [],
}

fn Watcher.look_at(edit self, screen: Str) {
  if screen.contains("Queue") { (@seen, @ticked) = (Set(), Set()) }
  for row in rows_in(screen) {
    id = case_in(row)
    @seen.add(id)
    if row.starts_with("[x]") { @ticked.add(id) } else { @ticked.swap_remove(id) }
  }
}

// The words and the label of each adjusted mark.
fn gist(ruling: Ruling?) -> List<Text>? {
  some(:adjusted(marks)) = ruling else return none
  marks.map(mark => "{mark.label} {squeezed(mark.phrase).lower_ascii()}")
}

test "a step changes only cases that were seen and ticked, all one way, and undo retraces each" (
  lines: [u8; 10],
  choices: List<u8>,
) {
  study = study_from(lines.map(line => sayings[line % sayings.size]).join("\n"))
  var desk = Desk.new(copy study, (80, 14)), watcher = Watcher {}
  for key in ["s"] + choices.first_items(25).flat_map(choice => moves[choice % moves.size]) {
    (was, checklist, draft) = (desk.app.docket, desk.app.checklist, desk.app.draft)
    selected = desk.app.selected() else panic("there are cases")
    screen = desk.press(key)
    now = copy desk.app.docket.rulings
    chosen = if checklist is none {
      [selected]
    } else {
      watcher.ticked.intersection(watcher.seen).keys().sorted()
    }

    changed = List.filled_by(10, id => id).filter(id => now.get(id) != was.rulings.get(id))

    if draft is none and key == "u" {
      expect now == (watcher.history.pop() else was.rulings)
    } else if draft is none and key == "x" {
      expect changed == chosen.filter(id => was.rulings.has(id))
      expect changed.all(id => not now.has(id))
      if not changed.is_empty() { watcher.history.push(was.rulings) }
      if not chosen.is_empty() { watcher.ticked.clear() }
    } else if not chosen.is_empty()
        and if draft is none { key is "1" | "2" | "b" } else { key == enter } {
      left_out = desk.app.checklist?.ticked.keys() else []
      ruled = chosen.filter(id => not left_out.has(id))
      expect changed.all(id => ruled.has(id)) and ruled[0] == chosen[0]
      ruling = now[ruled[0]]
      expect if ruling is :adjusted(_) {
        ruled.all(id => gist(now.get(id)) == gist(ruling))
      } else {
        chosen.all(id => now.get(id) == ruling)
      }

      watcher.history.push(was.rulings)
      watcher.ticked.retain(id => left_out.has(id))
    } else {
      expect changed.is_empty()
    }

    if draft is none and key == "A" and checklist is some(list) {
      watcher.ticked.extend(list.cases.filter(id => not now.has(id)))
      expect screen.contains(" {watcher.ticked.size} of {list.cases.size} ticked")
    }

    watcher.look_at(screen)
  }

  expect markup.read(desk.agreed().char_list()).text == study.transcripts[0].text
  expect saved.decode(study, saved.encode(desk.app.docket)).rulings == desk.app.docket.rulings
}

// `~` stands for a no-break space, and `^` for a thin one.
fn with_odd_spaces(text: Str) -> Text { text.replace("~", "\u{a0}").replace("^", "\u{2009}") }

test "a no-break space hides no earlier ruling or like case" {
  lines = [" ", "~", " ^", ""].map(gap => with_odd_spaces("Ali \{idiom|kula{gap}fare}.\n"))
  var desk = Desk.new(study_from(lines.join("")))
  second = desk.press("1")
  expect second.contains("2 more like it") and second.contains("1× idiom (kula fare)  t.txt:1")

  last = desk.press("sa1")
  expect ["3 of 4 ruled", "Case 4:", "None on this phrase."].all(text => last.contains(text))
  expect desk.agreed().starts_with(lines[..3].join(""))
}

test "adjusted marks are carried across any spacing, which stays as it was typed" {
  gaps = each([" ", "~", "^~"], ["^~", "~", " "]).map(gap => with_odd_spaces(gap))
  var desk = Desk.new(study_from(gaps.map(gap => "Ni \{adj|noma}{gap}sana.\n").join("")))
  expect desk.press("sae{right}{enter}").contains("3 of 3 ruled")
  expect desk.agreed() == gaps.map(gap => "Ni \{adj|noma{gap}sana}.\n").join("")
}

test "a no-break space stays even in the label of a case where both are valid" {
  by_amina = with_odd_spaces(`{idiom|kula~fare} yangu`)
  var desk = Desk.new(study_of(by_amina, with_odd_spaces(`{noun|kula~fare yangu}`)))
  _ = desk.press("b")
  expect desk.agreed() == with_odd_spaces("\{idiom (kula~fare) OR noun|kula~fare yangu}\n")
}

test "each of Unicode's white-space characters is spacing" {
  spaces =
    "\t\n\u{b}\u{c}{enter} \u{85}\u{a0}\u{1680}\u{2000}\u{2001}\u{2002}\u{2003}\u{2004}\u{2005}"
      + "\u{2006}\u{2007}\u{2008}\u{2009}\u{200a}\u{2028}\u{2029}\u{202f}\u{205f}\u{3000}"
  for space in spaces.chars {
    (line, widened) = (`{adj|noma sana} tu.`, `{adj|noma sana tu}.`)
    var desk = Desk.new(study_from("{line}\n{line.replace(" ", "{space}")}"))
    second = desk.press("1")
    expect second.contains("1 more like it") and second.contains("1× adj (noma sana)  t.txt:1")
    _ = desk.press("usae{right}{enter}")
    expect desk.agreed() == "{widened}\n{widened.replace(" ", "{space}")}\n"
  }
}

test "a zero-width space isn't spacing" {
  var desk = Desk.new(study_from("Ali \{idiom|kula fare}.\nAli \{idiom|kula\u{200b}fare}."))
  second = desk.press("1")
  expect second.contains("Case 2:") and second.contains("None on this phrase.")
  expect not second.contains("like it")
}
