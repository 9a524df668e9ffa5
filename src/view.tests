// The queue, the editor and the pages. The list is tested in like_cases.tests.
import ./desk { Desk }
import ./docket { Docket }
import ./figures
import ./keys { down, end, enter, escape, left, page_down, right, up }
import ./marks { Mark }
import ./markup
import ./samples { Step, file_with, marks_from, sample_text, study_from, study_of, study_of_all }
import ./saved

const by_amina = """
  KEVO: \{greeting|Niaje} \{address|msee}, Oti \{idiom|alikula fare yangu}.
  SHIKO: Ni \{adjective|noma sana}. Wacha tu\{loan|chill}.
  KEVO: \{address|Msee}, sina doo.
  """

const by_brian = """
  KEVO: \{greeting|Niaje} \{noun|msee}, Oti \{verb|alikula} \{loan|fare} yangu.
  SHIKO: Ni \{adjective|noma} sana. Wacha \{loan|tuchill}.
  KEVO: \{noun|Msee}, sina \{money|doo}.
  """

fn desk_after(keys: Str) -> Desk {
  var desk = Desk.new(study_of(by_amina, by_brian))
  _ = desk.press(keys)
  desk
}

fn screen_after(keys: Str) -> Text {
  var desk = Desk.new(study_of(by_amina, by_brian))
  desk.press(keys)
}

fn app_after(keys: Str) -> App { desk_after(keys).app }
fn rulings_after(keys: Str) -> List<(CaseId, Ruling)> { desk_after(keys).rulings() }

test "the queue lists each case with what's disputed" {
  screen = screen_after("")
  expect screen.contains("kind       msee") and screen.contains("edges+kind alikula fare yangu")
  expect screen.contains("edges      tuchill") and screen.contains("one only   doo")
  expect ["all 6", "edges 2", "kind 2", "edges+kind 1", "one only 1"].all(
    tab => screen.contains(tab)
  )
}

test "Left and Right choose one kind of dispute" {
  expect app_after(right).queue.value == [2, 3]
  expect app_after(right + right + down).selected() == 4
  expect app_after(right + left).queue.size == 6
}

test "a click on a row of the queue chooses that case, and rules on nothing" {
  var desk = Desk.new(study_from(`Sasa {address|msee}, sina {money|doo} ya {place|tao}.`))
  row = desk.screen().lines().find_where(line => line.contains("kind       tao"))
  desk.click(column: 16, row: row else panic("the queue has it"))
  screen = desk.screen()
  expect screen.contains("Case 3:") and screen.contains("0 of 3 ruled")
  _ = desk.press("1")
  expect desk.agreed() == "Sasa \{UNDECIDED|msee}, sina \{UNDECIDED|doo} ya \{place|tao}.\n"
}

test "a case shows both versions under the transcript" {
  screen = screen_after(down)
  expect screen.contains("Case 2: t.txt, line 1")
  expect screen.contains("Different edges and kind: one phrase against 2 parts")
  expect screen.contains("1 amina    idiom (alikula fare yangu)")
  expect screen.contains("2 brian    verb (alikula) + loan (fare)")
  expect screen_after(end).contains("1 amina    unmarked")
}

test "a case says how many others are like it, whether they're ruled or open" {
  expect screen_after("").contains("1 more like it")
  expect screen_after("1111").contains("1 more like it")
  expect not screen_after(down).contains("like it")
}

fn many_parts() -> Desk {
  amina = `{fixed idiom|Oti alikula fare ya mse wa tao}`
  brian = `{proper name|Oti} {Swahili verb|alikula} {English loan|fare} ya `
    + `{term of address|mse} wa {place name|tao}`
  Desk.new(study_of(amina, brian))
}

test "every label is shown when one phrase is set against several short ones" {
  var desk = many_parts()
  screen = desk.screen()
  expect screen.contains("(mse)") and screen.contains("place name (tao)")
}

test "a draft shows the label that's being changed, however many marks come before it" {
  var desk = many_parts()
  expect desk.press("e2" + down.repeat(8) + "l").contains("proper name (tao)")
}

type PartCount = Int where 1 <= it <= 30
type Padding = Int where 0 <= it <= 12
type Columns = Int where 60 <= it <= 120
type Rows = Int where 24 <= it <= 40

test "the senior speaker can read every label of a case, and always the one that's being changed" (
  count: PartCount,
  padding: Padding,
  columns: Columns,
  rows: Rows,
  is_first: Bool,
) {
  // None of these fits in its bracket, or is a part of another.
  labels = List.filled_by(count, i => "<{i}{"x".repeat(padding)}>")
  parts = labels.map(label => "\{{label}|ka}").join(" ")
  whole = "\{idiom|{"ka ".repeat(count).trim()}}"
  study = if is_first { study_of(parts, whole) } else { study_of(whole, parts) }
  var desk = Desk.new(study, (columns, rows))

  // They're all on the first screen, or else on the page that a key there opens.
  var seen = desk.screen()
  if not labels.all(label => seen.contains(label)) {
    expect marks.in_one_line(seen).contains("v view")
    for keys in ["v", page_down, page_down, escape] { seen.add(desk.press(keys)) }
  }

  expect labels.all(label => seen.contains(label))

  var screen = desk.press(if is_first { "e1" } else { "e2" })
  for label in labels {
    expect screen.contains(label) and screen.contains("▲")
    screen = desk.press(down + down)
  }
}

test "] and [ read along the transcript, and another case starts at its own words" {
  start = app_after("").focus
  expect app_after("]").focus > start and app_after("][[").focus < start
  expect app_after("]]" + down).focus == app_after(down).focus
}

test "a study with no cases says so" {
  var desk = Desk.new(study_of(by_amina, by_amina))
  expect desk.press("[]\{}12bxunev" + down).contains("There are no cases here.")
}

test "1, 2 and b rule on a case, and move to the next open one" {
  expect rulings_after("12b") == [(0, :first), (1, :second), (2, :both)]
  expect rulings_after(right + right + "12") == [(0, :first), (4, :second)]
  expect app_after(down + "11111").selected() == 0
  expect screen_after("2").contains("Case 1: brian's version.")
  expect screen_after("2" + up).contains("Ruled: brian's version")
  expect screen_after("111111").contains("Every case in this list has a ruling.")
  expect screen_after("111111").contains("6 of 6 ruled")
}

test "x opens a case again, and n finds it" {
  expect rulings_after("12" + up + "x") == [(0, :first)]
  expect app_after("111" + up + up + "xn").selected() == 3
}

test "u undoes each change in turn, and shows its case" {
  expect rulings_after("1" + up + "2" + up + "xu") == [(0, :second)]
  expect rulings_after("1" + up + "2" + up + "xuu") == [(0, :first)]
  expect app_after("1" + right + "u").selected() == 0
  expect screen_after("1uu").contains("There's nothing to undo.")
}

test "e adjusts a version's edges and label, and Enter rules that way" {
  keys = down + "e" + left + "l"
  expect screen_after(keys).contains("e draft    loan (alikula fare)")
  expect screen_after(keys).contains("└loan──────▲")
  expect rulings_after(keys).is_empty()
  expect screen_after(keys + enter + up).contains("e ruling   loan (alikula fare)")
  expect screen_after(keys + enter + up + "e" + up + ".").contains("e draft    loan (likula fare)")
  expect screen_after(down + "e2" + right).contains("That edge can't go any further.")
}

test "a draft can be canceled, emptied or turned into the other version" {
  expect rulings_after("ex\x1b").is_empty() and app_after("ex\x1b").draft is none
  expect rulings_after("ex{enter}") == [(0, :adjusted([]))]
  expect rulings_after(down + down + "e" + left + enter) == [(2, :second)]
}

test "a draft starts from the case's ruling, or from the version that's asked for" {
  expect screen_after("2" + up + "e").contains("e draft    noun (msee)")
  expect screen_after("2" + up + "e1").contains("e draft    address (msee)")
  expect screen_after("e2").contains("e draft    noun (msee)")
}

test "the queue shows the key that settled each case" {
  screen = screen_after("12bex{enter}")
  expect screen.contains("1 kind       msee") and screen.contains("2 edges+kind alikula")
  expect screen.contains("b edges      noma sana") and screen.contains("e edges      tuchill")
  expect screen.contains("· kind       Msee")
}

test "an earlier ruling is shown beside the next case on its phrase, which stays open" {
  keys = right + right + "1"
  expect screen_after("").contains("None on this phrase.")
  expect screen_after(keys).contains("1× address (msee)  t.txt:1")
  expect screen_after(keys + "e").contains("1× address (msee)  t.txt:1")
  expect rulings_after(keys + enter) == [(0, :first)]
  expect rulings_after(keys + "2") == [(0, :first), (4, :second)]
  expect screen_after(keys + "u" + down).contains("None on this phrase.")
}

test "a long list of earlier rulings scrolls" {
  amina = List.filled_by(9, i => "\{label{i}|poa}").join(" ")
  var desk = Desk.new(study_of(amina, "poa ".repeat(9).trim()))
  expect not desk.press("11111111").contains("1× label0")
  expect desk.press("}}").contains("1× label0")
  expect desk.press("\{\{").contains("1× label7")
}

test "f shows the same figures whatever has been ruled, and takes no rulings" {
  expect screen_after("f").contains("6 of 14 marks have a match with the same edges")
  expect screen_after("12bex{enter}22f") == screen_after("f")
  expect rulings_after("f12b").is_empty() and screen_after("f\x1b") == screen_after("")
}

test "v lists each version's marks, and a draft's, which is still there afterward" {
  screen = screen_after("{end}elv")
  lines = screen.lines().map(line => "{line.trim_prefix("│").trim_suffix("│").trim()}")
  expect lines[1..7] == ["1 amina", "unmarked", "2 brian", "money (doo)", "e draft", "noun (doo)"]
  expect screen_after("{end}elv12b{enter}q") == screen_after("{end}el")
}

test "? lists the keys" {
  expect screen_after("?").contains("record both versions as valid")
  expect screen_after("?q") == screen_after("")
}

// Runs of keys that often reach an adjusted ruling, with the keys of every screen among them.
const moves: List<List<Text>> = [
  ["1"],
  ["2"],
  ["b"],
  ["x"],
  ["u"],
  ["n"],
  ["e"],
  [enter],
  [escape],
  ["l"],
  ["L"],
  [","],
  ["."],
  ["]"],
  ["["],
  ["f"],
  ["v"],
  [up],
  [down],
  [left],
  [right],
  ["e", ".", ".", enter],
  ["e", right, enter],
  ["e", up, ",", ",", enter],
  ["e", "2", up, left, "l", enter],
]

fn marked(steps: [Step]) -> Text { file_with(marks_from(steps.first_items(8))) }

test "no keys change the spelling or the figures, or make a ruling that can't be read back" (
  ones: List<Step>,
  others: List<Step>,
  choices: List<u8>,
) {
  study = study_of(marked(ones), marked(others))
  var desk = Desk.new(copy study, (60, 16))
  for choice in choices.first_items(30) { _ = desk.press(moves[choice % moves.size].join("")) }

  written = markup.read(desk.agreed().char_list())
  expect written.text == sample_text() + ['\n']
  expect figures.report(desk.app.study()) == figures.report(study)
  expect saved.decode(study, saved.encode(desk.app.docket)).rulings == desk.app.docket.rulings
}

test "only a key that rules changes a ruling, and undo retraces every change" (
  ones: List<Step>,
  others: List<Step>,
  choices: List<u8>,
) {
  // The second transcript has the same phrases, so that there are earlier rulings to suggest.
  study = study_of_all([(marked(ones), marked(others)), (marked(others), marked(ones))])
  var desk = Desk.new(copy study, (60, 16))
  var history = List<Map<CaseId, Ruling>>()
  for choice in choices.first_items(30) {
    for key in moves[choice % moves.size] {
      var expected = copy desk.app.docket.rulings
      is_in_queue = desk.app.page is none and desk.app.draft is none
      draft = if desk.app.page is none { copy desk.app.draft } else { none }
      selected = desk.app.selected()
      _ = desk.press(key)

      if key == "u" and is_in_queue {
        if history.pop() is some(earlier) { expected = earlier }
      } else if selected is some(id) {
        if key == "x" and is_in_queue and expected.has(id) {
          history.push(expected)
          _ = expected.swap_remove(id)
        } else if ruling_by(key, is_in_queue, draft?.marks, study.group_of(id)) is some(ruling) {
          history.push(expected)
          expected[id] = ruling
        }
      }

      expect desk.app.docket.rulings == expected
    }
  }

  expect saved.decode(study, saved.encode(desk.app.docket)).rulings == desk.app.docket.rulings
}

fn ruling_by(key: Str, is_in_queue: Bool, draft: List<Mark>?, group: Group) -> Ruling? {
  if key == enter and draft is some(drafted) {
    if drafted == group.first { return :first }
    return if drafted == group.second { :second } else { :adjusted(drafted) }
  }

  match key {
    "1" if is_in_queue => :first
    "2" if is_in_queue => :second
    "b" if is_in_queue => :both
    else => none
  }
}

test "every screen can be drawn at any size" (columns: u8, rows: u8) {
  var desk = Desk.new(study_of(by_amina, by_brian), (Int(columns), Int(rows)))
  for keys in ["1", "e", "v", "q", "{right}{enter}", "f"] { _ = desk.press(keys) }
}

// Each line has a case of each kind.
fn mixed_lines(count: Size) -> App {
  amina = `OTI: Sasa {address|msee}, ni {adj|noma sana} na {idiom|kula fare} kwa {place|tao}.`
  brian = `OTI: Sasa {noun|msee}, ni {adj|noma} sana na {verb|kula} {loan|fare} kwa tao.`
  App.new(Docket.new(study_of("{amina}\n".repeat(count), "{brian}\n".repeat(count))))
}

fn top_row(take app: App, columns: Int, keys: Str = "") -> Text {
  var desk = Desk.showing(app, (columns, 24))
  desk.press(keys).lines()[0].trim_end()
}

// The row has a column to spare at each end.
fn row_of(tabs: Str, progress: Str, columns: Int) -> Text {
  " {tabs}{progress.pad_start(columns - 2 - tabs.size)}"
}

test "the top row gives up counts, and then tabs, to keep its numbers apart" {
  (app, progress) = (mixed_lines(1557), "0 of 6228 ruled")
  for (columns, keys, tabs) in [
    (80, "", "all 6228   edges   kind   edges+kind   one only"),
    (80, right, "all   edges 1557   kind   edges+kind   one only"),
    (120, "", "all 6228   edges 1557   kind 1557   edges+kind 1557   one only 1557"),
    (60, "", "all 6228"),
    (60, right, "edges 1557"),
    (20, "", ""),
  ] {
    expect top_row(app, columns, keys) == row_of(tabs, progress, columns)
  }
}

test "the top row makes room as the number that are ruled grows" {
  app = mixed_lines(200)
  expect top_row(app, 80)
    == " all 800   edges 200   kind 200   edges+kind 200   one only 200  0 of 800 ruled"
  expect top_row(app, 80, "s{page_down.repeat(15)}A1")
    == row_of("all 800   edges   kind   edges+kind   one only", "200 of 800 ruled", 80)
}

const tab_names = ["all", "edges", "kind", "edges+kind", "one only"]

test "at any width the top row cuts nothing, shows what fits, and takes arrows and clicks" {
  (lines, ruled) = each((0, 0), (3, 10), (25, 1))
  columns = each(1..=84)
  var desk = Desk.showing(mixed_lines(lines), (columns, 24))
  _ = desk.press("1".repeat(ruled))
  progress = "{ruled} of {4 * lines} ruled"

  for (keys, chosen) in [(left, 0), (right.repeat(5), 4), (left, 3), (left + left, 1), (right, 2)] {
    screen = desk.press(keys)
    row = screen.lines()[0]
    expect desk.app.filter == filters[chosen]

    names = tab_names.map(name => "{name}")
    counted = names.map(name => "{name} {if name == "all" { 4 * lines } else { lines }}")
    forms: List<List<Text>> = [
      counted,
      names[..chosen] + [counted[chosen]] + names[chosen + 1..],
      [counted[chosen]],
    ]
    tabs = forms.first_where(form => " {form.join("   ")}  {progress} ".size <= columns) else {
      expect row.trim() == if progress.size <= columns { progress } else { "" }
      continue
    }

    expect row.trim_end() == row_of(tabs.join("   "), progress, columns)
    for tab in tabs {
      var clicked = Desk.showing(desk.app, (columns, 24))
      column = "  {row}".find_bytes("   {tab}  ") else panic("it's shown")
      clicked.click(column, row: 0)
      expect (clicked.app.filter?.title else "all") == tab.trim_chars(ascii_set(" 0123456789"))
    }
  }
}
