import ./samples { study_of }

// Draws the first case, and returns the rows.
fn drawn(first: Str, second: Str, size: (Int, Int)) -> List<Text> {
  study = study_of(first, second)
  group = study.group_of(0)
  tracks = [
    Track { title: "1", marks: group.first, style: Style {} },
    Track { title: "2", marks: group.second, style: Style {} },
  ]
  var frame = Frame.new(size)
  draw(edit frame, study.transcripts[0], tracks, group.start)
  frame.text().lines().map(line => "{line.trim_end()}")
}

test "brackets line up under the words, past a tab and wide characters" {
  expect drawn("😂\t\{idiom|alikula fare} a", "😂\t\{verb|alikula} \{loan|fare} a", (40, 3))
    == ["        1  😂 alikula fare a", "1             └idiom─────┘", "2             └verb─┘ └──┘"]
}

test "a mark goes on in the next row" {
  expect drawn("a \{n|noma\nsana}", "a \{n|n}oma\nsana", (40, 6)).first_items(5) == [
    "        1  a noma",
    "1            └n──",
    "2            ╵",
    "        2  sana",
    "1          ─n─┘",
  ]
}

test "a case deep in a long transcript is in the middle, among its neighbors" {
  filler = "poa\n".repeat(5000)
  expect drawn("{filler}\{n|doo}\n{filler}", "{filler}doo\n{filler}", (40, 5)) == [
    "     5000  poa",
    "     5001  doo",
    "1          └n┘",
    "2",
    "     5002  poa",
  ]
}

test "a case is found in a transcript that's all one line" {
  filler = "poa ".repeat(5000)
  expect drawn("{filler}\{n|doo} {filler}", "{filler}doo {filler}", (40, 5))[1].contains("doo")
}

test "reading moves by lines, and stops at either end" {
  text = "ab\ncd\n".char_list()
  expect [1, 3].map(at => next_row(text, at)) == [3, 3]
  expect [4, 2].map(at => previous_row(text, at)) == [2, 0]
}

test "a control character takes one column, so the brackets after it still line up" {
  expect drawn("\x1b[2J \{n|doo}", "\x1b[2J doo", (40, 3))
    == ["        1  ?[2J doo", "1               └n┘", "2"]
}
