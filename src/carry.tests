import ./markup
import ./samples { study_of_all }

// Only Amina has marked `from` and `to`, and `adjusted` is the first with other marks. Returns the
// second with those marks, or "left".
fn carried(from: Str, adjusted: Str, to: Str) -> Text {
  study =
    study_of_all([from, to].map(file => ("{file}", text_of(markup.read(file.char_list()).text))))
  expect study.cases.size == 2
  marks = carry_marks(study, 0, markup.read(adjusted.char_list()).marks, 1) else return "left"
  text_of(markup.write(study.transcripts[1].text, marks)).trim_suffix("\n")
}

test "marks go to the same words in the other case's own spelling" {
  (from, wider) = (`Ni {a|noma} sana.`, `{b|Ni noma sana}.`)
  expect carried(from, wider, `Hii NI  {a|Noma}  SANA leo`) == `Hii {b|NI  Noma  SANA} leo`
  expect carried(from, wider, "ni\n\{a|noma}\nsana") == "\{b|ni\nnoma\nsana}"
  expect carried(`{a|kula fare}`, `{v|kula} {n|fare}`, `{a|Kula   fare}`) == `{v|Kula}   {n|fare}`
  expect carried(`{a|noma noma}`, `noma {a|noma}`, `{a|NOMA  noma}`) == `NOMA  {a|noma}`
  expect carried(from, "Ni noma sana.", `{a|noma}`) == "noma"
  expect carried("\{a|ni}\u{a0}tu", "\{a|ni\u{a0}tu}", "\{a|NI}\u{a0}TU") == "\{a|NI\u{a0}TU}"
}

test "an edge inside a word stays between the same letters, however they're stored" {
  (joined, apart) = ("M\u{169}", "Mu\u{303}")
  (one, other) = each((joined, apart), (apart, joined))
  expect carried("\{a|{one}thoni}", "\{a|{one}}thoni", "\{a|{other}thoni}") == "\{a|{other}}thoni"
  expect carried("{one}\{a|ni}", "\{a|{one}ni}", "wa {other}\{a|ni}") == "wa \{a|{other}ni}"
  expect carried(`{a|STRASSE}`, `{a|STRASS}E`, `{a|Straße}`) == `{a|Straß}e`
  expect carried(`{a|STRASSE}`, `{a|STRAS}SE`, `{a|Straße}`) == "left"
}

test "a case is left if its words differ as far as the marks reach" {
  to = each(
    `ni {a|noma} tu sana`,
    `na {a|noma} sana`,
    `ni {a|noma}, sana`,
    `ni {a|noma}sana`,
    `ni{a|noma} sana`,
    `ni {a|noma} sa na`,
    `ni {a|noma} saná`,
    `ni {a|noma}`,
    `{a|noma} sana`,
  )
  expect carried(`ni {a|noma} sana`, each(`{a|ni noma sana}`, `{a|ni no}{b|ma sana}`), to) == "left"
}

test "a case is left if it differs only between the marks" {
  expect carried(`ni {a|noma}`, `{a|ni} {b|noma}`, `ni{a|noma}`) == "left"
  expect carried(`ni tu {a|noma}`, `{a|ni} tu {b|noma}`, `ni ka {a|noma}`) == "left"
}

test "an edge beyond the case doesn't go from the edge of a word to the inside of one" {
  expect carried(`{a|noma} sana`, `{a|noma sana}`, `{a|noma} sanaa`) == "left"
  expect carried(`ni {a|noma}`, `{a|ni noma}`, `kwani {a|noma}`) == "left"
  expect carried(`{a|ni} ng`, `{a|ni ng}`, `{a|ni} ng'ang'a`) == "left"
  expect carried(`{a|ni} sana`, `{a|ni sana}`, `{a|ni} sana' tu`) == `{a|ni sana}' tu`
}

test "an edge that was inside a word, or isn't beyond the case, may fall inside one" {
  expect carried(`{a|noma} sana`, `{a|noma sa}na`, `{a|noma} sasa`) == `{a|noma sa}sa`
  expect carried(`{a|noma} sana`, `{a|noma sa}na`, `{a|noma} sa`) == `{a|noma sa}`
  expect carried(`{a|chill} tu`, `{b|chill tu}`, `ame{a|chill} tu`) == `ame{b|chill tu}`
  expect carried(`ni {a|noma}`, `{b|ni noma}`, `ni {a|noma}ko`) == `{b|ni noma}ko`
}

test "an edge doesn't part a letter from its accent" {
  to = each("\{a|ni} m\u{169}tu", "\{a|ni} mu\u{303}tu")
  expect carried(`{a|ni} mutu`, `{a|ni mu}tu`, to) == "left"
}

// Three ways to write each piece of a transcript.
const spellings = [
  ["a", "A", "a"],
  ["\u{169}", "u\u{303}", "\u{168}"],
  ["ß", "SS", "ss"],
  [",", ",", ","],
  [" b", "  B", "\nb"],
  ["\u{d55c}", "\u{1112}\u{1161}\u{11ab}", "\u{d55c}"],
]

// The pieces from `start` to `end`, which both include, are marked.
fn written(pieces: [Text], start: Int, end: Int) -> Text {
  inside = pieces[start..end + 1].join("")
  phrase = inside.trim_start()
  space = inside[..inside.size - phrase.size]
  "{pieces[..start].join("")}{space}\{a|{phrase}}{pieces[end + 1..].join("")}"
}

test "a mark goes to the same pieces of the same text, however each is written" (
  choices: [(u8, u8, u8); 8],
  edges: [u8; 4],
) {
  ones = choices.map(((piece, way, _)) => "{spellings[piece % 6][way % 3]}")
  others = choices.map(((piece, _, way)) => "{spellings[piece % 6][way % 3]}")
  (start, end) = (Int(edges[0] % 5), 4 + Int(edges[1] % 4))
  (new_start, new_end) = (Int(edges[2] % 5), 4 + Int(edges[3] % 4))
  expect carried(
    written(ones, start, end),
    written(ones, new_start, new_end),
    "Eeh " + written(others, start, end),
  ) == "Eeh " + written(others, new_start, new_end)
}
