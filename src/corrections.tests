// Saved rulings, while their transcript is corrected between sessions.
import ./docket { Docket, Ruling }
import ./marks { Label, Mark, text_of }
import ./samples { study_from, study_of }
import ./saved
import ./study { CaseId, Study }

fn next_session(docket: Docket, by_amina: Str) -> Docket {
  saved.decode(study_from(by_amina), saved.encode(docket))
}

// The names are of one length, so a line that moves takes another's very position.
type Speaker = kevo | dogo | babu

fn dialog(speakers: [Speaker]) -> Text {
  speakers.map(speaker => "{speaker.name}: \{address|msee}\n").join("")
}

test "no ruling settles another speaker's word, or is lost" (
  before: List<Speaker>,
  after: List<Speaker>,
) {
  // Each ruling's label says whose word it was made about.
  var docket = Docket.new(study_from(dialog(before)))
  for id, speaker in before {
    label: Label = speaker.name
    docket.rule(id, :adjusted([Mark { ..docket.study.group_of(id).first[0], label }]))
  }

  corrected = next_session(docket, dialog(after))
  for id, ruling in corrected.rulings {
    expect ruling is :adjusted([mark]) and mark.label == after[id].name
  }

  expect corrected.rulings.size + corrected.set_aside.size == before.size
  expect next_session(corrected, dialog(before)).rulings == docket.rulings
}

test "of two lines that begin alike, the upper one has the ruling, whichever is put in or taken out" {
  (line, longer) = ("KEVO: \{address|msee}\n", "KEVO: \{address|msee} amefika\n")
  (before, after) = each((line, longer + line), (line + longer, longer))
  var docket = Docket.new(study_from(before))
  docket.rule(0, :first)
  expect next_session(docket, after).rulings == docket.rulings
}

// Next is a slow model, which keeps the whole text that each ruling was made on. Every word has
// four letters and a space, so that positions often coincide.
table Spelling | letters: Str {
  msee         | "msee"
  mzee         | "mzee"
  mutu         | "mũtu"
}

type Marking = unmarked | disputed | one_only
data Word { spelling: Spelling, marking: Marking }

// `narrowed` keeps the word's first two letters, and `widened` takes in the next word.
type Verdict = first | second | both | no_expression | narrowed | widened

// A place is taken modulo the number of words, or of earlier versions.
type Place = Int where 0 <= it <= 5

type Action =
  | rule(Place, Verdict)
  | reopen(Place)
  | put_in(Place, Word)
  | take_out(Place)
  | respell(Place, Spelling)
  | remark(Place, Marking)
  | put_back(Place)

data Made { words: List<Word>, at: Size, verdict: Verdict, is_overruled: Bool = false }

type Model { words: List<Word>, in_force: List<Made> = [], set_aside: List<Made> = [] }

fn marked_up(words: [Word], label: Str, has_one_only: Bool) -> Text {
  words
    .map(word => {
      is_marked = word.marking is :disputed or (word.marking is :one_only and has_one_only)
      if is_marked { "\{{label}|{word.spelling.letters}}" } else { "{word.spelling.letters}" }
    })
    .join(" ")
}

fn Model.study(self) -> Study {
  study_of(marked_up(@words, "address", true), marked_up(@words, "noun", false))
}

fn letters_of(words: [Word]) -> List<Char> {
  words.map(word => word.spelling.letters).join(" ").char_list()
}

fn Made.fits(self, now: [Word]) -> Bool {
  reach = @at * 5 + if @verdict is :widened { 9 } else { 4 }
  letters_of(now).first_items(reach) == letters_of(@words)[..reach]
    and now[@at].marking == @words[@at].marking
}

fn Made.has_room(self, now: [Word]) -> Bool {
  @verdict is not :widened or now[@at + 1].marking is :unmarked
}

fn Model.case_at(self, at: Size) -> CaseId {
  @words[..at].count(word => word.marking is not :unmarked)
}

fn Made.ruling(self) -> Ruling {
  (letters, start) = (letters_of(@words), @at * 5)
  match @verdict {
    :first => :first
    :second => :second
    :both => :both
    :no_expression => :adjusted([])
    :narrowed => :adjusted([Mark.over(letters, start, start + 2, "address")])
    :widened => :adjusted([Mark.over(letters, start, start + 9, "address")])
  }
}

// Does nothing where the screen wouldn't offer the ruling. With no verdict, it opens the case.
fn Model.rule(edit self, edit docket: Docket, at: Size, verdict: Verdict?) {
  if @words[at].marking is :unmarked { return }
  if verdict is some(:widened) and @words.get(at + 1)?.marking != some(:unmarked) { return }

  @in_force.retain(made => made.at != at)
  made = verdict.map(given => Made { words: @words, at, verdict: given })
  docket.rule(@case_at(at), made?.ruling())
  if made is some(new) { @in_force.push(new) }
  @overrule_waiting()
}

fn Model.overrule_waiting(edit self) {
  for edit made in @set_aside {
    if made.fits(@words) and @in_force.any(other => other.at == made.at) {
      made.is_overruled = true
    }
  }
}

fn Model.start_session(edit self) {
  all = @in_force + @set_aside
  @in_force.clear()
  @set_aside.clear()
  for made in all {
    is_open = not @in_force.any(other => other.at == made.at)
    if is_open and not made.is_overruled and made.fits(@words) and made.has_room(@words) {
      @in_force.push(made)
    } else {
      @set_aside.push(made)
    }
  }

  @overrule_waiting()
}

test "a ruling applies just while the text up to it, and its marks, are as they were" (
  actions: List<Action>,
) {
  word = Word { spelling: :msee, marking: :disputed }
  var model = Model { words: [word, word, Word { ..word, marking: :unmarked }, word] }
  var docket = Docket.new(model.study()), versions: List<List<Word>> = [model.words]
  model.rule(edit docket, 0, :first)
  model.rule(edit docket, 1, :widened)
  model.rule(edit docket, 3, :narrowed)

  for action in actions {
    size = model.words.size
    match action {
      :rule(place, verdict) => model.rule(edit docket, place % size, verdict)
      :reopen(place) => model.rule(edit docket, place % size, none)
      :put_in(place, new) => model.words.insert(place % (size + 1), new)
      :take_out(place) => if size > 1 { _ = model.words.remove(place % size) }
      :respell(place, spelling) => model.words[place % size].spelling = spelling
      :remark(place, marking) => model.words[place % size].marking = marking
      :put_back(place) => model.words = versions[place % versions.size]
    }

    if action is :rule(_, _) | :reopen(_) { continue }

    versions.push(model.words)
    model.start_session()
    docket = saved.decode(model.study(), saved.encode(docket))
    expect docket.rulings.keys() == model.in_force.map(made => model.case_at(made.at))
    expect docket.rulings.values() == model.in_force.map(made => made.ruling())
    expect docket.set_aside.map(each => each.ruling) == model.set_aside.map(made => made.ruling())
  }
}

// Next is one case that's ruled on again and again, as the two words after it change.
type Reach = Int where 0 <= it <= 2
type Turn = rule(Reach) | reopen | correct(is_first_changed: Bool, is_second_changed: Bool)

fn line_with(is_first_changed: Bool, is_second_changed: Bool) -> Text {
  first = if is_first_changed { "yule" } else { "huyu" }
  second = if is_second_changed { "jana" } else { "sasa" }
  "\{address|msee} {first} {second}"
}

test "the senior speaker's last word on a case stands, in every later session" (turns: List<Turn>) {
  var line = line_with(false, false)
  var docket = Docket.new(study_from(line))

  // Each ruling is one mark from the start of the line, with a label of its own.
  var standing = List<Mark>(), latest: Mark? = none
  for at, turn in turns {
    if turn is :correct(is_first_changed, is_second_changed) {
      line = line_with(is_first_changed, is_second_changed)
      docket = next_session(docket, line)
    }

    text = copy docket.study.transcripts[0].text
    words = text_of(text)
    if turn is :rule(_) | :reopen {
      // This overrules whatever was said about the words as they are now.
      standing.retain(mark => not words.starts_with(mark.phrase))
      latest = if turn is :rule(reach) { Mark.over(text, 0, 4 + 5 * reach, "r{at}") } else { none }
      if latest is some(mark) { standing.push(mark) }
      docket.rule(0, latest.map(mark => Ruling.adjusted([mark])))
    }

    in_force = docket.rulings.get(0)
    expect in_force is none or (in_force is some(:adjusted([mark])) and standing.has(mark))
    if latest is some(mark) and words.starts_with(mark.phrase) {
      expect in_force == some(:adjusted([mark]))
    }

    // Quitting and starting again changes nothing, and loses nothing.
    restarted = next_session(docket, line)
    expect restarted.rulings == docket.rulings and restarted.set_aside.size == docket.set_aside.size
  }
}

// Last is the text on either side of a mark's end, a character at a time.
table Sign   | typed: Str {
  letter     | "a"
  accent     | "\u{301}"
  apostrophe | "'"
  stop       | "."
  space      | " "
}

fn is_part_of_word(signs: [Sign], at: Size) -> Bool {
  neighbors: List<Int> = if signs.get(at) == some(:apostrophe) { [at - 1, at + 1] } else { [at] }
  neighbors.all(near => signs.get(near) is some(:letter | :accent))
}

fn splits_word(marked: [Sign], rest: [Sign]) -> Bool {
  is_part_of_word(marked + rest, marked.size - 1) and is_part_of_word(marked + rest, marked.size)
}

// The first sign is the case.
fn line_of(signs: [Sign]) -> Text {
  "\{address|{signs[0].typed}}{signs[1..].map(sign => sign.typed).join("")}"
}

test "no correction moves an adjusted end into a word, out of one, or before an accent" (
  taken_in: List<Sign>,
  rest: List<Sign>,
  corrections: List<List<Sign>>,
) {
  marked: List<Sign> = [Sign.letter] + taken_in.first_items(3)
  is_beyond_case = marked.size > 1

  // The editor doesn't stop between a letter and its accent.
  if is_beyond_case and rest is [:accent, ..] { return }

  var docket = Docket.new(study_from(line_of(marked + rest)))
  docket.rule(0, :adjusted([Mark.over(docket.study.transcripts[0].text, 0, marked.size, "verb")]))
  for now in corrections + [rest] {
    docket = next_session(docket, line_of(marked + now))
    is_as_ruled = splits_word(marked, now) == splits_word(marked, rest) and now is not [:accent, ..]
    expect docket.rulings.has(0) == (is_as_ruled or not is_beyond_case)
    expect docket.rulings.size + docket.set_aside.size == 1 and not docket.changed_by_restore
  }
}
