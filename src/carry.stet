// Carries a ruling, with any adjusted marks, from one case to others that are like it.
import unicode
import ./docket { Ruling }
import ./marks { Mark, phrase_key, text_of }
import ./study { CaseId, Study }
import ./words { is_between_letters, is_in_word, is_inside_word }

// Carries a ruling from the first of these cases to each that has its words.
pub fn carry_to_all(study: Study, ruling: Ruling, cases: [CaseId]) -> Map<CaseId, Ruling> {
  claim every id, given in result { cases.has(id) and is_carried(ruling, given) }
  claim ruling is :adjusted(_) or every id in cases { result.has(id) }

  var carried = Map<CaseId, Ruling>()
  for id in cases {
    if carry_ruling(study, cases[0], ruling, id) is some(given) { carried[id] = given }
  }

  carried
}

fn carry_ruling(study: Study, from: CaseId, ruling: Ruling, to: CaseId) -> Ruling? {
  claim if result is none { ruling is :adjusted(_) } else { is_carried(ruling, result) }

  :adjusted(marks) = ruling else return ruling
  :adjusted(try carry_marks(study, from, marks, to))
}

// Whether it's the same ruling, or has the same adjusted marks on another case's words.
pub spec fn is_carried(ruling: Ruling, given: Ruling?) -> Bool {
  :adjusted(marks) = ruling else return given == ruling
  given is some(:adjusted(carried)) and cover_same_words(marks, carried)
}

// Returns the marks at the same place among the same words of the case `to`, or none if its words
// aren't the same. Whether they have room there is up to the Docket.
fn carry_marks(study: Study, from: CaseId, marks: [Mark], to: CaseId) -> List<Mark>? {
  claim if result is some(carried) { cover_same_words(marks, carried) }

  (source, target) = (study.transcript_of(from).text[..], study.transcript_of(to).text[..])
  case = study.group_of(from)
  first = marks.first() else return []

  // The two cases may be spelled with more characters or fewer, so distances are in letters.
  source_start = min(first.start, case.start)
  lead = letters_in(source[source_start..case.start])
  target_start = try back_by(target, study.group_of(to).start, lead)
  var carried = List<Mark>(), source_end = source_start, target_end = target_start
  for mark in marks {
    gap_end = try forward_by(target, target_end, letters_in(source[source_end..mark.start]))
    start = gap_end + try target[gap_end..].find_where(char => not char.is_space())
    end = try forward_by(target, start, letters_in(source[mark.start..mark.end]))
    if key_of(target[start..end]) != phrase_key(mark.phrase) { return none }
    if mark.start < case.start and not suits_edge(source, mark.start, target, start) { return none }
    if mark.end > case.end and not suits_edge(source, mark.end, target, end) { return none }

    carried.push(Mark.over(target, start, end, mark.label))
    (source_end, target_end) = (mark.end, end)
  }

  // The loop has compared only what's inside each mark. This adds what's between them, and before
  // the first one, so that `{a|ni} {b|noma}` isn't carried to "ninoma".
  is_same = key_of(source[source_start..source_end]) == key_of(target[target_start..target_end])
  if is_same { carried } else { none }
}

// Whether each mark has the label of the other's, and its words but for capitals, spacing and how
// an accent is stored.
spec fn cover_same_words(marks: [Mark], carried: [Mark]) -> Bool {
  carried.size == marks.size and every i, mark in marks {
    carried[i].label == mark.label and phrase_key(carried[i].phrase) == phrase_key(mark.phrase)
  }
}

fn key_of(chars: [Char]) -> Text { phrase_key(text_of(chars)) }

// This is the same for any two phrases that have one key. A space is no letter, an accent is one
// however it's stored, and ß is two, as SS is.
fn letters_in(chars: [Char]) -> Size {
  chars.sum(char => unicode.nfd(phrase_key("{char}")).char_count())
}

// Returns none if the text ends first, or that many letters end inside a character.
fn forward_by(text: [Char], from: Size, letters: Size) -> Size? {
  var at = from, passed = 0
  while passed < letters and at < text.size {
    passed += letters_in(text[at..at + 1])
    at += 1
  }

  if passed == letters { at } else { none }
}

fn back_by(text: [Char], from: Size, letters: Size) -> Size? {
  var at = from, passed = 0
  while passed < letters and at > 0 {
    passed += letters_in(text[at - 1..at])
    at -= 1
  }

  if passed == letters { at } else { none }
}

// The marks don't reach what's just outside an edge, so that may go on with the word or the letter.
fn suits_edge(source: [Char], was: Size, target: [Char], at: Size) -> Bool {
  was_word_edge = is_in_word(source, was - 1) != is_in_word(source, was)
  is_between_letters(target, at) and not (was_word_edge and is_inside_word(target, at))
}
