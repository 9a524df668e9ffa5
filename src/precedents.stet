// Finds the earlier rulings on a case's phrase. It only reads the docket.
import ./docket { Decision, Docket }
import ./marks { Mark, describe, in_one_line, phrase_key }
import ./study { CaseId }

// The earlier rulings that came out the same way, and are all in force or all set aside.
pub data Precedent {
  outcome: Text,
  // Where the newest of them was made.
  place: Text,
  count: Size = 0,
  // False if they only share a part with this case, as "fare" does with "alikula fare".
  is_whole_phrase: Bool = false,
}

// Rulings on the whole phrase come first, and then the newer before the older. Those that were set
// aside count as the oldest.
pub fn find(docket: Docket, id: CaseId) -> List<Precedent> {
  group = docket.study.group_of(id)
  whole = phrase_key(docket.study.transcript_of(id).phrase(group))
  wanted = Set.of(keys_of(group.first + group.second) + [whole])

  others = docket.rulings.keys().filter(other => other != id)
  earlier = docket.set_aside + others.map(other => docket.decision(other))
  var found = Map<(Text, Bool), Precedent>()
  for at, decision in reverse earlier {
    if not phrases_in(decision).any(phrase => wanted.has(phrase)) { continue }

    is_set_aside = at < docket.set_aside.size
    note = if is_set_aside { ", set aside" } else { "" }
    place = "{decision.transcript}:{decision.line}{note}"
    key = (outcome(decision, phrase_key), is_set_aside)
    edit precedent =
      found.get_or_insert(key, Precedent { outcome: outcome(decision, in_one_line), place })

    precedent.count += 1
    if phrase_key(decision.phrase) == whole { precedent.is_whole_phrase = true }
  }

  found.values().sorted_by(precedent => not precedent.is_whole_phrase)
}

fn phrases_in(decision: Decision) -> List<Text> {
  var phrases = keys_of(decision.first + decision.second) + [phrase_key(decision.phrase)]
  if decision.ruling is :adjusted(adjusted) { phrases.append(keys_of(adjusted)) }
  phrases
}

// Says what was ruled, with each phrase written by `spell`.
fn outcome(decision: Decision, spell: fn(Str) -> Text) -> Text {
  readings = decision.ruling.readings(decision.first, decision.second).map(reading => {
    if reading.is_empty() { return "unmarked ({spell(decision.phrase)})" }
    describe(reading.map(mark => Mark { ..mark, phrase: spell(mark.phrase) }))
  })

  readings.sorted().join(" OR ")
}

fn keys_of(marks: [Mark]) -> List<Text> { marks.map(mark => phrase_key(mark.phrase)) }
