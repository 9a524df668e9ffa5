// The agreement figures. They're worked out from a Study, which holds no rulings.
import unicode
import ./align { Dispute, Group }
import ./marks { Label, Mark }
import ./study { Study, Transcript }

// One researcher's label and the other's, for two marks with the same edges.
type Pair = (Label, Label)

type Tally {
  first: Map<Label, Int> = Map(),
  second: Map<Label, Int> = Map(),
  pairs: Map<Pair, Int> = Map(),
  cases: Map<Dispute, Int> = Map(),
  // The marks that overlap one in the other version.
  overlapping: Int = 0,
  counted: ProofOnly<List<Group>> = proof_only([]),
}
  claim @first.values().sum() == @counted.sum(group => group.first.size)
  claim @second.values().sum() == @counted.sum(group => group.second.size)
  claim every label: Label {
    (@first.get(label) else 0) == @counted.sum(group => uses_of(label, group.first))
  }
  claim every label: Label {
    (@second.get(label) else 0) == @counted.sum(group => uses_of(label, group.second))
  }
  claim @pairs.values().sum() == @counted.count(group => pair_in(group) is not none)
  claim every pair: Pair {
    (@pairs.get(pair) else 0) == @counted.count(group => pair_in(group) == pair)
  }
  claim @pairs.entry_list().sum(entry => if entry.key.0 == entry.key.1 { entry.value } else { 0 })
    == @counted.count(group => group.dispute() is none)
  claim @cases.values().sum() == @counted.count(group => group.dispute() is not none)
  claim every dispute: Dispute {
    (@cases.get(dispute) else 0) == @counted.count(group => group.dispute() == dispute)
  }
  claim @overlapping == @counted.sum(group => overlapping_in(group))

spec fn uses_of(label: Label, marks: [Mark]) -> Int { marks.count(mark => mark.label == label) }

// The labels of the group's marks, if it's two marks with the same edges.
spec fn pair_in(group: Group) -> Pair? {
  [one] = group.first else return none
  [other] = group.second else return none
  if one.start == other.start and one.end == other.end { (one.label, other.label) } else { none }
}

spec fn overlapping_in(group: Group) -> Int {
  if group.first.size > 0 and group.second.size > 0 {
    group.first.size + group.second.size
  } else {
    0
  }
}

fn Tally.of(transcripts: [Transcript]) -> Tally {
  claim identical(result.counted, transcripts.flat_map(transcript => transcript.groups))

  var tally = Tally {}
  for at, transcript in transcripts {
    invariant identical(tally.counted, transcripts[..at].flat_map(each => each.groups))

    tally.add(transcript.groups)
  }

  tally
}

fn Tally.add(edit self, groups: [Group]) {
  claim identical(@counted, old @counted + groups)

  for at, group in groups {
    invariant identical(@counted, old @counted + groups[..at])

    @add_group(group)
  }
}

fn Tally.add_group(edit self, group: Group) {
  claim identical(@counted, old @counted + [group])

  count_labels(edit @first, group.first)
  count_labels(edit @second, group.second)

  dispute = group.dispute()
  if dispute is some(found) { @cases.get_or_insert(found, 0) += 1 }
  if dispute is not :one_sided { @overlapping += group.first.size + group.second.size }
  if dispute is none or dispute is :kind {
    @pairs.get_or_insert((group.first[0].label, group.second[0].label), 0) += 1
  }

  @counted = proof_only(@counted + [group])
}

fn count_labels(edit counts: Map<Label, Int>, marks: [Mark]) {
  claim counts.values().sum() == (old counts).values().sum() + marks.size
  claim every label: Label {
    (counts.get(label) else 0) == ((old counts).get(label) else 0) + uses_of(label, marks)
  }

  for mark in marks { counts.get_or_insert(mark.label, 0) += 1 }
}

fn Tally.mark_count(self) -> Int {
  claim result == @counted.sum(group => group.first.size) + @counted.sum(group => group.second.size)

  @first.values().sum() + @second.values().sum()
}

fn Tally.same_edges(self) -> Int {
  claim result == @counted.count(group => pair_in(group) is not none)

  @pairs.values().sum()
}

fn Tally.agreements(self) -> Int {
  claim result == @counted.count(group => group.dispute() is none)

  @pairs.map(((one, other), count) => if one == other { count } else { 0 }).sum()
}

// Cohen's kappa. It's undefined if there are no pairs, or if they all have one and the same label.
fn Tally.kappa(self) -> F64? {
  var ones = Map<Label, Int>(), others = Map<Label, Int>()
  for (one, other), count in @pairs {
    ones.get_or_insert(one, 0) += count
    others.get_or_insert(other, 0) += count
  }

  total = @same_edges()
  by_chance = ones.map((label, count) => count * (others.get(label) else 0)).sum()
  if by_chance == total * total { return none }
  F64(total * @agreements() - by_chance) / F64(total * total - by_chance)
}

fn percent(part: Int, whole: Int) -> Text {
  // It's rounded to the nearest tenth, and up from halfway.
  claim if 0 <= part <= whole and whole > 0 {
    any rounded in 0..=1000 {
      -whole < 2 * (rounded * whole - 1000 * part) <= whole
        and result == "{rounded / 10}.{rounded % 10}%"
    }
  }

  if whole == 0 { return "n/a" }
  tenths = part.mul_div(1000, whole, :half_up) else panic("a part is no more than its whole")
  "{tenths / 10}.{tenths % 10}%"
}

pub fn report(study: Study) -> Text {
  tally = Tally.of(study.transcripts)
  heading = "Agreement between {study.researchers.first} and {study.researchers.second}, "
    + "from their original versions\n"
  [
    heading,
    measures(tally),
    totals(study, tally),
    by_label(study, tally),
    confusions(study, tally),
    by_transcript(study),
  ].join("\n")
}

fn measures(tally: Tally) -> Text {
  (marks, pairs, agreed) = (tally.mark_count(), tally.same_edges(), tally.agreements())
  unicode.format_table(
    [
      share("Overlap", tally.overlapping, marks, "marks overlap one in the other version"),
      share("Edges", 2 * pairs, marks, "marks have a match with the same edges"),
      share("Edges and kind", 2 * agreed, marks, "marks have a match with the same label too"),
      share("Kind", agreed, pairs, "pairs with the same edges have one label"),
      [
        "Kind, by kappa",
        tally.kappa().map(kappa => kappa.round_to(3).to_fixed(3)) else "n/a",
        "Cohen's kappa for those pairs",
      ],
    ],
    [:left, :right],
  )
}

fn share(title: Str, part: Int, whole: Int, meaning: Str) -> List<Text> {
  [title, percent(part, whole), "{part} of {whole} {meaning}"]
}

fn totals(study: Study, tally: Tally) -> Text {
  var rows: List<List<Text>> = [
    ["Marks by {study.researchers.first}", "{tally.first.values().sum()}"],
    ["Marks by {study.researchers.second}", "{tally.second.values().sum()}"],
    ["Agreements", "{tally.agreements()}"],
    ["Cases", "{tally.cases.values().sum()}"],
  ]
  for dispute in Dispute.all {
    rows.push(["  {dispute.meaning}", "{tally.cases.get(dispute) else 0}"])
  }

  unicode.format_table(rows, [:left, :right])
}

fn by_label(study: Study, tally: Tally) -> Text {
  researchers = study.researchers
  var rows: List<List<Text>> = [
    ["Label", researchers.first, researchers.second, "Agreed", "Edges and kind"],
  ]
  for label in study.labels {
    (ones, others) = (tally.first.get(label) else 0, tally.second.get(label) else 0)
    agreed = tally.pairs.get((label, label)) else 0
    rows.push([label, "{ones}", "{others}", "{agreed}", percent(2 * agreed, ones + others)])
  }

  unicode.format_table(rows, [:left, :right, :right, :right, :right])
}

// The labels that were given to the same stretch, the commonest first.
fn confusions(study: Study, tally: Tally) -> Text {
  confused = tally.pairs.entry_list().filter(entry => entry.key.0 != entry.key.1)
  if confused.is_empty() { return "No stretch was given two different labels.\n" }

  var rows: List<List<Text>> = [
    ["{study.researchers.first} said", "{study.researchers.second} said", "Times"],
  ]
  for entry in confused.sorted_by(entry => -entry.value) {
    rows.push([entry.key.0, entry.key.1, "{entry.value}"])
  }

  unicode.format_table(rows, [:left, :left, :right])
}

fn by_transcript(study: Study) -> Text {
  var rows: List<List<Text>> = [["Transcript", "Marks", "Cases", "Edges", "Kind"]]
  for transcript in study.transcripts {
    var tally = Tally {}
    tally.add(transcript.groups)
    rows.push([
      transcript.name,
      "{tally.mark_count()}",
      "{tally.cases.values().sum()}",
      percent(2 * tally.same_edges(), tally.mark_count()),
      percent(tally.agreements(), tally.same_edges()),
    ])
  }

  unicode.format_table(rows, [:left, :right, :right, :right, :right])
}
