// The agreement figures. They're worked out from a Study, which holds no rulings.
import unicode
import ./align { Dispute, Group }
import ./marks { Label }
import ./study { Study }

// One researcher's label and the other's, for two marks with the same edges.
type Pair = (Label, Label)

data Tally {
  first: Map<Label, Int> = Map(),
  second: Map<Label, Int> = Map(),
  pairs: Map<Pair, Int> = Map(),
  cases: Map<Dispute, Int> = Map(),
  // The marks that overlap one in the other version.
  overlapping: Int = 0,
}

fn Tally.add(edit self, groups: [Group]) {
  for group in groups {
    for mark in group.first { @first.increment(mark.label) }
    for mark in group.second { @second.increment(mark.label) }

    dispute = group.dispute()
    if dispute is some(found) { @cases.increment(found) }
    if dispute is not :one_sided { @overlapping += group.first.size + group.second.size }
    if dispute is none or dispute is :kind {
      for i, mark in group.first { @pairs.increment((mark.label, group.second[i].label)) }
    }
  }
}

fn Tally.mark_count(self) -> Int { @first.values().sum() + @second.values().sum() }

fn Tally.pairs_where(self, test: fn(Label, Label) -> Bool) -> Int {
  @pairs.map(((one, other), count) => if test(one, other) { count } else { 0 }).sum()
}

fn Tally.same_edges(self) -> Int { @pairs.values().sum() }
fn Tally.agreements(self) -> Int { @pairs_where((one, other) => one == other) }

// Cohen's kappa. It's undefined if there are no pairs, or if they all have one and the same label.
fn Tally.kappa(self) -> F64? {
  var ones = Map<Label, Int>(), others = Map<Label, Int>()
  for (one, other), count in @pairs {
    ones.get_or_insert(one, 0) += count
    others.get_or_insert(other, 0) += count
  }

  total = @same_edges()
  by_chance = ones.map((label, count) => count * (others.get(label) else 0)).sum()
  if by_chance == total * total { return none }
  F64(total * @agreements() - by_chance) / F64(total * total - by_chance)
}

fn percent(part: Int, whole: Int) -> Text {
  if whole == 0 { return "n/a" }
  tenths = part.mul_div(1000, whole, :half_up) else panic("a part is no more than its whole")
  "{tenths / 10}.{tenths % 10}%"
}

pub fn report(study: Study) -> Text {
  var tally = Tally {}
  for transcript in study.transcripts { tally.add(transcript.groups) }

  heading = "Agreement between {study.researchers.first} and {study.researchers.second}, "
    + "from their original versions\n"
  [
    heading,
    measures(tally),
    totals(study, tally),
    by_label(study, tally),
    confusions(study, tally),
    by_transcript(study),
  ].join("\n")
}

fn measures(tally: Tally) -> Text {
  (marks, pairs, agreed) = (tally.mark_count(), tally.same_edges(), tally.agreements())
  unicode.format_table(
    [
      share("Overlap", tally.overlapping, marks, "marks overlap one in the other version"),
      share("Edges", 2 * pairs, marks, "marks have a match with the same edges"),
      share("Edges and kind", 2 * agreed, marks, "marks have a match with the same label too"),
      share("Kind", agreed, pairs, "pairs with the same edges have one label"),
      [
        "Kind, by kappa",
        tally.kappa().map(kappa => kappa.to_fixed(3)) else "n/a",
        "Cohen's kappa for those pairs",
      ],
    ],
    [:left, :right],
  )
}

fn share(title: Str, part: Int, whole: Int, meaning: Str) -> List<Text> {
  [title, percent(part, whole), "{part} of {whole} {meaning}"]
}

fn totals(study: Study, tally: Tally) -> Text {
  var rows: List<List<Text>> = [
    ["Marks by {study.researchers.first}", "{tally.first.values().sum()}"],
    ["Marks by {study.researchers.second}", "{tally.second.values().sum()}"],
    ["Agreements", "{tally.agreements()}"],
    ["Cases", "{tally.cases.values().sum()}"],
  ]
  for dispute in Dispute.all {
    rows.push(["  {dispute.meaning}", "{tally.cases.get(dispute) else 0}"])
  }

  unicode.format_table(rows, [:left, :right])
}

fn by_label(study: Study, tally: Tally) -> Text {
  researchers = study.researchers
  var rows: List<List<Text>> = [
    ["Label", researchers.first, researchers.second, "Agreed", "Edges and kind"],
  ]
  for label in study.labels {
    (ones, others) = (tally.first.get(label) else 0, tally.second.get(label) else 0)
    agreed = tally.pairs.get((label, label)) else 0
    rows.push([label, "{ones}", "{others}", "{agreed}", percent(2 * agreed, ones + others)])
  }

  unicode.format_table(rows, [:left, :right, :right, :right, :right])
}

// The labels that were given to the same stretch, the commonest first.
fn confusions(study: Study, tally: Tally) -> Text {
  confused = tally.pairs.entry_list().filter(entry => entry.key.0 != entry.key.1)
  if confused.is_empty() { return "No stretch was given two different labels.\n" }

  var rows: List<List<Text>> = [
    ["{study.researchers.first} said", "{study.researchers.second} said", "Times"],
  ]
  for entry in confused.sorted_by(entry => -entry.value) {
    rows.push([entry.key.0, entry.key.1, "{entry.value}"])
  }

  unicode.format_table(rows, [:left, :left, :right])
}

fn by_transcript(study: Study) -> Text {
  var rows: List<List<Text>> = [["Transcript", "Marks", "Cases", "Edges", "Kind"]]
  for transcript in study.transcripts {
    var tally = Tally {}
    tally.add(transcript.groups)
    rows.push([
      transcript.name,
      "{tally.mark_count()}",
      "{tally.cases.values().sum()}",
      percent(2 * tally.same_edges(), tally.mark_count()),
      percent(tally.agreements(), tally.same_edges()),
    ])
  }

  unicode.format_table(rows, [:left, :right, :right, :right, :right])
}
