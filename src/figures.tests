import ./align { align }
import ./samples { Step, file_with, marks_from, study_of, study_of_all }

test "a small study's figures, worked out by hand" {
  study = study_of(
    `{n|a} {n|b} {v|c} {v|d} {n|e f} {n|g h} {n|i}`,
    `{n|a} {n|b} {v|c} {n|d} {n|e} {n|f} {v|g} h i`,
  )
  expect report(study) == """
    Agreement between amina and brian, from their original versions

    Overlap         92.9%  13 of 14 marks overlap one in the other version
    Edges           57.1%  8 of 14 marks have a match with the same edges
    Edges and kind  42.9%  6 of 14 marks have a match with the same label too
    Kind            75.0%  3 of 4 pairs with the same edges have one label
    Kind, by kappa  0.500  Cohen's kappa for those pairs

    Marks by amina                7
    Marks by brian                7
    Agreements                    3
    Cases                         4
      Same kind, different edges  1
      Same edges, different kind  1
      Different edges and kind    1
      Marked by only one          1

    Label  amina  brian  Agreed  Edges and kind
    n          5      5       2           40.0%
    v          2      2       1           50.0%

    amina said  brian said  Times
    v           n               1

    Transcript  Marks  Cases  Edges   Kind
    t.txt          14      4  57.1%  75.0%

    """
}

test "kappa matches the textbook's example, and can be negative" {
  (yes, no) = (`{y|a}`, `{n|a}`)
  study = study_of(
    yes.repeat(25) + no.repeat(25),
    yes.repeat(20) + no.repeat(5) + yes.repeat(10) + no.repeat(15),
  )
  expect Tally.of(study.transcripts).kappa() == 0.4
  expect report(study_of(`{n|a} {v|b}`, `{v|a} {n|b}`)).contains("-1.000")
}

test "a kappa that rounds to zero has no sign" {
  (yes, no) = (`{y|a}`, `{n|a}`)
  study = study_of(
    yes.repeat(99) + no.repeat(101),
    yes.repeat(49) + no.repeat(50) + yes.repeat(50) + no.repeat(51),
  )
  expect Tally.of(study.transcripts).kappa() is some(kappa) and kappa < 0.0
  expect report(study).lines()[6].words().get(3) == "0.000"
}

test "a figure that's undefined isn't given a number" {
  expect not report(study_of("poa", "poa")).contains("%")
  expect report(study_of(`{n|a}`, `{n|a}`)).contains("Kind, by kappa     n/a")
}

test "the counts match a comparison of every two marks" (ones: List<Step>, others: List<Step>) {
  (first, second) = (marks_from(ones), marks_from(others))
  var tally = Tally {}
  tally.add(align(first, second))
  expect tally.mark_count() == first.size + second.size
  expect tally.agreements() == first.count(mark => second.has(mark))
  expect tally.same_edges()
    == first.count(a => second.any(b => a.start == b.start and a.end == b.end))
  expect tally.overlapping
    == first.count(a => second.any(b => a.start < b.end and b.start < a.end))
      + second.count(a => first.any(b => a.start < b.end and b.start < a.end))
}

// The rest is a slow model of the whole report, which compares every two marks and uses no groups.
data Copies { first: List<Mark>, second: List<Mark> }

fn Copies.pairs(self) -> List<Pair> {
  @first.flat_map(a => {
    @second.filter(b => a.start == b.start and a.end == b.end).map(b => (a.label, b.label))
  })
}

fn overlap_count(marks: [Mark], others: [Mark]) -> Int {
  marks.count(a => others.any(b => a.start < b.end and b.start < a.end))
}

fn plain_percent(part: Int, whole: Int) -> Text {
  if whole == 0 { return "n/a" }
  "{(F64((2000 * part + whole) / (2 * whole)) / 10.0).to_fixed(1)}%"
}

fn plain_kappa(pairs: [Pair]) -> F64? {
  if pairs.all(pair => pair == (pairs[0].0, pairs[0].0)) { return none }
  size = F64(pairs.size)
  observed = F64(pairs.count(pair => pair.0 == pair.1)) / size
  by_chance = F64(pairs.sum(a => pairs.count(b => a.0 == b.1))) / (size * size)
  (observed - by_chance) / (1.0 - by_chance)
}

// Marks that are drawn separately seldom have the same edges, so some transcripts have only those.
type Kind = noun | verb | loan
data Labeled { step: Step, first: Kind, second: Kind }
data Sample { matched: List<Labeled>, first: List<Step>, second: List<Step>, has_same_edges: Bool }

fn Sample.copies(self) -> Copies {
  if not @has_same_edges {
    return Copies { first: marks_from(@first), second: marks_from(@second) }
  }

  var copies = Copies { first: [], second: [] }
  for i, mark in marks_from(@matched.map(each => each.step)) {
    copies.first.push(Mark { ..mark, label: @matched[i].first.name })
    copies.second.push(Mark { ..mark, label: @matched[i].second.name })
  }

  copies
}

test "the report on several transcripts matches the model's" (samples: List<Sample>) {
  all = samples.first_items(3).map(sample => sample.copies())
  study = study_of_all(all.map(copies => (file_with(copies.first), file_with(copies.second))))
  lines = report(study).lines().map(line => line.words().list().join(" "))

  (ones, others) = (all.flat_map(copies => copies.first), all.flat_map(copies => copies.second))
  pairs = all.flat_map(copies => copies.pairs())
  agreed = pairs.count(pair => pair.0 == pair.1)
  overlapping = all.sum(copies => {
    overlap_count(copies.first, copies.second) + overlap_count(copies.second, copies.first)
  })

  shares = [
    ("Overlap", overlapping, ones.size + others.size),
    ("Edges", 2 * pairs.size, ones.size + others.size),
    ("Edges and kind", 2 * agreed, ones.size + others.size),
    ("Kind", agreed, pairs.size),
  ]
  for i, (title, part, whole) in shares {
    expect lines[2 + i].starts_with("{title} {plain_percent(part, whole)} {part} of {whole} ")
  }

  shown = lines[6].words().get(3) else panic("there's no kappa")
  match plain_kappa(pairs) {
    none => expect shown == "n/a"
    some(kappa) => expect shown.to_float() is some(rounded) and (rounded - kappa).abs() < 0.000501
  }

  expect lines[8..12] == [
    "Marks by amina {ones.size}",
    "Marks by brian {others.size}",
    "Agreements {agreed}",
    "Cases {study.cases.size}",
  ]
  for dispute in Dispute.all {
    expect lines.has("{dispute.meaning} {study.cases.count(case => case.dispute == dispute)}")
  }

  var by_labels = List<Text>()
  for label in Kind.all.map(kind => kind.name) {
    (first, second) = (ones.count(a => a.label == label), others.count(b => b.label == label))
    both = pairs.count(pair => pair.0 == label and pair.1 == label)
    if first + second > 0 {
      by_labels.push("{label} {first} {second} {both} {plain_percent(2 * both, first + second)}")
    }
  }

  for pair in Set.of(pairs) {
    if pair.0 != pair.1 {
      by_labels.push("{pair.0} {pair.1} {pairs.count(each => each == pair)}")
    }
  }

  expect lines.filter(line => Kind.from_name(line.cut(' ').0) is not none).sorted()
    == by_labels.sorted()

  for t, copies in all {
    (marks, own) = (copies.first.size + copies.second.size, copies.pairs())
    edges = plain_percent(2 * own.size, marks)
    kind = plain_percent(own.count(pair => pair.0 == pair.1), own.size)
    expect lines.has(
      "{t}.txt {marks} {study.cases.count(case => case.transcript == t)} {edges} {kind}"
    )
  }
}

test "the labels that were confused most often come first" {
  lines = report(study_of(`{n|a} {v|b} {v|c}`, `{v|a} {n|b} {n|c}`)).lines()
  at = lines.find("amina said  brian said  Times") else panic("there's no such table")
  expect lines[at + 1..at + 3] == ["v           n               2", "n           v               1"]
}
