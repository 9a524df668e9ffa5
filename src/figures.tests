import ./align { align }
import ./samples { Step, marks_from, study_of }

test "a small study's figures, worked out by hand" {
  study = study_of(
    `{n|a} {n|b} {v|c} {v|d} {n|e f} {n|g h} {n|i}`,
    `{n|a} {n|b} {v|c} {n|d} {n|e} {n|f} {v|g} h i`,
  )
  expect report(study) == """
    Agreement between amina and brian, from their original versions

    Overlap         92.9%  13 of 14 marks overlap one in the other version
    Edges           57.1%  8 of 14 marks have a match with the same edges
    Edges and kind  42.9%  6 of 14 marks have a match with the same label too
    Kind            75.0%  3 of 4 pairs with the same edges have one label
    Kind, by kappa  0.500  Cohen's kappa for those pairs

    Marks by amina                7
    Marks by brian                7
    Agreements                    3
    Cases                         4
      Same kind, different edges  1
      Same edges, different kind  1
      Different edges and kind    1
      Marked by only one          1

    Label  amina  brian  Agreed  Edges and kind
    n          5      5       2           40.0%
    v          2      2       1           50.0%

    amina said  brian said  Times
    v           n               1

    Transcript  Marks  Cases  Edges   Kind
    t.txt          14      4  57.1%  75.0%

    """
}

test "kappa matches the textbook's example, and can be negative" {
  pairs: List<(Pair, Int)> = [(("y", "y"), 20), (("y", "n"), 5), (("n", "y"), 10), (("n", "n"), 15)]
  expect Tally { pairs: Map.of_pairs(pairs) }.kappa() == 0.4
  expect report(study_of(`{n|a} {v|b}`, `{v|a} {n|b}`)).contains("-1.000")
}

test "a figure that's undefined isn't given a number" {
  expect not report(study_of("poa", "poa")).contains("%")
  expect report(study_of(`{n|a}`, `{n|a}`)).contains("Kind, by kappa     n/a")
}

test "the counts match a comparison of every two marks" (ones: List<Step>, others: List<Step>) {
  (first, second) = (marks_from(ones), marks_from(others))
  var tally = Tally {}
  tally.add(align(first, second))
  expect tally.mark_count() == first.size + second.size
  expect tally.agreements() == first.count(mark => second.has(mark))
  expect tally.same_edges()
    == first.count(a => second.any(b => a.start == b.start and a.end == b.end))
  expect tally.overlapping
    == first.count(a => second.any(b => a.start < b.end and b.start < a.end))
      + second.count(a => first.any(b => a.start < b.end and b.start < a.end))
}
