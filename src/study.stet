// The two researchers' work on every transcript, lined up. A Study can't change once it's made, and
// holds no rulings.
import codec
import sha256 { Sha256 }
import ./align { Dispute, Group, Side, align }
import ./marks { Label, is_on, text_of, utf8_of, utf8_of_joins }
import ./markup { Version }

pub data Researchers { first: Text, second: Text }

pub fn Researchers.name(self, side: Side) -> Str {
  match side {
    :first => @first
    :second => @second
  }
}

// What's wrong with the user's files, in a sentence.
pub data Refusal { message: Text }

pub type Transcript {
  pub readonly name: Text,
  pub readonly text: List<Char>,
  pub readonly groups: List<Group>,
  line_ends: List<Size>,
  // For each group, the hash of the text up to its end, so that no fingerprint starts from the top.
  hashes: List<Sha256>,
}
  // No two groups overlap, so no mark is in two of them.
  claim every j in 0..@groups.size {
    every i in 0..j { @groups[i].end <= @groups[j].start }
  }
  claim every group in @groups {
    group.end <= @text.size
      and (every mark in group.first { is_on(mark, @text) })
      and (every mark in group.second { is_on(mark, @text) })
  }
  claim are_hashes_at(@hashes, @text, @groups)

// `first` and `second` are the contents of the two researchers' files.
pub fn Transcript.new(name: Str, researchers: Researchers, first: Str, second: Str) -> Transcript {
  claim if succeeds { result.name == name }
  claim if succeeds {
    result.text == ending_in_break(markup.spelling(with_plain_lines(first).char_list()))
      and result.text == ending_in_break(markup.spelling(with_plain_lines(second).char_list()))
  }

  // The groups hold each researcher's marks, on that researcher's side.
  claim if succeeds {
    result.groups.flat_map(group => group.first)
        == markup.read(with_plain_lines(first).char_list()).marks
      and result.groups.flat_map(group => group.second)
        == markup.read(with_plain_lines(second).char_list()).marks
  }

  one = read_version("{researchers.first}/{name}", first)
  other = read_version("{researchers.second}/{name}", second)
  if one.text != other.text { fail difference(name, researchers, one.text, other.text) }

  var line_ends = List<Size>()
  for at, char in one.text {
    if char == '\n' { line_ends.push(at) }
  }

  groups = align(one.marks, other.marks)
  hashes = hashes_at(one.text, groups)
  Transcript { name, text: one.text, groups, line_ends, hashes }
}

fn hashes_at(text: [Char], groups: [Group]) -> List<Sha256> {
  claim are_hashes_at(result, text, groups)

  var hashes = List<Sha256>(), hash = Sha256.new(), done: Size = 0
  for group in groups {
    invariant done <= text.size and hash.has_input(utf8_of(text[..done]))

    more = text_of(text[done..group.end])
    hash.add(more)
    prove utf8_of(text[..group.end]) == utf8_of(text[..done]) + more.bytes by {
      utf8_of_joins(text[..done], text[done..group.end])
    }

    hashes.push(hash)
    done = group.end
  }

  hashes
}

spec fn are_hashes_at(hashes: [Sha256], text: [Char], groups: [Group]) -> Bool {
  hashes.size == groups.size and every i, group in groups {
    group.end <= text.size and hashes[i].has_input(utf8_of(text[..group.end]))
  }
}

// `end` can't be before that group's end. `group` is a position in `groups`.
pub fn Transcript.fingerprint(self, group: Size, end: Size) -> Text {
  claim end <= @text.size and result == fingerprint_of(@text[..end])

  done = @groups[group].end
  rest = text_of(@text[done..end])
  prove utf8_of(@text[..end]) == utf8_of(@text[..done]) + rest.bytes by {
    utf8_of_joins(@text[..done], @text[done..end])
  }

  proof @hashes[group].digest_after_matches_spec(utf8_of(@text[..done]), rest)
  codec.hex(@hashes[group].digest_with(rest))
}

pub spec fn fingerprint_of(text: [Char]) -> Text { codec.hex_of(sha256.sha256_of(utf8_of(text))) }

// Lines count from 1.
pub fn Transcript.line_at(self, at: Size) -> Size {
  @line_ends.partition_point(end => end < at) + 1
}

pub fn Transcript.phrase(self, group: Group) -> Text { text_of(@text[group.start..group.end]) }

fn read_version(file: Str, contents: Str) -> Version {
  claim if succeeds {
    every mark in result.marks { is_on(mark, result.text) }
  }

  var version = markup.read(with_plain_lines(contents).char_list()) catch e {
    fail Refusal { message: "{file}, line {e.line}, column {e.column}: {e.problem.message}" }
  }

  // This waits until the markup is gone, since the last line break may be inside a mark.
  if version.text.last() is some(last) and last != '\n' { version.text.push('\n') }
  version
}

// Two editors may save the same text with different line endings, or a byte-order mark.
fn with_plain_lines(contents: Str) -> Text {
  claim result == without_byte_order_mark(contents).replace("\r\n", "\n")

  // It changes no letter, accent, punctuation mark or space.
  claim visible_chars(result) == visible_chars(contents)

  body = contents.trim_prefix("\u{feff}")
  proof utf8_chars_join("\u{feff}", body)
  proof utf8_chars_replaced(body, "\r\n", "\n", point => is_visible(point))
  body.replace("\r\n", "\n")
}

spec fn without_byte_order_mark(contents: [u8]) -> [u8] {
  if contents.starts_with("\u{feff}") { contents[3..] } else { contents }
}

spec fn ending_in_break(text: [Char]) -> [Char] {
  if text.size == 0 or text[text.size - 1] == '\n' { text } else { text + ['\n'] }
}

spec fn visible_chars(contents: [u8]) -> [Int] {
  utf8_chars(contents).filter(point => is_visible(point))
}

spec fn is_visible(point: Int) -> Bool { point != '\r' and point != '\n' and point != 0xfeff }

fn difference(name: Str, researchers: Researchers, one: [Char], other: [Char]) -> Refusal {
  var at: Size = 0
  while at < one.size and at < other.size and one[at] == other[at] { at += 1 }

  (line, column) = markup.line_and_column(one, at)
  Refusal {
    message: "{name}, line {line}: the two copies differ in more than their marks. "
      + "{researchers.first} has {excerpt(one, at)}, and {researchers.second} has {excerpt(other, at)}. "
      + "They part at character {column} of that line, not counting markup: "
      + "{code_point(one, at)} against {code_point(other, at)}",
  }
}

fn code_point(text: [Char], at: Size) -> Text {
  char = text.get(at) else return "nothing"
  "U+{Int(char).hex(4).upper_ascii()}"
}

const excerpt_reach = 15

fn excerpt(text: [Char], at: Size) -> Text {
  if at == text.size { return "nothing more" }
  before = text_of(text[..at].last_items(excerpt_reach))
  after = text_of(text[at..].first_items(excerpt_reach))
  "\"{before.cut_last('\n').1 else before}{after.cut('\n').0}\""
}

// A group that needs a ruling. `transcript` and `group` are positions in their lists.
pub data Case { transcript: Size, group: Size, dispute: Dispute }

// A position in a study's `cases`. The user sees it counted from 1.
pub type CaseId = Size

pub type Study {
  pub readonly researchers: Researchers,
  pub readonly transcripts: List<Transcript>,
  // In reading order.
  pub readonly cases: List<Case>,
  // Each label that either researcher has used, sorted.
  pub readonly labels: List<Label>,
}
  // Each group that isn't an agreement is exactly one case, and nothing else is a case.
  claim has_every_dispute(@cases, @transcripts)
  claim has_only_disputes(@cases, @transcripts)
  claim is_in_reading_order(@cases)

spec fn has_every_dispute(cases: [Case], transcripts: [Transcript]) -> Bool {
  every t, transcript in transcripts {
    every g, group in transcript.groups {
      group.dispute() is none or any case in cases { case.transcript == t and case.group == g }
    }
  }
}

spec fn has_only_disputes(cases: [Case], transcripts: [Transcript]) -> Bool {
  every case in cases {
    case.transcript < transcripts.size
      and case.group < transcripts[case.transcript].groups.size
      and transcripts[case.transcript].groups[case.group].dispute() == case.dispute
  }
}

spec fn is_in_reading_order(cases: [Case]) -> Bool {
  every j in 0..cases.size {
    every i in 0..j {
      (cases[i].transcript, cases[i].group) < (cases[j].transcript, cases[j].group)
    }
  }
}

pub fn Study.new(take researchers: Researchers, take transcripts: List<Transcript>) -> Study {
  claim identical(result.transcripts, old transcripts) and result.researchers == old researchers

  cases = cases_in(transcripts)
  labels = labels_in(transcripts)
  Study { researchers, transcripts, cases, labels }
}

fn cases_in(transcripts: [Transcript]) -> List<Case> {
  claim has_every_dispute(result, transcripts)
  claim has_only_disputes(result, transcripts)
  claim is_in_reading_order(result)

  var cases = List<Case>()
  for t, transcript in transcripts {
    for g, group in transcript.groups {
      if group.dispute() is some(dispute) { cases.push(Case { transcript: t, group: g, dispute }) }
    }
  }

  cases
}

fn labels_in(transcripts: [Transcript]) -> List<Label> {
  var labels = Set<Label>()
  for transcript in transcripts {
    for group in transcript.groups {
      for mark in group.first + group.second { labels.add(mark.label) }
    }
  }

  labels.keys().sorted()
}

// Returns none if that group is an agreement.
pub fn Study.case_at(self, transcript: Size, group: Size) -> CaseId? {
  claim every id, case in @cases {
    (result == id) == (case.transcript == transcript and case.group == group)
  }

  claim if result is some(id) { id < @cases.size }
  claim if @transcripts.get(transcript)?.groups.get(group) is some(found) {
    (result is none) == (found.dispute() is none)
  }

  id = @cases.partition_point(case => (case.transcript, case.group) < (transcript, group))
  case = try @cases.get(id)
  if (case.transcript, case.group) == (transcript, group) { id } else { none }
}

pub fn Study.transcript_of(self, id: CaseId) -> read Transcript {
  @transcripts[@cases[id].transcript]
}

pub fn Study.group_of(self, id: CaseId) -> read Group {
  @transcript_of(id).groups[@cases[id].group]
}
