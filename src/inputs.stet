// Reads the two researchers' folders.
import io
import ./study { Refusal, Researchers, Study, Transcript }

pub fn read_study(first: Path, second: Path, take researchers: Researchers) -> Study {
  // No transcript in either folder is skipped.
  claim if succeeds {
    every transcript_names(_) returned names {
      every name in names {
        any transcript in result.transcripts { transcript.name == name }
      }
    }
  }

  claim if succeeds {
    transcript_names(folder: first) returned _ and transcript_names(folder: second) returned _
  }

  if io.is_same_file(first, second) {
    fail Refusal { message: "FIRST and SECOND are the same folder" }
  }

  names = transcript_names(first)
  other_names = transcript_names(second)
  check_has_all(researchers.second, other_names, names)
  check_has_all(researchers.first, names, other_names)
  if names.is_empty() {
    fail Refusal { message: "the two folders have no .txt files" }
  }

  transcripts = names.map(name => {
    one = io.read_text("{first}/{name}")
    other = io.read_text("{second}/{name}")
    Transcript.new(name, researchers, one, other)
  })

  prove transcripts.size == names.size
    and every i in 0..names.size { transcripts[i].name == names[i] }

  Study.new(researchers, transcripts)
}

fn transcript_names(folder: Path) -> List<Text> {
  claim if succeeds {
    any io.list_names(path) returned names {
      path == folder and every name in names {
        if is_txt_and_not_hidden(name) {
          result.has(name) or is_subfolder(folder, name) returned true
        }
      }
    }
  }

  listed = io.list_names(folder)
  var found = List<Text>()
  for at, entry in listed {
    invariant every name in listed[..at] {
      if is_txt_and_not_hidden(name) { found.has(name) or is_subfolder(folder, name) returned true }
    }

    if is_transcript_name(entry) and not is_subfolder(folder, entry) { found.push(entry) }
  }

  found
}

fn is_transcript_name(name: Str) -> Bool {
  claim result == is_txt_and_not_hidden(name)

  name.lower_ascii().ends_with(".txt") and not name.starts_with(".")
}

spec fn is_txt_and_not_hidden(name: [u8]) -> Bool {
  name is [.., '.', 't' | 'T', 'x' | 'X', 't' | 'T'] and name[0] != '.'
}

fn is_subfolder(folder: Path, name: Str) -> Bool {
  io.stat("{folder}/{name}")?.kind == some(:folder)
}

// Skipping a transcript that only one researcher has would leave its marks out of the figures.
fn check_has_all(researcher: Str, names: [Text], needed: [Text]) {
  claim succeeds == every name in needed { names.has(name) }

  present = Set.of(names)
  if needed.first_where(name => not present.has(name)) is some(name) {
    fail Refusal { message: "{researcher} has no copy of {name}" }
  }
}

// The researchers go by the first two names that differ, going up from their folders. `saved_as`
// returns the names that any rulings were saved under.
pub fn researchers_of(first: Path, second: Path, saved_as: fn() -> Researchers?) -> Researchers {
  (ones, others) = (names_upward(first), names_upward(second))
  unnamed = Researchers { first: "first", second: "second" }
  if ones.first() == others.first() and saved_as() == unnamed { return unnamed }

  for step, one in ones {
    other = others.get(step) else break
    if one != other { return Researchers { first: one, second: other } }
  }

  unnamed
}

// The folder's own name, then its parent's, and so on.
fn names_upward(folder: Path) -> List<Text> {
  io.real_path(folder).trim_prefix("/").split('/').map(name => "{name}").reversed()
}
