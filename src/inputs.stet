// Reads the two researchers' folders.
import io
import ./study { Refusal, Researchers, Study, Transcript }

pub fn read_study(first: Path, second: Path) -> Study {
  // No transcript in either folder is skipped.
  claim if succeeds {
    every transcript_names(_) returned names {
      every name in names {
        any transcript in result.transcripts { transcript.name == name }
      }
    }
  }

  claim if succeeds {
    transcript_names(folder: first) returned _ and transcript_names(folder: second) returned _
  }

  if io.is_same_file(first, second) {
    fail Refusal { message: "FIRST and SECOND are the same folder" }
  }

  names = transcript_names(first)
  other_names = transcript_names(second)
  researchers = researchers_of(first, second)
  check_has_all(researchers.second, other_names, names)
  check_has_all(researchers.first, names, other_names)
  if names.is_empty() {
    fail Refusal { message: "the two folders have no .txt files" }
  }

  transcripts = names.map(name => {
    one = io.read_text("{first}/{name}")
    other = io.read_text("{second}/{name}")
    Transcript.new(name, researchers, one, other)
  })

  prove transcripts.size == names.size
    and every i in 0..names.size { transcripts[i].name == names[i] }

  Study.new(researchers, transcripts)
}

fn transcript_names(folder: Path) -> List<Text> {
  claim if succeeds {
    any io.list_names(path) returned names {
      path == folder and every name in names {
        if is_txt_and_not_hidden(name) {
          result.has(name) or is_subfolder(folder, name) returned true
        }
      }
    }
  }

  listed = io.list_names(folder)
  var found = List<Text>()
  for at, entry in listed {
    invariant every name in listed[..at] {
      if is_txt_and_not_hidden(name) { found.has(name) or is_subfolder(folder, name) returned true }
    }

    if is_transcript_name(entry) and not is_subfolder(folder, entry) { found.push(entry) }
  }

  found
}

fn is_transcript_name(name: Str) -> Bool {
  claim result == is_txt_and_not_hidden(name)

  name.lower_ascii().ends_with(".txt") and not name.starts_with(".")
}

spec fn is_txt_and_not_hidden(name: [u8]) -> Bool {
  name is [.., '.', 't' | 'T', 'x' | 'X', 't' | 'T'] and name[0] != '.'
}

fn is_subfolder(folder: Path, name: Str) -> Bool {
  io.stat("{folder}/{name}")?.kind == some(:folder)
}

// Skipping a transcript that only one researcher has would leave its marks out of the figures.
fn check_has_all(researcher: Str, names: [Text], needed: [Text]) {
  claim succeeds == every name in needed { names.has(name) }

  present = Set.of(names)
  if needed.first_where(name => not present.has(name)) is some(name) {
    fail Refusal { message: "{researcher} has no copy of {name}" }
  }
}

// A researcher goes by the name of their folder, unless that doesn't tell them apart.
fn researchers_of(first: Path, second: Path) -> Researchers {
  (one, other) = (folder_name(first), folder_name(second))
  if one == other { return Researchers { first: "first", second: "second" } }
  Researchers { first: one, second: other }
}

fn folder_name(folder: Path) -> Text {
  path = io.real_path(folder)
  path.cut_last('/').1 else path
}
