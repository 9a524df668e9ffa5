// Reads the two researchers' folders.
import io
import ./study { Refusal, Researchers, Study, Transcript }

pub fn read_study(first: Path, second: Path) -> Study {
  if io.is_same_file(first, second) {
    fail Refusal { message: "FIRST and SECOND are the same folder" }
  }

  names = transcript_names(first)
  other_names = transcript_names(second)
  researchers = researchers_of(first, second)
  check_has_all(researchers.second, other_names, names)
  check_has_all(researchers.first, names, other_names)
  if names.is_empty() {
    fail Refusal { message: "the two folders have no .txt files" }
  }

  transcripts = names.map(name => {
    one = io.read_text("{first}/{name}")
    other = io.read_text("{second}/{name}")
    Transcript.new(name, researchers, one, other)
  })

  Study.new(researchers, transcripts)
}

fn transcript_names(folder: Path) -> List<Text> {
  io.list_names(folder)
    .filter(name => name.lower_ascii().ends_with(".txt") and not name.starts_with("."))
}

// Skipping a transcript that only one researcher has would leave its marks out of the figures.
fn check_has_all(researcher: Str, names: [Text], needed: [Text]) {
  present = Set.of(names)
  if needed.first_where(name => not present.has(name)) is some(name) {
    fail Refusal { message: "{researcher} has no copy of {name}" }
  }
}

// A researcher goes by the name of their folder, unless that doesn't tell them apart.
fn researchers_of(first: Path, second: Path) -> Researchers {
  (one, other) = (folder_name(first), folder_name(second))
  if one == other { return Researchers { first: "first", second: "second" } }
  Researchers { first: one, second: other }
}

fn folder_name(folder: Path) -> Text {
  path = io.real_path(folder)
  path.cut_last('/').1 else path
}
