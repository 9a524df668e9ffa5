// The folder OUT, which is the only place that the program writes to.
import io
import ./agreed
import ./docket { Docket }
import ./figures
import ./ledger
import ./saved
import ./study { Refusal, Researchers, Study }

pub fn check_apart(out: Path, input: Path) {
  if io.is_within("{out}/agreed", input) {
    fail Refusal { message: "the results in OUT would be written in a researcher's folder" }
  }
}

// Two copies of the program would each save over the other's rulings, so only one may hold OUT.
pub fn lock(out: Path) -> io.Lock {
  io.make_folders(out)
  io.lock("{out}/", 0s) catch io.Error { reason: :busy, .. } {
    fail Refusal { message: "another copy of the program is using OUT" }
  }
}

// This needs no lock and reports nothing, since `read_rulings` then refuses a file that can't be
// read, or that has other names by then.
pub fn saved_researchers(out: Path) -> Researchers? {
  contents = io.read("{out}/rulings.json") catch _ { return none }
  saved.researchers_in(contents) catch _ { none }
}

pub fn read_rulings(out: Path, take study: Study) -> Docket {
  // Only a missing file means that there are no rulings. The next save would replace any other.
  claim if succeeds {
    saved.decode returned _ or io.read failed io.Error { reason: :missing, .. }
  }

  contents = io.read("{out}/rulings.json") catch io.Error { reason: :missing, .. } {
    return Docket.new(study)
  }

  saved.decode(study, contents)
}

pub fn save_rulings(out: Path, docket: Docket) {
  claim if succeeds {
    any io.save(_, contents, _) returned _ { contents == saved.encode(docket) }
  }

  io.save("{out}/rulings.json", saved.encode(docket))
}

// These are made afresh from the researchers' files and the rulings each time.
pub fn write_results(out: Path, docket: Docket) {
  io.save(file_in(out, "figures.txt"), figures.report(docket.study))
  io.save(file_in(out, "marks.csv"), ledger.encode(docket))
  io.make_folders("{out}/agreed")
  for at, transcript in docket.study.transcripts {
    io.save("{out}/agreed/{transcript.name}", agreed.transcript(docket, at))
  }
}

// Saving to this path refuses a link, which could lead to a researcher's file.
fn file_in(out: Path, name: Str) -> Path { out.inside(name) else panic("it's a plain name") }
