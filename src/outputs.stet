// The folder OUT, which is the only place that the program writes to.
import io
import ./agreed
import ./docket { Docket }
import ./figures
import ./ledger
import ./saved
import ./study { Refusal, Researchers, Study }

// If rulings.json is a link, reading and saving follow it. That's because its name is written out
// here: a save to a path that's made by `inside`, or has a name from data, refuses a link.
fn rulings_path(out: Path) -> Path { "{out}/rulings.json" }

// If a result is a link, saving refuses it, since it could lead to a researcher's file.
fn result_path(folder: Path, name: Str) -> Path {
  folder.inside(name) else panic("a result has a plain name")
}

fn agreed_folder(out: Path) -> Path { "{out}/agreed" }

pub fn check_apart(out: Path, input: Path) {
  if io.is_within(agreed_folder(out), input) {
    fail Refusal { message: "the results in OUT would be written in a researcher's folder" }
  }
}

// OUT, for as long as this copy of the program holds it. The lock stays with the folder if that's
// moved, and `path` may then lead to one that another copy holds.
pub type OutFolder { path: Path, identity: io.Stat, _lock: io.Lock }

// Two copies of the program would each save over the other's rulings, so only one may hold OUT.
pub fn lock(path: Path) -> OutFolder {
  io.make_folders(path)
  folder = io.Folder.open_to_edit(path)
  held = folder.lock(0s) catch io.Error { reason: :busy, .. } {
    fail Refusal { message: "another copy of the program is using OUT" }
  }

  identity = folder.stat() else fail io.error(path, :missing)
  OutFolder { path, identity, _lock: held }
}

// `target` is what's about to be written there.
fn OutFolder.check_in_place(self, target: Path) {
  claim if succeeds {
    any io.stat(path) returned some(found) {
      path == @path and found.device == @identity.device and found.inode == @identity.inode
    }
  }

  now = io.stat(@path) else fail io.error(target, :missing)
  if not now.is_same_file(@identity) {
    fail Refusal { message: "OUT has been replaced since the program started" }
  }
}

// This goes by name, since an open folder wouldn't follow a rulings.json that's a link.
fn OutFolder.save(self, file: Path, contents: [u8]) {
  claim before io.save(_, _, _) { OutFolder.check_in_place returned _ }

  @check_in_place(file)
  io.save(file, contents)
}

fn OutFolder.make_folder(self, folder: Path) {
  claim before io.make_folders(_, _) { OutFolder.check_in_place returned _ }

  @check_in_place(folder)
  io.make_folders(folder)
}

// This needs no lock and reports nothing, since `read_rulings` then refuses a file that can't be
// read, or that has other names by then.
pub fn saved_researchers(out: Path) -> Researchers? {
  contents = io.read(rulings_path(out)) catch _ { return none }
  saved.researchers_in(contents) catch _ { none }
}

pub fn read_rulings(out: OutFolder, take study: Study) -> Docket {
  // Only a missing file means that there are no rulings. The next save would replace any other.
  claim if succeeds {
    saved.decode returned _ or io.read failed io.Error { reason: :missing, .. }
  }

  contents = io.read(rulings_path(out.path)) catch io.Error { reason: :missing, .. } {
    return Docket.new(study)
  }

  saved.decode(study, contents)
}

pub fn save_rulings(out: OutFolder, docket: Docket) {
  claim if succeeds {
    any io.save(_, contents, _) returned _ { contents == saved.encode(docket) }
  }

  out.save(rulings_path(out.path), saved.encode(docket)) catch io.Error(failure) {
    fail Refusal { message: failure.unquoted() }
  }
}

// These are made afresh from the researchers' files and the rulings each time.
pub fn write_results(out: OutFolder, docket: Docket) {
  out.save(result_path(out.path, "figures.txt"), figures.report(docket.study))
  out.save(result_path(out.path, "marks.csv"), ledger.encode(docket))

  folder = agreed_folder(out.path)
  out.make_folder(folder)
  for at, transcript in docket.study.transcripts {
    out.save(result_path(folder, transcript.name), agreed.transcript(docket, at))
  }
}
