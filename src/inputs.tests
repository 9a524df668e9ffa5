import file_details
import system { FakeDisk }

with Fs, Disk, FileInfo, FileControl = FakeDisk.new()

type Name = amina | brian | work
type Names = List<Name> where it.size <= 3

// The names go down from the root.
fn make_folder(names: [Name]) -> Path {
  root: Path = "/"
  folder = root.inside(names.map(each => each.name).join("/")) else panic("they're plain names")
  io.make_folders(folder)
  folder
}

fn names_for(first: Path, second: Path) -> (Text, Text) {
  researchers = researchers_of(first, second, () => none)
  (researchers.first, researchers.second)
}

test "each researcher has a name of their own in either order, however deep the folders are" (
  above_one: Names,
  above_other: Names,
  below: Names,
) {
  one = make_folder(above_one + [Name.amina] + below)
  other = make_folder(above_other + [Name.brian] + below)
  expect names_for(one, other) == ("amina", "brian")
  expect names_for(other, one) == ("brian", "amina")
}

test "they're first and second if either path runs out" (above: Names, below: Names) {
  short = make_folder(below + [Name.work])
  long = make_folder(above + [Name.brian] + below + [Name.work])
  expect names_for(short, long) == ("first", "second")
  expect names_for(long, short) == ("first", "second")
}

test "the names come from the real paths, and not from a link's" {
  _ = make_folder([:amina, :work])
  file_details.make_symlink("/amina/work", "hers")
  expect names_for("hers", make_folder([:brian, :work])) == ("amina", "brian")
}
