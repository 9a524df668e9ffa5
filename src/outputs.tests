import file_details
import system { FakeDisk }
import ./samples { study_of }

with Fs, Disk, FileInfo, FileControl = FakeDisk.new()

test "a power cut during a save leaves the old rulings or the new ones" {
  study = study_of(`{n|a} {n|b}`, "a b")
  var docket = Docket.new(copy study)
  out = lock("out")
  docket.rule(0, :first)
  save_rulings(out, docket)

  docket.rule(1, :both)
  Disk.power_loss_after = each(0..10)
  var is_saved = true
  save_rulings(out, docket) catch _ { is_saved = false }
  Disk.restart(each(0..10))

  rulings = read_rulings(out, study).rulings.values()
  expect rulings == [:first, :both] or (not is_saved and rulings == [:first])
}

test "a link among the results doesn't lead them into a researcher's file" {
  io.make_folders("out/amina")
  io.make_folders("out/agreed")
  io.save("out/amina/t.txt", `{n|a}`)
  match each("figures", "marks", "agreed") {
    "figures" => file_details.make_symlink("amina/t.txt", "out/figures.txt")
    "marks" => file_details.make_symlink("amina/t.txt", "out/marks.csv")
    else => file_details.make_symlink("../amina/t.txt", "out/agreed/t.txt")
  }

  expect write_results(lock("out"), Docket.new(study_of(`{n|a}`, "a"))) fails io.Error {
    reason: :denied,
    ..,
  }

  expect io.read_text("out/amina/t.txt") == `{n|a}`
}
