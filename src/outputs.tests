import system { FakeDisk }
import ./samples { study_of }

with Fs, Disk, FileInfo, FileControl = FakeDisk.new()

test "a power cut during a save leaves the old rulings or the new ones" {
  study = study_of(`{n|a} {n|b}`, "a b")
  var docket = Docket.new(copy study)
  io.make_folders("out")
  docket.rule(0, :first)
  save_rulings("out", docket)

  docket.rule(1, :both)
  Disk.power_loss_after = each(0..10)
  var is_saved = true
  save_rulings("out", docket) catch _ { is_saved = false }
  Disk.restart(each(0..10))

  rulings = read_rulings("out", study).rulings.values()
  expect rulings == [:first, :both] or (not is_saved and rulings == [:first])
}
