import system { FakeDisk }

with Fs, Disk, FileInfo, FileControl = FakeDisk.new()

test "a power cut during a save leaves the old work or the new" {
  (earlier, later) = (Artwork(1, 1), Artwork(2, 2))
  save("art", earlier, earlier)
  Disk.power_loss_after = each(0..12)
  var is_saved = true
  save("art", later, earlier) catch _ { is_saved = false }
  Disk.restart(each(0..10))
  found = load("art")
  expect found == later or (not is_saved and found == earlier)
}
