import system { FakeDisk }

with Fs, Disk, FileInfo, FileControl = FakeDisk.new()

test "a picture that's half saved when its turn comes isn't counted as empty" {
  Fs.files["site/a.fan"] = []
  Fs.files["site/pic.gif"] = List.filled(900_000, u8(0))
  site = Site.open("site")
  io.open_to_write("site/pic.gif").resize(0)
  expect site.measure() fails io.Error { path: "site/pic.gif", reason: :changed, .. }
}
