import file_details
import system { FakeDisk }

with Fs, Disk, FileInfo, FileControl = FakeDisk.new()

test "a picture that's half saved when its turn comes isn't counted as empty" {
  Fs.files["site/a.fan"] = []
  Fs.files["site/pic.gif"] = List.filled(900_000, u8(0))
  site = Site.open("site")
  io.open_to_write("site/pic.gif").resize(0)
  expect site.measure() fails io.Error { path: "site/pic.gif", reason: :changed, .. }
}

test "a search for a file goes on past a hidden folder that may not be read" {
  for path in ["site/.a/b", "site/.c/d", "outside"] { Fs.files[path] = [] }
  file_details.chmod("site/.a", each(0, 0o400))
  site = Site.open("site")
  expect site.holds_anywhere(io.open("site/.c/d").stat())
  expect not site.holds_anywhere(io.open("outside").stat())
}
