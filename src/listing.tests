import file_details
import system { FakeDisk }

with Fs, Disk, FileInfo, FileControl = FakeDisk.new()

fn list_site() -> Listing { list(io.Folder.open_to_read("site")) }

fn names(entries: [io.Entry]) -> List<Text> { entries.map(entry => entry.name) }

test "whole paths are in the order of their bytes" {
  paths: List<Text> = ["B", "a-b", "a.fan", "a/z", "a0", "b/c/d", "z", "é"]
  for path in reverse paths { Fs.files["site/{path}"] = [] }
  io.make_folders("site/empty")
  expect names(list_site().files) == paths
  expect names(list_site().folders) == ["", "a", "b", "b/c", "empty"]
}

test "a name that isn't UTF-8 has its place by its bytes too" {
  latin = system.decode_file_name([0xc0])
  io.make_folders("site")
  for name in ["é", latin, "z"] { io.save("site/{name}", "") }
  expect names(list_site().files) == ["z", latin, "é"]
}

test "names that start with a dot are ignored, whatever they are and hold" {
  for path in [".a", ".old/b", "c/.d", "c/.e/f", "c./g."] { Fs.files["site/{path}"] = [] }
  file_details.make_symlink("nowhere", "site/.lock")
  file_details.make_pipe("site/.old/pipe", 0o600)
  file_details.chmod("site/.old", 0)
  expect names(list_site().files) == ["c./g."]
  expect names(list_site().folders) == ["", "c", "c."]
}

test "a link is refused, wherever it leads" {
  Fs.files["site/pics/a.gif"] = []
  file_details.make_symlink(if each(true, false) { "a.gif" } else { ".." }, "site/pics/b")
  expect list_site() fails io.Error { path: "site/pics/b", reason: :link, .. }
}

test "a pipe is refused" {
  io.make_folders("site")
  file_details.make_pipe("site/a.fan", 0o600)
  expect list_site() fails io.Error { path: "site/a.fan", reason: :not_file, .. }
}

test "a folder that can't be read isn't taken for an empty one" {
  Fs.files["site/pics/a.gif"] = []
  file_details.chmod("site/pics", 0)
  expect list_site() fails io.Error { reason: :denied, .. }
}
