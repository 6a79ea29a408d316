import file_details
import system { FakeDisk }

with Fs, Disk, FileInfo, FileControl = disk_with_site()

fn disk_with_site() -> FakeDisk {
  var disk = FakeDisk.new()
  for path in ["a.fan", "pics/b.gif", ".old/c"] { disk.files["top/site/{path}"] = [] }
  disk
}

fn check_target(target: Path) {
  var guard = Guard()
  check(Site.open("top/site"), target, edit guard)
}

fn refusal_of(target: Path) -> Refusal? {
  check_target(target) catch Refusal(refusal) { return refusal }
  none
}

test "the output may be missing, or hold the site's files, empty folders and hidden names" {
  expect refusal_of("upload") is none
  for path in ["a.fan", ".git/config", "old/.keep"] { Fs.files["upload/{path}"] = [] }
  file_details.make_symlink("a.fan", "upload/.link")
  expect refusal_of("upload") is none
}

test "a folder whose name only starts like the site's is another folder" {
  expect refusal_of("top/site2") is none
  expect refusal_of("top/sit") is none
}

test "the output can't be in the site, by any route" {
  file_details.make_symlink("top/site", "link")
  start = each("top/site", "link", "link/../site", "top/site/pics/..")
  target = system.any_path(start + each("", "/", "/pics", "/.old", "/new/newer"))
  expect check_target(target) fails Refusal { objection: :in_site, .. }
}

test "the site can't be in the output" {
  expect check_target(system.any_path(each("top", ".", "top/site/.."))) fails Refusal {
    culprit: "top/site",
    objection: :holds_site,
  }
}

test "a folder of the site's is known by its identity, as if it were mounted in the output" {
  site = Site.open("top/site")
  io.make_folders("upload")
  mounted = site.listing.folders[each(0, 1)].stat
  held = Listing { folders: [io.Entry { name: each("", "pics"), stat: mounted }] }
  expect check_contents(site.listing, held, io.Folder.open_to_read("upload")) fails Refusal {
    objection: :in_site,
    ..,
  }
}

test "a file that the site doesn't have is refused" {
  culprit = "upload/" + each("pics/stale.gif", "b.gif", "A.FAN", "pics")
  Fs.files[culprit] = []
  expect refusal_of("upload") == Refusal { culprit, objection: :stray_file }
}

test "a folder can't stand where a file has to go" {
  io.make_folders("upload/a.fan")
  expect check_target("upload") fails Refusal {
    culprit: "upload/a.fan",
    objection: :folder_for_file,
  }
}

test "a link in the output is refused, even with the name of one of the site's files" {
  io.make_folders("upload")
  file_details.make_symlink("../top/site/a.fan", "upload/a.fan")
  expect check_target("upload") fails io.Error { path: "upload/a.fan", reason: :link, .. }
}

test "the output has to be a folder" {
  Fs.files["upload"] = []
  expect check_target("upload") fails io.Error { path: "upload", reason: :not_folder, .. }
}

test "an edit that keeps a page's size and time can't make the total wrong" {
  io.save("top/site/a.fan", "a    b")
  site = Site.open("top/site")
  measured = site.measure()
  time = site.listing.files[0].stat.modified
  io.open_to_write("top/site/a.fan").write_at(0, each("a more", "a <!x "))
  file_details.set_times("top/site/a.fan", time, time)
  var guard = Guard()
  expect write(site, measured, "upload", edit guard) fails io.Error { reason: :changed, .. }
}
