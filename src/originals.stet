// Keeps `-o` from replacing an original: a file that shrinking would make smaller, or would find a
// mistake in.
import io
import system
import ./reading { reading_of, shrunk }
import ./refusal { Refusal }
import ./shrinker { Mistake }
import ./streaming
import ./versions

// Remembers the files that it has cleared, so that a second look only reads one that has changed.
pub type Guard { cleared: Map<Text, io.Stat> }

pub fn Guard.new() -> Guard { Guard { cleared: Map() } }

// Fails if a save to `path` would replace an original, or the page that `page_version` describes.
pub fn Guard.check(edit self, path: Path, page_version: io.Stat?) fails Refusal | io.Error {
  @clear(path.display(), page_version, () => destination(path), () => io.open(path))
}

// The same, for a file in a site's output folder.
//
// The first look, before anything is written, leaves out `page_version`. So a file that was already
// a hard link to the site's page is judged by its contents alone: replacing it costs nothing, since
// the page keeps its own name in the site. The look at the end of a save passes `page_version`, to
// refuse a page that has been moved here since the first one.
pub fn Guard.check_in(edit self, folder: io.Folder, path: Str, page_version: io.Stat? = none)
    fails Refusal | io.Error {
  @clear(folder.name_of(path), page_version, () => folder.stat(path), () => folder.open(path))
}

// Reading a file takes time, so it looks again afterwards, until nothing has changed.
fn Guard.clear(
  edit self,
  name: Str,
  page_version: io.Stat?,
  look: fn() -> io.Stat? fails io.Error,
  open: fn() -> io.File fails io.Error,
) fails Refusal | io.Error {
  while look() is some(found) and found.kind is :file and @cleared.get(name) != found {
    // The page may have been moved here since the command checked where its output leads. If it has
    // nothing to strip, it's no original, so only its identity gives it away.
    if page_version is some(version) and version.is_same_file(found) {
      fail Refusal { culprit: name, objection: :moved_page }
    }

    if found.size > 0 {
      file = open()
      versions.read_file(file, file.stat(), () => fail_if_original(file))
    }

    @cleared[name] = found
  }
}

// Describes what a save to `path` would replace. `io` has no call for that, so this relies on
// `Disk.save_target`, an experimental operation, which says where a save would put its file.
fn destination(path: Path) -> io.Stat? {
  match Disk.save_target(path) {
    // The file would go to another path, which only happens if the save follows a link to there.
    :other(_) => io.stat(path)

    // Either `path` is no link, or it's one to a stream, such as /dev/stdout. A save only adds to a
    // stream, so this describes the link and not the file behind it.
    :same => io.stat_no_follow(path)
  }
}

spec fn is_original(page: [u8]) -> Bool {
  reading_of(page) is none or shrunk(page).size < page.size
}

// So a run is never refused for what an earlier one wrote.
pub proof fn no_output_is_an_original(page: [u8]) {
  require reading_of(page) is not none
  claim not is_original(shrunk(page))

  reading.shrinking_keeps_the_reading(page)
  reading.shrinking_again_changes_nothing(page)
}

fn fail_if_original(file: io.File) fails Refusal | io.Error {
  claim never uses files except [files.read]
  claim every page: List<u8> {
    if succeeds and io.holds(file.name, page) { not is_original(page) }
  }

  claim every page: List<u8> {
    if fails Refusal { .. } and io.holds(file.name, page) { is_original(page) }
  }

  var input = file.reader()
  outcome = streaming.shrink(edit input, _ => {}) catch Mistake(_) {
    fail Refusal { culprit: file.name, objection: :original }
  }

  total = outcome.savings.total()
  if total.after < total.before { fail Refusal { culprit: file.name, objection: :original } }
}
