// Keeps `-o` from replacing an original: a file that shrinking would make smaller, or would find a
// mistake in.
import io
import system
import ./reading { reading_of, shrunk }
import ./refusal { Refusal }
import ./shrinker { Mistake }
import ./streaming
import ./versions

// Remembers the files that it has cleared, so that a second look only reads one that has changed.
pub type Guard { cleared: Map<Text, io.Stat> }

pub fn Guard.new() -> Guard { Guard { cleared: Map() } }

// Fails if a save to `path` would replace an original, or the page that `page_version` describes.
pub fn Guard.check(edit self, path: Path, page_version: io.Stat?) fails Refusal | io.Error {
  @clear(path.display(), page_version, () => destination(path), () => io.open(path))
}

// The same, for a file of `folder`. That may be another name for the page if it's been cleared
// before, since the page then has a name of its own.
pub fn Guard.check_in(edit self, folder: io.Folder, path: Str, page_version: io.Stat? = none)
    fails Refusal | io.Error {
  @clear(folder.name_of(path), page_version, () => folder.stat(path), () => folder.open(path))
}

// Reading a file takes time, so it looks again afterwards, until nothing has changed.
fn Guard.clear(
  edit self,
  name: Str,
  page_version: io.Stat?,
  look: fn() -> io.Stat? fails io.Error,
  open: fn() -> io.File fails io.Error,
) fails Refusal | io.Error {
  while look() is some(found) and found.kind is :file and @cleared.get(name) != found {
    if page_version is some(version) and version.is_same_file(found) {
      fail Refusal { culprit: name, objection: :moved_page }
    }

    if found.size > 0 {
      file = open()
      versions.read_file(file, file.stat(), () => fail_if_original(file))
    }

    @cleared[name] = found
  }
}

// Describes what a save to `path` would land on. A save follows most links, but not one to a
// stream, such as /dev/stdout, so the file behind that is never replaced.
fn destination(path: Path) -> io.Stat? {
  is_followed = Disk.save_target(path) is :other(_)
  if is_followed { io.stat(path) } else { io.stat_no_follow(path) }
}

spec fn is_original(page: [u8]) -> Bool {
  reading_of(page) is none or shrunk(page).size < page.size
}

// So a run is never refused for what an earlier one wrote.
pub proof fn no_output_is_an_original(page: [u8]) {
  require reading_of(page) is not none
  claim not is_original(shrunk(page))

  reading.shrinking_keeps_the_reading(page)
  reading.shrinking_again_changes_nothing(page)
}

fn fail_if_original(file: io.File) fails Refusal | io.Error {
  claim never uses files except [files.read]
  claim every page: List<u8> {
    if succeeds and io.holds(file.name, page) { not is_original(page) }
  }

  claim every page: List<u8> {
    if fails Refusal { .. } and io.holds(file.name, page) { is_original(page) }
  }

  var input = file.reader()
  outcome = streaming.shrink(edit input, _ => {}) catch Mistake(_) {
    fail Refusal { culprit: file.name, objection: :original }
  }

  total = outcome.savings.total()
  if total.after < total.before { fail Refusal { culprit: file.name, objection: :original } }
}
