// Keeps `-o` from replacing an original: a file that shrinking would make smaller, or would find a
// mistake in.
import io
import system
import ./reading { reading_of, shrunk }
import ./shrinker { Mistake }
import ./streaming

pub data Original { path: Text }

// Fails if a save to `path` would replace an original.
pub fn protect(path: Path) fails Original | io.Error {
  if replaced_file(path) is some(stat) and stat.size > 0 { fail_if_original(io.open(path)) }
}

// Fails if this file of `folder` is an original.
pub fn protect_in(folder: io.Folder, entry: io.Entry) fails Original | io.Error {
  if entry.stat.size > 0 { fail_if_original(folder.open(entry.name)) }
}

// Describes the file that a save to `path` would replace. A pipe or a device isn't replaced, and
// nor is the file behind a link that a save doesn't follow, such as /dev/stdout.
fn replaced_file(path: Path) -> io.Stat? {
  is_followed = Disk.save_target(path) is :other(_)
  stat = try if is_followed { io.stat(path) } else { io.stat_no_follow(path) }
  if stat.kind is :file { stat } else { none }
}

spec fn is_original(page: [u8]) -> Bool {
  reading_of(page) is none or shrunk(page).size < page.size
}

fn fail_if_original(file: io.File) fails Original | io.Error {
  claim never uses files except [files.read]
  claim every page: List<u8> {
    if succeeds and io.holds(file.name, page) { not is_original(page) }
  }

  claim every page: List<u8> {
    if fails Original { .. } and io.holds(file.name, page) { is_original(page) }
  }

  var input = file.reader()
  outcome = streaming.shrink(edit input, _ => {}) catch Mistake(_) {
    fail Original { path: file.name }
  }

  total = outcome.savings.total()
  if total.after < total.before { fail Original { path: file.name } }
}
