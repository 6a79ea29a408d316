// Shrinks one page, from a file or from standard input, and makes sure that it's all one version.
import io
import ./standard_streams
import ./streaming { Outcome }
import ./versions

pub data OpenPage {
  file: io.File?,     // none for a standard input that has to be read in order
  version: io.Stat?,  // what the page has to stay, or none for a pipe, a terminal or the like
}

// Opens the page as it is now. With no path, that's standard input.
pub fn OpenPage.open(source: Path?) -> OpenPage {
  file: io.File? = if source is some(path) { io.open(path) } else { io.open_stdin() }
  version = current_version(file)
  OpenPage { file, version }
}

// Passes `write` the shrunk page, and fails with `changed` if the page doesn't stay at its version.
pub fn OpenPage.shrink(self, write: fn([u8]) fails io.Error) -> Outcome {
  claim streaming.shrink.calls.size <= 1
  claim if succeeds {
    any streaming.shrink returned outcome { result == outcome }
  }

  claim if succeeds { result.savings.size_after() == result.sent.size }

  name: Str = if @file is some(file) { file.name } else { "standard input" }
  versions.read_one(
    name,
    @version,
    () => current_version(@file),
    () => {
      var input = if @file is some(file) { file.reader() } else { io.stdin() }
      streaming.shrink(edit input, write)
    },
  )
}

// Standard input can be a file even if it has to be read in order.
fn current_version(file: io.File?) -> io.Stat? {
  stat = if file is some(opened) { opened.stat() } else { try standard_streams.stat_stdin() }
  if stat.kind is :file { stat } else { none }
}
