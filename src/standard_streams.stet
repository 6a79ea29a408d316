// Finds out which files lie behind standard input and standard output.
import file_details
import io

pub fn stat_stdin() -> io.Stat? { stat_stream("/dev/stdin") }

pub fn stat_stdout() -> io.Stat? { stat_stream("/dev/stdout") }

// A stream still works if its file is in a folder that this program can't reach by name.
fn stat_stream(name: Path) -> io.Stat? {
  io.stat(name) catch io.Error { reason: :denied, .. } { none }
}

pub fn is_stdout_within(folder: Path) -> Bool { io.is_within("/dev/stdout", folder) }

// Whether standard output's file has a name other than the one that it was opened by. If that one
// has been removed, Linux says so at the end of the path.
pub fn stdout_has_another_name() -> Bool {
  links = file_details.metadata("/dev/stdout", true)?.links else return false
  links > 1 or (links == 1 and io.real_path("/dev/stdout").ends_with(" (deleted)"))
}
