// What the tests of several subjects share.
import file_details
import io
import system
import tasks
import server/scenarios { CommandResult, main_host, run_command, write_file }

pub fn write_files(folder: Str, files: [(Str, Str)]) {
  for (path, contents) in files { write_file("{folder}/{path}", contents) }
}

pub fn set_mode(path: Str, mode: u16) {
  main_host().run_function(() => file_details.chmod(system.any_path(path), mode))
}

// Every file below a folder, hidden ones included, with its contents.
pub fn files_in(folder: Path) -> Map<Text, Text> {
  main_host().run_function(() => {
    files = io.walk(folder, _ => true).filter(entry => entry.stat.kind is :file)
    Map.of(files, file => (file.name, io.read_text(file.path)))
  })
}

pub fn size_of(files: Map<Text, Text>) -> Int { files.values().sum(contents => contents.size) }

// Every name below the working folder, with the identity, size and time of what it names.
fn snapshot() -> List<(Text, io.Stat)> {
  main_host().run_function(() => io.walk(".", _ => true).map(entry => (entry.name, entry.stat)))
}

pub fn run_expecting_no_change(arguments: Str) -> CommandResult {
  before = snapshot()
  _ = tasks.sleep(1s)
  result = run_command(arguments)
  expect snapshot() == before
  result
}

pub fn expect_shrunk(input: Str, output: Str) {
  expect run_command("-q", input) == CommandResult { stdout: output }
}

// Expects exit code 2, with no file changed.
pub fn expect_output_refused(arguments: Str, message: Str) {
  expect run_expecting_no_change(arguments)
    == CommandResult { exit_code: 2, stderr: "shrink: {message}\n" }
}
