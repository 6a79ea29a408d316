// shrink [PAGE] [-o FILE] [-q]
import cli
import io
import system
import ./savings { Savings }
import ./shrinker { Mistake }
import ./streaming

// Strips the comments and the spare blanks from a fan page, and shows the bytes saved.
data Options {
  page: cli.FileOrDash?,  // the page to read, in place of standard input
  out: cli.File?,         // write to this file, in place of standard output
  quiet: Bool,            // don't show the bytes saved
}

Options is cli.Cli {
  page as "PAGE", out as "-o --out FILE", quiet as "-q --quiet"
}

fn would_replace(target: Path, page: io.File) -> Bool {
  io.stat(target) is some(stat) and stat.kind is :file and stat.is_same_file(page.stat())
}

fn run(options: Options) {
  source = options.page?.path()
  target = options.out?.path()
  page: io.File? = if source is some(path) { io.open(path) } else { io.open_stdin() }
  if page is some(file) and target is some(path) and would_replace(path, file) {
    fail cli.invalid("shrink", "--out is the page itself, whose comments would be lost")
  }

  var saved = Savings()
  io.save_or_print(target, write => {
    var input = if page is some(file) { file.reader() } else { io.stdin() }
    saved = streaming.shrink(edit input, write).savings
  })

  if not options.quiet { io.print_error(saved.report().trim_end()) }
}

fn report_mistake(mistake: Mistake) -> u8 {
  place = if mistake.line is some(line) { "line {line}" } else { "at the end of the page" }
  io.report(1, system.unquoted_line("shrink: {place}: {mistake.problem.message}"))
}

fn main() -> u8 {
  run(cli.read<Options>("shrink")) catch failure {
    return match failure {
      Mistake(mistake) => report_mistake(mistake)
      cli.Error(e) => cli.report(e)
      io.Error(e) => io.report(2, "shrink: {e}")
    }
  }

  0
}
