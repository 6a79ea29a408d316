// shrink [PAGE] [-o FILE] [-q]
import cli
import io
import system
import ./output { Output }
import ./savings { Savings }
import ./shrinker { Mistake, Shrinker }

// Strips the comments and the spare blanks from a fan page, and shows the bytes saved.
data Options {
  page: cli.FileOrDash?,  // the page to read, in place of standard input
  out: cli.File?,         // write to this file, in place of standard output
  quiet: Bool,            // don't show the bytes saved
}

Options is cli.Cli {
  page as "PAGE", out as "-o --out FILE", quiet as "-q --quiet"
}

fn shrink(edit input: io.Reader, write: fn([u8]) fails io.Error) -> Savings {
  var stream = Shrinker(), out = Output()
  while input.fill(1) > 0 {
    size = min(input.buffered().size, shrinker.max_piece_size)
    stream.feed(input.buffered()[..size], edit out)
    write(out.bytes())
    input.skip(size)
  }

  stream.finish(edit out)
  write(out.bytes())
  stream.savings
}

fn would_replace(target: Path, page: io.File) -> Bool {
  io.stat(target) is some(stat) and stat.kind is :file and stat.is_same_file(page.stat())
}

fn run(options: Options) {
  source = options.page?.path()
  target = options.out?.path()
  page: io.File? = if source is some(path) { io.open(path) } else { io.open_stdin() }
  if page is some(file) and target is some(path) and would_replace(path, file) {
    fail cli.invalid("shrink", "--out is the page itself, whose comments would be lost")
  }

  var input = if page is some(file) { file.reader() } else { io.stdin() }
  var saved = Savings()
  io.save_or_print(target, write => { saved = shrink(edit input, write) })
  if not options.quiet { io.print_error(saved.report().trim_end()) }
}

fn report_mistake(mistake: Mistake) -> u8 {
  place = if mistake.line is some(line) { "line {line}" } else { "at the end of the page" }
  io.report(1, system.unquoted_line("shrink: {place}: {mistake.problem.message}"))
}

fn main() -> u8 {
  run(cli.read<Options>("shrink")) catch failure {
    return match failure {
      Mistake(mistake) => report_mistake(mistake)
      cli.Error(e) => cli.report(e)
      io.Error(e) => io.report(2, "shrink: {e}")
    }
  }

  0
}
