// shrink [PAGE | SITE] [-o OUTPUT] [-q] [--allowance SIZE]
//
// Runs the command for a page or the one for a site, and turns how it ends into an exit code.
import cli
import io
import system
import ./allowance { Allowance }
import ./options { Options }
import ./page_command { shrink_page }
import ./refusal { Refusal }
import ./shrinker { Mistake }
import ./site { Mistakes }
import ./site_command { shrink_site }
import ./upload

// Files are only changed by the one save in `shrink_page`, and by writing a site's output.
claim never uses files except [files.read, io.save_or_print, upload.write]

fn site_path(options: Options) -> Path? {
  path = try options.source?.path()
  if io.stat(path)?.kind == :folder { path } else { none }
}

spec fn is_allowed(size: Int, limit: Allowance?) -> Bool {
  if limit is some(allowed) { size <= allowed.bytes } else { true }
}

// Returns whether the result is within the allowance, if there is one.
fn run(options: Options) -> Bool {
  // The answer is about one whole run, on a page or a site.
  claim shrink_page.calls.size + shrink_site.calls.size <= 1
  claim if succeeds { shrink_page returned _ or shrink_site returned _ }
  claim if succeeds {
    (every shrink_page returned size { result == is_allowed(size, options.allowance) })
      and every shrink_site returned size { result == is_allowed(size, options.allowance) }
  }

  // The line that's shown is about that same size.
  claim before Allowance.verdict(limit, shown) {
    options.allowance == limit and (shrink_page returned shown or shrink_site returned shown)
  }

  folder = site_path(options)
  total = if folder is some(source) { shrink_site(source, options) } else { shrink_page(options) }
  allowance = options.allowance else return true
  fits = allowance.fits(total)
  if not (fits and options.quiet) {
    verdict = allowance.verdict(total)
    if folder is none { io.print_error(verdict) } else { io.write_stdout("{verdict}\n") }
  }

  fits
}

fn describe(mistake: Mistake) -> Text {
  place = if mistake.line is some(line) { "line {line}" } else { "at the end of the page" }
  "{place}: {mistake.problem.message}"
}

fn report_mistakes(mistakes: Mistakes) -> u8 {
  for refused in mistakes.pages {
    Log.line(system.unquoted_line("shrink: {refused.path}: {describe(refused.mistake)}"))
  }

  1
}

fn main() -> u8 {
  // `cli.report` shows the help, or what's wrong with the command line.
  claim if result == 0 { run returned true or cli.report returned 0 }
  claim if run returned false { result == 3 }
  claim if run failed Mistake { .. } or run failed Mistakes { .. } { result == 1 }
  claim if run failed io.Error { .. } or run failed Refusal { .. } { result == 2 }

  fits = run(cli.read<Options>("shrink")) catch failure {
    return match failure {
      Mistake(mistake) => io.report(1, system.unquoted_line("shrink: {describe(mistake)}"))
      Mistakes(mistakes) => report_mistakes(mistakes)
      Refusal(refusal) => io.report(2, refusal.error_line())
      cli.Error(e) => cli.report(e)
      io.Error(e) => io.report(2, "shrink: {e}")
    }
  }

  if fits { 0 } else { 3 }
}
