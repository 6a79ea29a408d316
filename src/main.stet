// shrink [PAGE | SITE] [-o OUTPUT] [-q] [--allowance SIZE]
import cli
import io
import system
import ./allowance { Allowance }
import ./open_page { OpenPage }
import ./originals { Guard }
import ./refusal { Refusal }
import ./savings { Savings }
import ./shrinker { Mistake }
import ./site { Mistakes, Site }
import ./standard_streams
import ./upload

// Strips the comments and the spare blanks from a fan page or a site, and shows the bytes saved.
data Options {
  source: cli.FileOrDash?,  // the page or the site's folder to read, in place of standard input
  out: cli.File?,  // the file to write in place of standard output, or for a site, a folder
  quiet: Bool,  // don't show the bytes saved
  allowance: Allowance?,  // say whether the result fits in this many bytes, as in 500K or 2M
}

Options is cli.Cli {
  source as "PAGE", out as "-o --out OUTPUT", quiet as "-q --quiet", allowance as "--allowance SIZE"
}

// Files are only changed by the one save in `shrink_page`, and by writing a site's output.
claim never uses files except [files.read, io.save_or_print, upload.write]

// Whether the output leads to the page as the run begins. The Guard can't stand in for this, since
// it only looks at a file that a save replaces, and not at one behind a stream, as in `>> page`.
fn would_overwrite(opened: OpenPage, target: Path?) -> Bool {
  version = opened.version else return false
  stat = if target is some(path) { io.stat(path) } else { standard_streams.stat_stdout() }
  stat is some(destination) and destination.is_same_file(version)
}

// Returns the size of the shrunk page.
fn shrink_page(options: Options) -> Size {
  claim never uses files except [files.read, io.save_or_print]
  claim io.save_or_print.calls.size <= 1
  claim OpenPage.shrink.calls.size <= 1

  // A file is only replaced once the whole page has been accepted.
  claim before Disk.publish(_, _, _) { OpenPage.shrink returned _ }

  // What's at the output's name is checked before the save begins, and again just before it ends.
  claim before io.save_or_print(into, _) {
    if into is some(path) {
      any Guard.check(_, checked, _) returned _ { checked == path }
    }
  }

  claim before Disk.publish(_, _, _) {
    if options.out is not none {
      after OpenPage.shrink returned _ { Guard.check returned _ }
    }
  }

  // A run only succeeds if the page was accepted and its output was written.
  claim if succeeds { OpenPage.shrink returned _ and io.save_or_print returned _ }
  claim if succeeds and not options.quiet { io.print_error called }

  // The size that's held against the allowance is that of what was sent.
  claim if succeeds {
    any OpenPage.shrink returned outcome { result == outcome.sent.size }
  }

  // The savings that are shown are this page's, and only once its output has been written.
  claim before io.print_error(shown) {
    io.save_or_print returned _
      and any OpenPage.shrink returned outcome { shown == outcome.savings.report().trim_end() }
  }

  target = options.out?.path()
  opened = OpenPage.open(options.source?.path())
  if would_overwrite(opened, target) {
    fail Refusal { objection: if target is none { :stdout_is_page } else { :out_is_page } }
  }

  var guard = Guard()
  if target is some(path) { guard.check(path, opened.version) }

  var savings = Savings()
  io.save_or_print(target, write => {
    savings = opened.shrink(write).savings

    // Something else may have been moved to the output's name meanwhile.
    if target is some(path) { guard.check(path, opened.version) }
  })

  if not options.quiet { io.print_error(savings.report().trim_end()) }
  savings.total().after
}

// Standard output may be any file in the site's folder, hidden or not, and by any of its names.
// Most files have just one name, which spares a search of the hidden folders.
fn would_print_into(site: Site) -> Bool {
  stat = standard_streams.stat_stdout() else return false
  stat.kind is :file
    and (site.listing.files.any(entry => entry.stat.is_same_file(stat))
      or standard_streams.is_stdout_within(site.path)
      or (standard_streams.stdout_has_another_name() and site.holds_anywhere(stat)))
}

// Returns the size of the shrunk site.
fn shrink_site(source: Path, options: Options) -> Size {
  // Nothing is written until the output folder has been checked and every page accepted.
  claim never uses files except [files.read, upload.write]
  claim before upload.write(written, measured, into) {
    written.path == source
      and (any upload.check(checked, path) returned _ { checked.path == source and path == into })
      and any Site.measure returned counts { counts == measured }
  }

  claim if options.out is none { upload.write never called }
  claim if fails Mistakes(_) { upload.write never called and io.write_stdout never called }

  // The total and the report are this site's, and only given once its output has been written.
  claim if succeeds {
    any Site.measure returned counts { result == counts.total().after }
  }

  claim if succeeds and options.out is not none { upload.write returned _ }
  claim if succeeds and not options.quiet { io.write_stdout returned _ }
  claim before io.write_stdout(shown) {
    (options.out is none or upload.write returned _)
      and any Site.measure returned counts { shown == counts.report().bytes }
  }

  target = options.out?.path()
  site = Site.open(source)
  if would_print_into(site) { fail Refusal { objection: :stdout_in_site } }

  var guard = Guard()
  if target is some(path) { upload.check(site, path, edit guard) }

  // Every page is read twice, so that a mistake in the last one is known before the first is saved.
  savings = site.measure()
  if target is some(path) { upload.write(site, savings, path, edit guard) }
  if not options.quiet { io.write_stdout(savings.report()) }
  savings.total().after
}

fn site_path(options: Options) -> Path? {
  path = try options.source?.path()
  if io.stat(path)?.kind == :folder { path } else { none }
}

spec fn is_allowed(size: Int, limit: Allowance?) -> Bool {
  if limit is some(allowed) { size <= allowed.bytes } else { true }
}

// Returns whether the result is within the allowance, if there is one.
fn run(options: Options) -> Bool {
  // The answer is about one whole run, on a page or a site.
  claim shrink_page.calls.size + shrink_site.calls.size <= 1
  claim if succeeds { shrink_page returned _ or shrink_site returned _ }
  claim if succeeds {
    (every shrink_page returned size { result == is_allowed(size, options.allowance) })
      and every shrink_site returned size { result == is_allowed(size, options.allowance) }
  }

  // The line that's shown is about that same size.
  claim before Allowance.verdict(limit, shown) {
    options.allowance == limit and (shrink_page returned shown or shrink_site returned shown)
  }

  folder = site_path(options)
  total = if folder is some(source) { shrink_site(source, options) } else { shrink_page(options) }
  allowance = options.allowance else return true
  fits = allowance.fits(total)
  if not (fits and options.quiet) {
    verdict = allowance.verdict(total)
    if folder is none { io.print_error(verdict) } else { io.write_stdout("{verdict}\n") }
  }

  fits
}

fn describe(mistake: Mistake) -> Text {
  place = if mistake.line is some(line) { "line {line}" } else { "at the end of the page" }
  "{place}: {mistake.problem.message}"
}

fn report_mistakes(mistakes: Mistakes) -> u8 {
  for refused in mistakes.pages {
    Log.line(system.unquoted_line("shrink: {refused.path}: {describe(refused.mistake)}"))
  }

  1
}

fn main() -> u8 {
  // `cli.report` shows the help, or what's wrong with the command line.
  claim if result == 0 { run returned true or cli.report returned 0 }
  claim if run returned false { result == 3 }
  claim if run failed Mistake { .. } or run failed Mistakes { .. } { result == 1 }
  claim if run failed io.Error { .. } or run failed Refusal { .. } { result == 2 }

  fits = run(cli.read<Options>("shrink")) catch failure {
    return match failure {
      Mistake(mistake) => io.report(1, system.unquoted_line("shrink: {describe(mistake)}"))
      Mistakes(mistakes) => report_mistakes(mistakes)
      Refusal(refusal) => io.report(2, refusal.error_line())
      cli.Error(e) => cli.report(e)
      io.Error(e) => io.report(2, "shrink: {e}")
    }
  }

  if fits { 0 } else { 3 }
}
