// The command for a single page: checks the output, shrinks the page into it and shows the savings.
import io
import ./open_page { OpenPage }
import ./options { Options }
import ./originals { Guard }
import ./refusal { Refusal }
import ./savings { Savings }
import ./standard_streams

// Returns the size of the shrunk page.
pub fn shrink_page(options: Options) -> Size {
  claim never uses files except [files.read, io.save_or_print]
  claim io.save_or_print.calls.size <= 1
  claim OpenPage.shrink.calls.size <= 1

  // A file is only replaced once the whole page has been accepted.
  claim before Disk.publish(_, _, _) { OpenPage.shrink returned _ }

  // What's at the output's name is checked before the save begins, and again just before it ends.
  claim before io.save_or_print(into, _) {
    if into is some(path) {
      any Guard.check(_, checked, _) returned _ { checked == path }
    }
  }

  claim before Disk.publish(_, _, _) {
    if options.out is not none {
      after OpenPage.shrink returned _ { Guard.check returned _ }
    }
  }

  // A run only succeeds if the page was accepted and its output was written.
  claim if succeeds { OpenPage.shrink returned _ and io.save_or_print returned _ }
  claim if succeeds and not options.quiet { io.print_error called }

  // The size that's held against the allowance is that of what was sent.
  claim if succeeds {
    any OpenPage.shrink returned outcome { result == outcome.sent.size }
  }

  // The savings that are shown are this page's, and only once its output has been written.
  claim before io.print_error(shown) {
    io.save_or_print returned _
      and any OpenPage.shrink returned outcome { shown == outcome.savings.report().trim_end() }
  }

  target = options.out?.path()
  opened = OpenPage.open(options.source?.path())
  if would_overwrite(opened, target) {
    fail Refusal { objection: if target is none { :stdout_is_page } else { :out_is_page } }
  }

  var guard = Guard()
  if target is some(path) { guard.check(path, opened.version) }

  var savings = Savings()
  io.save_or_print(target, write => {
    savings = opened.shrink(write).savings

    // Something else may have been moved to the output's name meanwhile.
    if target is some(path) { guard.check(path, opened.version) }
  })

  if not options.quiet { io.print_error(savings.report().trim_end()) }
  savings.total().after
}

// Whether the output leads to the page as the run begins. The Guard can't stand in for this, since
// it only looks at a file that a save replaces, and not at one behind a stream, as in `>> page`.
fn would_overwrite(opened: OpenPage, target: Path?) -> Bool {
  version = opened.version else return false
  stat = if target is some(path) { io.stat(path) } else { standard_streams.stat_stdout() }
  stat is some(destination) and destination.is_same_file(version)
}
