// The command for a site: checks the output folder, measures the site, writes it and reports.
import io
import ./options { Options }
import ./originals { Guard }
import ./refusal { Refusal }
import ./site { Mistakes, Site }
import ./standard_streams
import ./upload

// Returns the size of the shrunk site.
pub fn shrink_site(source: Path, options: Options) -> Size {
  // Nothing is written until the output folder has been checked and every page accepted.
  claim never uses files except [files.read, upload.write]
  claim before upload.write(written, measured, into) {
    written.path == source
      and (any upload.check(checked, path) returned _ { checked.path == source and path == into })
      and any Site.measure returned counts { counts == measured }
  }

  claim if options.out is none { upload.write never called }
  claim if fails Mistakes(_) { upload.write never called and io.write_stdout never called }

  // The total and the report are this site's, and only given once its output has been written.
  claim if succeeds {
    any Site.measure returned counts { result == counts.total().after }
  }

  claim if succeeds and options.out is not none { upload.write returned _ }
  claim if succeeds and not options.quiet { io.write_stdout returned _ }
  claim before io.write_stdout(shown) {
    (options.out is none or upload.write returned _)
      and any Site.measure returned counts { shown == counts.report().bytes }
  }

  target = options.out?.path()
  site = Site.open(source)
  if would_print_into(site) { fail Refusal { objection: :stdout_in_site } }

  var guard = Guard()
  if target is some(path) { upload.check(site, path, edit guard) }

  // Every page is read twice, so that a mistake in the last one is known before the first is saved.
  savings = site.measure()
  if target is some(path) { upload.write(site, savings, path, edit guard) }
  if not options.quiet { io.write_stdout(savings.report()) }
  savings.total().after
}

// Standard output may be any file in the site's folder, hidden or not, and by any of its names.
// Most files have just one name, which spares a search of the hidden folders.
fn would_print_into(site: Site) -> Bool {
  stat = standard_streams.stat_stdout() else return false
  stat.kind is :file
    and (site.listing.files.any(entry => entry.stat.is_same_file(stat))
      or standard_streams.is_stdout_within(site.path)
      or (standard_streams.stdout_has_another_name() and site.holds_anywhere(stat)))
}
