// Every reason for which an output isn't safe to write.

// A run is refused for the first of these that it finds, and looks for them in this order. All of
// them outrank a mistake in the input.
pub table Objection | message: LogLine {
  // For a single page (page_command.stet).
  out_is_page       | "--out is the page itself, whose comments would be lost"
  stdout_is_page    | "standard output is the page itself, whose comments would be lost"

  // For a site (site_command.stet, and then `upload.check`).
  stdout_in_site    | "standard output is a file in the site, which is never changed"
  in_site           | "the output can't be the site's folder, or inside it"
  holds_site        | "the site can't be inside the output folder"

  // For what a site's output folder holds, in path order (`upload.check_contents`). A folder there
  // that's a second mount of one of the site's is `in_site` too.
  folder_for_file   | "this is a folder, but the site has a file there"
  stray_file        | "the site has no such file, so it would be uploaded by accident"

  // For each file that would be replaced (`originals.Guard`). It's looked at before anything is
  // written, and again just before its save ends.
  moved_page        | "the page itself has been moved here, so it isn't replaced"
  original          | "this looks like an original page, so delete it first if you do want it replaced"
}

// `culprit` is the path that's at fault. It's none if the message itself names an option or a
// stream, which makes it a fault of the command line.
pub data Refusal { culprit: Text? = none, objection: Objection }

// This includes the program's name, since a LogLine would put quotes around a path that began it.
pub fn Refusal.error_line(self) -> LogLine {
  path = @culprit else return "shrink: {@objection.message} (see --help)"
  "shrink: {path}: {@objection.message}"
}
