// Why an output isn't safe to write.
pub table Objection | message: LogLine {
  in_site           | "the output can't be the site's folder, or inside it"
  holds_site        | "the site can't be inside the output folder"
  stray_file        | "the site has no such file, so it would be uploaded by accident"
  folder_for_file   | "this is a folder, but the site has a file there"
  original          | "this looks like an original page, so delete it first if you do want it replaced"
  moved_page        | "the page itself has been moved here, so it isn't replaced"
}

pub data Refusal { culprit: Text, objection: Objection }
