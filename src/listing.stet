// Lists what a site or its output folder holds, apart from the names that start with a dot.
import io
import system

// Each entry is named by its path inside the folder, and both lists are in path order. The
// first of the `folders` is the folder itself, whose path is empty.
pub data Listing { files: List<io.Entry> = [], folders: List<io.Entry> = [] }

// Fails if the folder holds anything that's neither a file nor a folder.
pub fn list(folder: io.Folder) -> Listing {
  var entries = folder.walk(enter: path => not is_hidden(path))
  entries.retain(entry => not is_hidden(entry.name))

  // A name that isn't UTF-8 is listed with escapes, which don't sort as its bytes do.
  entries.sort_by(entry => system.raw_name_bytes(entry.name))

  top = folder.stat() else fail folder.error("", :missing)
  var found = Listing { folders: [io.Entry { name: "", stat: top }] }
  for entry in take entries {
    match entry.stat.kind {
      :file => found.files.push(entry)
      :folder => found.folders.push(entry)
      :link => fail folder.error(entry.name, :link)
      else => fail folder.error(entry.name, :not_file)
    }
  }

  found
}

fn is_hidden(path: Str) -> Bool { path.starts_with(".") or path.contains("/.") }
