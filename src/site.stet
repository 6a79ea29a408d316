// A folder of pages and other files, which is only ever read.
import io
import ./listing { Listing }
import ./open_page { OpenPage }
import ./shrinker { Mistake }
import ./site_savings { SiteSavings }
import ./streaming
import ./versions

pub type Site { pub readonly path: Path, folder: io.Folder, pub readonly listing: Listing }

pub data RefusedPage { path: Text, mistake: Mistake }

// Every page of a site that has a mistake, in path order.
pub data Mistakes { pages: List<RefusedPage> }

pub fn Site.open(path: Path) -> Site {
  folder = io.Folder.open_to_read(path)
  found = listing.list(folder)
  Site { path, folder, listing: found }
}

// Searches the whole folder for the file that `stat` describes, hidden names included. A hidden
// folder that may not be read is passed over, since it's no part of the site.
pub fn Site.holds_anywhere(self, stat: io.Stat) -> Bool {
  entries = @folder.walk(enter: _ => true, on_failure: (_, failure) => {
    if failure.reason is not :denied { fail failure }
  })

  entries.any(entry => entry.stat.is_same_file(stat))
}

pub fn is_page(path: Str) -> Bool { path.last_bytes(4).equals_no_case_ascii(".fan") }

// Shrinks every page, and keeps only the counts.
pub fn Site.measure(self) -> SiteSavings fails Mistakes | io.Error {
  claim never uses files except [files.read]

  // A site is only accepted if each of its pages was, and every file has its row.
  claim if succeeds { streaming.shrink never failed }
  claim if succeeds {
    streaming.shrink.calls.size == @listing.files.count(entry => is_page(entry.name))
  }

  claim if succeeds {
    result.files.map(file => file.path) == @listing.files.map(entry => entry.name)
  }

  // Neither counts nor mistakes are given unless every file is still as it was listed.
  claim if succeeds or fails Mistakes(_) { Site.fail_if_changed returned _ }
  claim before OpenPage.shrink(_, _) { Site.fail_if_changed never called }

  var savings = SiteSavings(), refused = List<RefusedPage>()
  for entry in @listing.files {
    if is_page(entry.name) {
      outcome = @open_page(entry).shrink(_ => {}) catch Mistake(mistake) {
        refused.push(RefusedPage { path: entry.name, mistake })
        continue
      }

      savings.add_page(entry.name, outcome.savings)
    } else {
      _ = @folder.open(entry.name)  // It has to be readable, to be uploaded.
      savings.add_other(entry.name, entry.stat.size)
    }
  }

  @fail_if_changed()
  if not refused.is_empty() { fail Mistakes { pages: refused } }
  savings
}

// A file may have been saved at any time since the listing, before its turn or after it.
fn Site.fail_if_changed(self) {
  claim if succeeds {
    every entry in @listing.files {
      any io.Folder.stat(_, path) returned found { path == entry.name and found == entry.stat }
    }
  }

  for entry in @listing.files {
    if @folder.stat(entry.name) != entry.stat { fail @folder.error(entry.name, :changed) }
  }
}

// Passes `write` what's to be uploaded for one of the files of a site that has been measured.
pub fn Site.send(self, entry: io.Entry, write: fn([u8]) fails io.Error) fails io.Error {
  if is_page(entry.name) {
    // It had no mistake when it was measured.
    _ = @open_page(entry).shrink(write) catch Mistake(_) {
      fail @folder.error(entry.name, :changed)
    }
  } else {
    file = @folder.open(entry.name)
    versions.read_file(file, entry.stat, () => file.read_with(write))
  }
}

// The page has to stay at the version that was listed.
fn Site.open_page(self, entry: io.Entry) -> OpenPage {
  OpenPage { file: @folder.open(entry.name), version: entry.stat }
}
