// The output folder: what it may already hold, and how a site is written to it.
import io
import ./listing { Listing }
import ./originals { Guard }
import ./refusal { Refusal }
import ./site { Site, is_page }
import ./site_savings { SiteSavings }

// Fails unless the site can safely be written to `target`, which needn't exist.
pub fn check(site: Site, target: Path, edit guard: Guard) fails Refusal | io.Error {
  claim never uses files except [files.read]
  claim if succeeds {
    io.is_within(target, site.path) returned false
      and io.is_within(site.path, target) returned false
  }

  claim if succeeds {
    check_folder returned _ or io.Folder.open_to_read failed io.Error { reason: :missing, .. }
  }

  if io.is_within(target, site.path) {
    fail Refusal { culprit: target.display(), objection: :in_site }
  }

  if io.is_within(site.path, target) {
    fail Refusal { culprit: site.path.display(), objection: :holds_site }
  }

  folder = io.Folder.open_to_read(target) catch io.Error { reason: :missing, .. } { return }
  check_folder(site, folder, edit guard)
}

spec fn is_checked(entry: io.Entry) -> Bool {
  not is_page(entry.name) or any Guard.check_in(_, _, path, _) returned _ { path == entry.name }
}

fn check_folder(site: Site, folder: io.Folder, edit guard: Guard) fails Refusal | io.Error {
  claim if succeeds {
    any listing.list returned found {
      every entry in found.files { is_checked(entry) }
    }
  }

  held = listing.list(folder)
  check_contents(site.listing, held, folder)
  for at, entry in held.files {
    invariant every done in held.files[..at] { is_checked(done) }

    if is_page(entry.name) { guard.check_in(folder, entry.name) }
  }
}

// `held` is what `folder` holds.
fn check_contents(wanted: Listing, held: Listing, folder: io.Folder) fails Refusal {
  claim if succeeds {
    every file in held.files { wanted.files.any(entry => entry.name == file.name) }
  }

  claim if succeeds {
    every inner in held.folders {
      wanted.folders.all(entry => not entry.stat.is_same_file(inner.stat))
    }
  }

  // A folder that's mounted in two places has two paths, which `io.is_within` takes for two
  // folders.
  site_folders = Set.of(wanted.folders.map(entry => identity(entry.stat)))
  site_files = Set.of(wanted.files.map(entry => entry.name))
  for entry in held.folders {
    culprit = folder.name_of(entry.name)
    if site_folders.has(identity(entry.stat)) { fail Refusal { culprit, objection: :in_site } }
    if site_files.has(entry.name) { fail Refusal { culprit, objection: :folder_for_file } }
  }

  for entry in held.files {
    if not site_files.has(entry.name) {
      fail Refusal { culprit: folder.name_of(entry.name), objection: :stray_file }
    }
  }
}

fn identity(stat: io.Stat) -> (Int, Int) { (stat.device, stat.inode) }

// Writes each of the site's files to the same path in `target`, whole or not at all.
pub fn write(site: Site, measured: SiteSavings, target: Path, edit guard: Guard)
    fails Refusal | io.Error {
  // It removes nothing, and only changes what's below `target`.
  claim never uses files except [
    files.read,
    io.Folder.open_or_create,
    io.Folder.make_folders,
    io.Folder.save_with,
  ]
  claim before io.Folder.open_or_create(path) { path == target }
  claim before io.Folder.save_with(into, _, _, _, _) {
    check_contents returned _
      and check_folder returned _
      and any io.Folder.open_or_create returned opened { into.name == opened.name }
  }

  // No file is left out, and what's there to upload adds up to the measured total.
  claim if succeeds {
    io.Folder.save_with.calls.size == site.listing.files.size and io.Folder.save_with never failed
  }

  claim if succeeds {
    after io.Folder.save_with returned _ { listing.list called }
  }

  claim if succeeds {
    last listing.list returned found
      and found.files.sum(entry => entry.stat.size) == measured.files.sum(file => file.tally.after)
  }

  folder = io.Folder.open_or_create(target)

  // The name may have come to lead somewhere else since `check`. This handle can't.
  check_folder(site, folder, edit guard)

  var made = Set<Text>()
  for entry in site.listing.files {
    if entry.name.cut_last('/') is (parent, some(_)) and not made.has(parent) {
      folder.make_folders(parent)
      made.add(parent)
    }

    folder.save_with(entry.name, add => {
      site.send(entry, add)
      if is_page(entry.name) { guard.check_in(folder, entry.name, entry.stat) }
    })
  }

  // Another program may have written here meanwhile, and some disks take two names for one.
  held = listing.list(folder).files.map(entry => (entry.name, entry.stat.size))
  if held != measured.files.map(file => (file.path, Int(file.tally.after))) {
    fail io.error(target, :changed)
  }
}
