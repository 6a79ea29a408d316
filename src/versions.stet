// Makes sure that what was read of a file is all of one version of it.
import io

// Runs `read_all`, and then fails with `changed` unless `look` still finds `version`. That outranks
// any failure of `read_all`: a mixture of two versions can have a mistake that neither of them has.
pub fn read_one<T: Owned, E>(
  name: Str,
  version: io.Stat?,
  look: fn() -> io.Stat? fails io.Error,
  read_all: fn() -> T fails E | io.Error,
) -> T fails E | io.Error {
  changed = io.Error { path: name, reason: :changed }
  answer = read_all() catch failure {
    if look() != version { fail changed }
    fail failure
  }

  if look() != version { fail changed }
  answer
}

// The same, for an open file.
pub fn read_file<T: Owned, E>(
  file: io.File,
  version: io.Stat,
  read_all: fn() -> T fails E | io.Error,
) -> T fails E | io.Error {
  read_one(file.name, version, () => file.stat(), read_all)
}
