# What the scripts share. This file isn't a test itself, since it doesn't begin with #!.

# A script that loops over combinations describes the current one here, for `fail` to show.
trying=

fail() {
  echo "${trying:+$trying: }$1" >&2
  exit 1
}

# expect_exit CODE COMMAND...
# The command's messages go to the file `err`. Its input and output are the caller's.
expect_exit() {
  expected_code=$1
  shift
  code=0
  "$@" 2> err || code=$?
  [ $code = "$expected_code" ] || fail "$*: exit code $code, not $expected_code: $(cat err)"
}

# expect_message PATTERN
expect_message() { grep -q -e "$1" err || fail "no message matches '$1': $(cat err)"; }

# Prints all that could show a change to a folder, hidden names included. A file's count of names is
# left out, since that changes with its twins elsewhere. A folder with no permissions isn't entered.
state_of() {
  find "$1" -perm 0 -prune -o -exec ls -lid {} + | awk '{ $3 = ""; print }'
  find "$1" -perm 0 -prune -o -newer started -print
  find "$1" -perm 0 -prune -o -type f -exec cksum {} +
}

# expect_site_kept CODE COMMAND...
# As expect_exit, and the folder `site` has to stay as it was.
expect_site_kept() {
  touch started
  before=$(state_of site)
  expect_exit "$@"
  [ "$(state_of site)" = "$before" ] || fail "$*: the site has changed"
}

# run_of COUNT BYTE
run_of() { head -c "$1" /dev/zero | tr '\0' "$2"; }

# lines_of COUNT LINE
lines_of() { yes "$2" | head -n "$1"; }
