# What the scripts share. This file isn't a test itself, since it doesn't begin with #!.

# A script that loops over combinations describes the current one here, for `fail` to show.
trying=

fail() {
  echo "${trying:+$trying: }$1" >&2
  exit 1
}

# expect_exit CODE COMMAND...
# The command's messages go to the file `err`. Its input and output are the caller's.
expect_exit() {
  expected_code=$1
  shift
  code=0
  "$@" 2> err || code=$?
  [ $code = "$expected_code" ] || fail "$*: exit code $code, not $expected_code: $(cat err)"
}

# expect_message PATTERN
expect_message() { grep -q -e "$1" err || fail "no message matches '$1': $(cat err)"; }

# run_of COUNT BYTE
run_of() { head -c "$1" /dev/zero | tr '\0' "$2"; }

# lines_of COUNT LINE
lines_of() { yes "$2" | head -n "$1"; }
