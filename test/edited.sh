#!/bin/sh
# Edits the page in the middle of a run, for each way that a file can come in. A run may only
# succeed if all that it read was one version of the page.
set -eu

named() { "$PROGRAM" page; }
redirected() { "$PROGRAM" < page; }
open_for_writing() { "$PROGRAM" <> page; }
partly_read() { { read -r first_line; "$PROGRAM"; } < page; }

# The page is far longer than a pipe holds, so a run waits for its output to be read.
version() { yes "$1  words" | head -n 200000; }

written_over() { version new 1<> page; }
saved_again() { version new > page; }
added_to() { version new >> page; }
cut_short() { echo new > page; }

# The run still has the old file, whole.
renamed_over() { version new > draft; mv draft page; }

expect_exit() {
  edit=$1 expected_code=$2
  version old > page
  touch -t 200001010000 page
  { code=0; $way_in 2> err || code=$?; echo $code > code; } | { read -r line; $edit; cat > out; }
  if [ "$(cat code)" != "$expected_code" ]; then
    echo "$way_in, $edit: expected exit code $expected_code, but got $(cat code)"
    failed=1
  fi
}

failed=0
for way_in in named redirected open_for_writing partly_read; do
  for edit in written_over saved_again added_to cut_short; do expect_exit $edit 2; done
  expect_exit renamed_over 0
  [ "$(sort -u out)" = 'old words' ]
done

# Each version of this page is fine, but a mixture of the two has a mistake.
script() { echo "<script>$1"; yes 'go( 1 ) ;' | head -n 200000; echo '</script>'; }
script '/* new */' > new
for way_in in named redirected open_for_writing; do
  script '' > page
  { code=0; $way_in 2> err || code=$?; echo $code > code; } \
    | { head -c 1 > out; cp new page; cat > out; }
  if [ "$(cat code)" != 2 ] || ! grep -q 'has changed' err; then
    echo "$way_in, a script saved again: exit code $(cat code): $(cat err)"
    failed=1
  fi
done

exit $failed
