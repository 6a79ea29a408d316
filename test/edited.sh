#!/bin/sh
# Edits the page in the middle of a run, for each way that a file can come in. A run may only
# succeed if all that it read was one version of the page.
set -eu
. "$(dirname "$0")/helpers.sh"

named() { "$PROGRAM" page; }
redirected() { "$PROGRAM" < page; }
open_for_writing() { "$PROGRAM" <> page; }
partly_read() { { read -r first_line; "$PROGRAM"; } < page; }

# Each of these prints the old or the new version of a page. Either script is fine, but the new one
# is longer at its start, so a mixture of the two has a mistake.
words() { lines_of 200000 "$1  words"; }

script() {
  if [ "$1" = new ]; then echo '<script>/* new */'; else echo '<script>'; fi
  lines_of 200000 'go( 1 ) ;'
  echo '</script>'
}

# Each of these is a way for the file `new` to be saved as the page.
written_over() { cat new 1<> page; }
saved_again() { cp new page; }
added_to() { cat new >> page; }
cut_short() { echo new > page; }
renamed_over() { cp new draft; mv draft page; }

# Makes the edit once the run's first byte has come. The output is far longer than a pipe holds, so
# the run can't end before that.
expect_edited_run() {
  edit=$1 trying="$way_in, $contents $1"
  cp old page
  touch -t 200001010000 page
  { dd bs=1 count=1 2> /dev/null; $edit; cat; } < pipe > out &
  expect_exit "$2" $way_in > pipe
  wait $!
}

mkfifo pipe
for contents in words script; do
  $contents old > old
  $contents new > new
  for way_in in named redirected open_for_writing partly_read; do
    for edit in written_over saved_again added_to cut_short; do
      expect_edited_run $edit 2
      expect_message 'has changed'
    done

    # The run still has the old file, whole.
    expect_edited_run renamed_over 0
    cp old page
    $way_in 2> err | cmp -s - out || fail "the output isn't the old page's"
    if [ $contents = words ]; then [ "$(sort -u out)" = 'old words' ]; fi
  done
done
