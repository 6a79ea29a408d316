#!/bin/sh
# Tries every way for a file to come in with every way for the output to reach a file. If those are
# one file, the run has to be refused and leave it as it was. If they're two, it has to work.
set -eu
. "$(dirname "$0")/helpers.sh"

# This page is long and ends in a mistake, so a run that began to write over it would ruin it.
{ lines_of 100000 'two  words'; printf '<script>)'; } > draft
cp draft mine
expect_exit 2 "$PROGRAM" mine 1<> mine
expect_message '^shrink: standard output is the page itself'
cmp draft mine

# A run that reads its own output would never end, so no file may grow past 100 blocks.
ulimit -f 100

# Each of these runs the command that follows it, with `page` as its input.
named() { "$@" page; }
named_by_link() { "$@" page.link; }
named_by_twin() { "$@" page.twin; }
named_as_stdin() { "$@" /dev/stdin < page; }
named_as_descriptor() { "$@" /dev/fd/3 3< page; }
redirected() { "$@" < page; }
redirected_with_dash() { "$@" - < page; }
open_for_writing() { "$@" <> page; }
partly_read() { { read -r first_line; "$@"; } < page; }

# Each of these runs the program, with its output going to the file `target`.
saved() { "$PROGRAM" -o $target "$@"; }
saved_by_link() { "$PROGRAM" -o $target.link "$@"; }
saved_by_twin() { "$PROGRAM" -o $target.twin "$@"; }
saved_as_stdout() { "$PROGRAM" -o /dev/stdout "$@" >> $target; }
appended() { "$PROGRAM" "$@" >> $target; }
appended_by_twin() { "$PROGRAM" "$@" >> $target.twin; }
written_in_place() { "$PROGRAM" "$@" 1<> $target; }

printf '\n<b>  a </b> <!-- my only copy -->\n' > contents
printf '<b> a </b>' > expected
ln -s page page.link
ln -s other other.link

expect_run() {
  target=$1 trying="$way_in, $way_out to $1"
  rm -f page other
  cp contents page
  : > other
  ln -f page page.twin
  ln -f other other.twin
  expect_exit "$2" $way_in $way_out
  cmp -s contents page || fail "the page has changed"
}

for way_in in named named_by_link named_by_twin named_as_stdin named_as_descriptor redirected \
    redirected_with_dash open_for_writing partly_read; do
  for way_out in saved saved_by_link saved_by_twin saved_as_stdout appended appended_by_twin \
      written_in_place; do
    expect_run page 2
    expect_message 'is the page itself'
    expect_run other 0

    # A save replaces just the name that it's given.
    if [ $way_out = saved_by_twin ]; then output=other.twin; else output=other; fi
    cmp -s expected $output || fail "the output is wrong"
  done
done

# A terminal or a device may be both the input and the output, since no page is kept there.
"$PROGRAM" -q < /dev/null > /dev/null

# Standard output works even if its file's path is too long to be looked up.
(
  long_name=$(printf '%0200d' 0)
  top=$PWD
  trap 'rm -rf "$top/$long_name"' EXIT
  for depth in $(seq 25); do mkdir $long_name; cd -P $long_name; done
  "$PROGRAM" -q "$top/page" > out 2> err
  cmp "$top/expected" out
)
