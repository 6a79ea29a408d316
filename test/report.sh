#!/bin/sh
# Tries every way for standard output to reach a file, with every kind of place for that file. If
# it's in the site, the run has to be refused and leave it as it was. Otherwise it has to work.
set -eu
. "$(dirname "$0")/helpers.sh"

# Each of these runs the command that follows it, with its output added to `file`.
named() { "$@" >> $file; }
by_link() { ln -s $file alias; "$@" >> alias; }
by_twin() { ln $file alias; "$@" >> alias; }
by_twin_in_place() { ln $file alias; "$@" 1<> alias; }
by_removed_twin() { ln $file alias; { rm alias; "$@"; } >> alias; }

measured() { "$PROGRAM" site; }
written() { "$PROGRAM" site -o upload; }

try_file() {
  file=$1 trying="$run, $way_out to $1"
  rm -rf alias upload
  echo keep > $file
  expect_exit "$2" $way_out $run
}

mkdir -p site/pics/.cache site/.git/refs/.old

# Hidden names are otherwise ignored, so these are neither followed nor refused.
ln -s ../outside site/.shortcut
ln -s ../.. site/.git/up
mkfifo site/.git/pipe
mkdir -m 0 site/.locked
trap 'rmdir site/.locked' EXIT

for way_out in named by_link by_twin by_twin_in_place by_removed_twin; do
  for run in measured written; do
    for place in a.fan pics/b.gif .notes pics/.notes pics/.cache/c .git/HEAD .git/refs/.old/.d; do
      try_file site/$place 2
      [ "$(cat $file)" = keep ] && [ ! -e upload ] || fail "something was written"
      expect_message 'standard output is a file in the site'
    done

    try_file outside 0
    grep -q '^total ' outside || fail "there's no report"
  done
done
