#!/bin/sh
# Tries every way for standard output to reach a file, with every kind of place for that file. If
# it's in the site, the run has to be refused and leave it as it was. Otherwise it has to work.
set -eu
. "$(dirname "$0")/helpers.sh"

# Each of these runs the command that follows it, with its output going to `file`.
named() { "$@" >> $file; }
named_in_place() { "$@" 1<> $file; }
by_link() { ln -s $file alias; "$@" >> alias; }
by_linked_folder() { ln -s "$(dirname $file)" alias; "$@" >> "alias/$(basename $file)"; }
by_linked_folder_in_place() { ln -s "$(dirname $file)" alias; "$@" 1<> "alias/$(basename $file)"; }
by_twin() { ln $file alias; "$@" >> alias; }
by_twin_in_place() { ln $file alias; "$@" 1<> alias; }
by_removed_twin() { ln $file alias; { rm alias; "$@"; } >> alias; }

measured() { "$PROGRAM" site; }
written() { "$PROGRAM" site -o upload; }
written_again() { "$PROGRAM" site -o earlier; }

expect_run() {
  file=$1 trying="$run, $way_out to $1"
  rm -rf alias upload
  echo keep > $file
  expect_site_kept "$2" $way_out $run
}

expect_reason() { expect_message 'standard output is a file in the site'; }

mkdir -p site/pics/.cache site/.git/refs/.old
"$PROGRAM" site -o earlier -q

# Hidden names are otherwise ignored, so these are neither followed nor refused.
ln -s ../outside site/.shortcut
ln -s ../.. site/.git/up
mkfifo site/.git/pipe
mkdir -m 0 site/.locked
trap 'rmdir site/.locked' EXIT

for way_out in named named_in_place by_link by_linked_folder by_linked_folder_in_place by_twin \
    by_twin_in_place by_removed_twin; do
  for run in measured written written_again; do
    for place in a.fan pics/b.gif .notes pics/.notes pics/.cache/c .git/HEAD .git/refs/.old/.d; do
      expect_run site/$place 2
      expect_reason
      [ ! -e upload ] || fail "an output folder was made"
    done

    expect_run outside 0
    grep -q '^total ' outside || fail "there's no report"
  done
done
trying=

# The shell may have only just made the file, which is then empty.
expect_site_kept 2 measured >> site/.git/report
expect_reason
expect_site_kept 2 written_again 1<> site/.git/report

# A file that no longer has a name is as good a place for the report as any.
{ rm report; expect_site_kept 0 measured; } > report

# Messages go wherever standard error is sent, even into the site.
logged_in_site() { measured 2>> site/log; }
printf '<!x' > site/broken.fan
expect_exit 1 logged_in_site
grep -q '^shrink: broken.fan: line 1: ' site/log
