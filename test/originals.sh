#!/bin/sh
# Tries each way for -o to name a file that holds an original. The run is refused if it would
# replace that file, and goes ahead if it only adds to a stream.
set -eu
. "$(dirname "$0")/helpers.sh"

printf 'a  b' > page
printf 'my <!-- only copy --> page' > original
cp original mine
ln mine twin
ln -s mine link
ln -s link link_to_link
ln -s /dev/stdout stream

# It doesn't wait for the page first, as it would at a terminal.
mkfifo silent
for target in mine ./mine "$PWD/mine" twin link link_to_link; do
  expect_exit 2 timeout 60 "$PROGRAM" -o "$target" <> silent
  grep -qF "$target" err
  expect_message 'delete it first'
  cmp original mine
done

# A file that's named is replaced, even if it's standard output too.
expect_exit 2 "$PROGRAM" page -o mine >> mine
cmp original mine

for target in /dev/stdout /dev/fd/1 stream; do "$PROGRAM" page -q -o $target >> mine; done
"$PROGRAM" page -q -o /dev/stderr 2>> mine
{ cat original; printf 'a ba ba ba b'; } | cmp - mine

"$PROGRAM" page -q -o /dev/null
"$PROGRAM" page -q -o /dev/fd/3 3> empty
[ "$(cat empty)" = 'a b' ]
[ "$("$PROGRAM" page -q -o /dev/stdout)" = 'a b' ]
