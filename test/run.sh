#!/bin/sh
# Runs the built program on real files and pipes.
set -eu
. "$(dirname "$0")/helpers.sh"

# The text art here isn't UTF-8.
printf '<pre> \333\000\r\n </pre>\n<script> a = 1 // b\n</script>\n' > page
printf '<pre> \333\000\r\n </pre><script>a=1\n</script>' > expected
cp page original

cat page | expect_exit 0 "$PROGRAM" > out
cmp expected out
grep -Eq '^total +48 +38 +10 +20%$' err

expect_exit 0 "$PROGRAM" < page > out
cmp expected out

mkfifo pipe
timeout 20 sh -c 'cat page > pipe' &
expect_exit 0 "$PROGRAM" pipe > out
wait
cmp expected out

expect_exit 0 "$PROGRAM" page -o small
cmp expected small

printf '<script>(' | expect_exit 1 "$PROGRAM" --out small
cmp expected small

# Much has been written by the time that this mistake shows. None of it may be left behind.
mkdir site
cp small site/index
ln -s site/index shortcut
{ lines_of 100000 word; printf '<script>)'; } > broken
for target in site/index shortcut site/new; do expect_exit 1 "$PROGRAM" broken -o $target; done
cmp expected site/index
[ "$(ls -A site)" = index ]

# Output that's lost is an error, with no savings to show.
if [ -w /dev/full ]; then
  expect_exit 2 "$PROGRAM" page > /dev/full
  echo 'shrink: "standard output": the disk is full' | cmp - err
fi

ln -s page link
ln page twin
expect_exit 2 "$PROGRAM" page -o link
expect_exit 2 "$PROGRAM" page -o twin
expect_exit 2 "$PROGRAM" -o page < page
cmp original page

# Standard output can be the page too, and a refused page mustn't be written over.
{ lines_of 100000 'two  words'; printf '<script>)'; } > draft
cp draft mine
expect_exit 2 "$PROGRAM" mine 1<> mine
grep -q '^shrink: standard output is the page itself' err
cmp draft mine

# Standard input is still the page when some of it has been read.
{ read -r first_line; expect_exit 2 "$PROGRAM" -o page; } < page
cmp original page

expect_exit 2 "$PROGRAM" missing
expect_exit 0 "$PROGRAM" --help > out
grep -q usage out
