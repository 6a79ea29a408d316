#!/bin/sh
# Runs the built program on single pages, through real files and pipes.
set -eu
. "$(dirname "$0")/helpers.sh"

# The text art here isn't UTF-8.
printf '<pre> \333\000\r\n </pre>\n<script> a = 1 // b\n</script>\n' > page
printf '<pre> \333\000\r\n </pre><script>a=1\n</script>' > expected

cat page | expect_exit 0 "$PROGRAM" > out
cmp expected out
grep -Eq '^total +48 +38 +10 +20%$' err

expect_exit 0 "$PROGRAM" < page > out
cmp expected out

mkfifo pipe
timeout 20 sh -c 'cat page > pipe' &
expect_exit 0 "$PROGRAM" pipe > out
wait
cmp expected out

expect_exit 0 "$PROGRAM" page -o small
cmp expected small

printf '<script>(' | expect_exit 1 "$PROGRAM" --out small
cmp expected small

# Much has been written by the time that this mistake shows. None of it may be left behind.
mkdir site
cp small site/index
ln -s site/index shortcut
{ lines_of 100000 word; printf '<script>)'; } > broken
for target in site/index shortcut site/new; do expect_exit 1 "$PROGRAM" broken -o $target; done
cmp expected site/index
[ "$(ls -A site)" = index ]

expect_exit 2 "$PROGRAM" missing
expect_exit 0 "$PROGRAM" --help > out
grep -q usage out
