#!/bin/sh
# Runs the built program on real files and pipes.
set -eu

# Runs the program, saves what it prints in the files out and err, and checks its exit code.
expect_exit() {
  expected_code=$1
  shift
  code=0
  "$PROGRAM" "$@" > out 2> err || code=$?
  if [ "$code" != "$expected_code" ]; then
    echo "$*: expected exit code $expected_code, but got $code: $(cat err)"
    exit 1
  fi
}

# The text art here isn't UTF-8.
printf '<pre> \333\000\r\n </pre>\n<script> a = 1 // b\n</script>\n' > page
printf '<pre> \333\000\r\n </pre><script>a=1\n</script>' > expected
cp page original

cat page | expect_exit 0
cmp expected out
grep -Eq '^total +48 +38 +10 +20%$' err

expect_exit 0 < page
cmp expected out

mkfifo pipe
timeout 20 sh -c 'cat page > pipe' &
expect_exit 0 pipe
wait
cmp expected out

expect_exit 0 page -o small
cmp expected small

printf '<script>(' | expect_exit 1 --out small
cmp expected small

# Much has been written by the time that this mistake shows. None of it may be left behind.
mkdir site
cp small site/index
ln -s site/index shortcut
{ yes word | head -n 100000; printf '<script>)'; } > broken
for target in site/index shortcut site/new; do expect_exit 1 broken -o $target; done
cmp expected site/index
[ "$(ls -A site)" = index ]

# Output that's lost is an error, with no savings to show.
if [ -w /dev/full ]; then
  code=0
  "$PROGRAM" page > /dev/full 2> err || code=$?
  [ $code = 2 ]
  echo 'shrink: "standard output": the disk is full' | cmp - err
fi

ln -s page link
ln page twin
expect_exit 2 page -o link
expect_exit 2 page -o twin
expect_exit 2 -o page < page
cmp original page

# Standard output can be the page too, and a refused page mustn't be written over.
{ yes 'two  words' | head -n 100000; printf '<script>)'; } > draft
cp draft mine
code=0
"$PROGRAM" mine 1<> mine 2> err || code=$?
[ $code = 2 ]
grep -q '^shrink: standard output is the page itself' err
cmp draft mine

# Standard input is still the page when some of it has been read.
{ read -r first_line; expect_exit 2 -o page; } < page
cmp original page

expect_exit 2 missing
expect_exit 0 --help
grep -q usage out
