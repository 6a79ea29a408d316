#!/bin/sh
# Runs the built program on sites with real links, pipes and odd names.
set -eu
. "$(dirname "$0")/helpers.sh"

mkdir -p site/pics site/.old
printf 'a  <!-- mine --> b' > site/a.fan
printf 'GIF\000\377  <!x\r\n' > site/pics/b.gif
ln -s site shortcut
ln -s site/pics pics
ln -s site/new dangling

for target in site site/ "$PWD/site" shortcut shortcut/new/newer pics pics/.. pics/../new \
    site/.old site/./new dangling dangling/new missing/../site site/new/../../upload . ..; do
  expect_site_kept 2 "$PROGRAM" site -o "$target"
  expect_site_kept 2 "$PROGRAM" shortcut -o "$target"
done
[ ! -e upload ]
[ ! -e missing ]

# Both folders may be named through links. An output that's a twin of a page is refused if it's an
# original, and otherwise is only replaced.
mkdir upload
ln -s upload out
ln site/a.fan upload/a.fan
expect_site_kept 2 "$PROGRAM" shortcut -o out -q
expect_message 'out/a.fan: this looks like an original'
printf 'a\tb' > site/a.fan
expect_site_kept 0 "$PROGRAM" shortcut -o out -q
[ "$(cat upload/a.fan)" = 'a b' ]
printf 'a  <!-- mine --> b' > site/a.fan
cmp site/pics/b.gif upload/pics/b.gif

# The total is what's there to upload, whatever the names are.
long_name=$(printf '%0251d' 0).fan
for name in "$long_name" "$(printf 'two\nlines')" ' -x'; do printf 'c  d' > "site/$name"; done
expect_site_kept 3 "$PROGRAM" site -o upload -q --allowance 0 > report
[ "$(find upload -type f -exec cat {} + | wc -c)" -eq 26 ]
echo 'too big: 26 of 0 bytes, 26 over' | cmp - report

for folder in site upload; do
  for make in 'ln -s b.gif' mkfifo; do
    $make $folder/pics/odd
    expect_site_kept 2 "$PROGRAM" site -o upload
    expect_message "$folder/pics/odd"
    rm $folder/pics/odd
  done
done
