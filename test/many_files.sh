#!/bin/sh
# Shrinks a site that has far more files and folders than the program may have open at once.
set -eu
. "$(dirname "$0")/helpers.sh"

# Makes 500 folders, each with a page that has these contents and a picture.
make_site() {
  mkdir "$1"
  (cd "$1"; mkdir $(seq 500))
  for folder in $(seq 500); do
    printf "$2" > "$1/$folder/page.fan"
    printf 'GIF  89' > "$1/$folder/picture.gif"
  done
}

make_site site 'a  <!-- b -->  c\n'
make_site expected 'a c'
make_site broken '<!x'
ulimit -n 64

"$PROGRAM" site -o upload --allowance 5K > report
diff -r expected upload
[ "$(tail -n 1 report)" = 'fits: 5,000 of 5,000 bytes, 0 to spare' ]
[ "$(grep -c / report)" = 1000 ]

expect_exit 1 "$PROGRAM" broken -o upload
diff -r expected upload
seq 500 | sed 's|.*|shrink: &/page.fan: line 1: a comment has to start with <!--|' \
  | LC_ALL=C sort | cmp - err
