#!/bin/sh
# Runs README.md's examples in order, on a copy of examples/, and compares what they print.
set -eu

project=$(dirname "$0")/..
cp -R "$project/examples" examples
mkdir tmp
ln -s "$PROGRAM" tmp/shrink

# An example is an indented block that begins with `$ `. Blank lines aren't compared.
awk '/^    \$ / { is_example = 1 } /^[^ ]/ { is_example = 0 } is_example && NF' \
  "$project/README.md" | cut -c 5- > expected
[ -s expected ]

# A page is printed with no line break at its end, and some of the examples fail on purpose.
sed -n 's/^\$ //p' expected | while read -r command; do
  printf '$ %s\n%s\n' "$command" "$(sh -c "$command" < /dev/null 2>&1)"
done | grep . | diff expected -
