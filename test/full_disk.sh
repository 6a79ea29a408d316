#!/bin/sh
# Whatever is lost on its way to standard output is an error: a page, a report or a verdict.
set -eu
. "$(dirname "$0")/helpers.sh"

if [ ! -w /dev/full ]; then
  echo "/dev/full is needed to stand for a full disk" > "$SKIP_FILE"
  exit 0
fi

mkdir site
printf 'a  b' > site/a.fan

# There are no savings to show then.
expect_exit 2 "$PROGRAM" site/a.fan > /dev/full
echo 'shrink: "standard output": the disk is full' | cmp - err

expect_site_kept 2 "$PROGRAM" site --allowance 1M > /dev/full
expect_site_kept 2 "$PROGRAM" site -q --allowance 0 > /dev/full
