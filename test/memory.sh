#!/bin/sh
# Compares the whole command's peak memory on a short page and on one that's 100 times as long, by
# each way that a page can come in and go out. A site has it both as a page and as a file to copy.
set -eu
. "$(dirname "$0")/helpers.sh"

if ! command time -f %M -o peak true 2> /dev/null; then
  echo "GNU time is needed to measure memory" > "$SKIP_FILE"
  exit 0
fi

# Two runs on one page differ by about 500 KB. Keeping any one part of the long page takes 16 MB.
slack_kb=4000

# Prints a page whose parts each have this many bytes or more.
page() {
  bytes=$1 lines=$(($1 / 20))
  printf '<!--'; run_of $bytes -; printf '%s' '--><pre>'; run_of $bytes ' '; printf '</pre>'
  run_of $bytes '\n'; run_of $bytes a
  printf '<script>"'; run_of $bytes /; printf '"'
  lines_of $lines 'if ( a ) { b [ 1 ] } // c'; printf '</script>'
  lines_of $lines '<style> a { b : c } </style>'
  printf '<style>/*!'; run_of $bytes a; printf '*/'
  lines_of $lines '/*! one of a great many */'; printf '</style>'
}

measured() { command time -f %M -o peak "$PROGRAM" "$@" 2> report; }

file_to_file() { measured "$1" -o out; }
file_to_stdout() { measured "$1" > out; }
stdin_to_file() { measured -o out < "$1"; }
pipe_to_slow_pipe() { cat "$1" | measured | { sleep 1; cat > out; }; }

named_pipe_to_named_pipe() {
  timeout 60 sh -c 'cat "$0" > source' "$1" &
  timeout 60 sh -c 'cat sink > out' &
  measured source -o sink
  wait
}

site_to_folder() {
  mkdir "$1.site"
  ln "$1" "$1.site/page.fan"
  ln "$1" "$1.site/picture"
  measured "$1.site" -o "$1.upload" > tables
  cmp "$1" "$1.upload/picture" >&2
  mv "$1.upload/page.fan" out
}

# Prints the peak in KB, once it's clear that the run did the whole job.
peak_of() {
  rm -f out peak
  "$1" "$2"
  cmp out "$2.expected" >&2
  cat peak
}

expect_same_memory() {
  [ "$3" -le $(($2 + slack_kb)) ] || fail "$1: the short page took $2 KB, but the long one $3 KB"
}

page 160000 > short
page 16000000 > long
for name in short long; do "$PROGRAM" -q $name > $name.expected; done
mkfifo source sink

for way in file_to_file file_to_stdout stdin_to_file pipe_to_slow_pipe named_pipe_to_named_pipe \
    site_to_folder; do
  short_kb=$(peak_of $way short)
  long_kb=$(peak_of $way long)
  expect_same_memory $way "$short_kb" "$long_kb"
done

# A mistake at the very end has its line without the page having been kept.
peak_of_refused() {
  { cat "$1"; printf '<script>)'; } | expect_exit 1 measured -o out
  grep -q "^shrink: line $(($(wc -l < "$1") + 1)): " report
  tail -n 1 peak
}

short_kb=$(peak_of_refused short)
long_kb=$(peak_of_refused long)
expect_same_memory "a refused page" "$short_kb" "$long_kb"

# Nor is the file that -o names kept, to see whether it's an original.
peak_of_replacing() {
  cp "$1.expected" out
  measured -o out < /dev/null
  [ ! -s out ] && cat peak
}

short_kb=$(peak_of_replacing short)
long_kb=$(peak_of_replacing long)
expect_same_memory "an earlier output" "$short_kb" "$long_kb"
