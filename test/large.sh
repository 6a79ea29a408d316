#!/bin/sh
# Streams pages through the built program that are far larger than its buffers.
set -eu

size=50000000

# Prints `size` copies of a byte.
run_of() { head -c $size /dev/zero | tr '\0' "$1"; }

# Prints a million copies of a line.
lines_of() { awk -v line="$1" 'BEGIN { for (i = 0; i < 1000000; i++) print line }'; }

page() {
  printf '<!--'; run_of -; printf '%s' '--><pre>'; run_of ' '; printf '</pre>'; run_of '\n'
  printf '<script> "'; run_of /; printf '" ;'
  lines_of '  if ( a  + + b ) { c [ 1 ] ++ }  // d'
  printf '</script>\n'
  lines_of '<style> a  b { c : d } </style>'
}

expected() {
  printf '<pre>'; run_of ' '; printf '</pre><script>"'; run_of /; printf '";'
  lines_of 'if(a+ +b){c[1]++}'
  printf '</script>'
  lines_of '<style>a b{c:d}</style>' | tr -d '\n'
}

page | "$PROGRAM" 2> report | cksum > actual
expected | cksum | diff - actual
grep -Eq '^total +271,000,041 +141,000,031 ' report || { cat report; exit 1; }

# A credit is kept however long it is, and so are a million of them in one gap.
credits() {
  printf '<script> a\n/*!'; run_of '*'; printf '/'; lines_of ' /*! b */ // c'
  printf 'd /*!'; run_of '\n'; printf '*/ e </script>'
}

expected_credits() {
  printf '<script>a/*!'; run_of '*'; printf '/'; lines_of '/*! b */' | tr -d '\n'
  printf '\nd/*!'; run_of '\n'; printf '*/e</script>'
}

credits | "$PROGRAM" 2> report | cksum > actual
expected_credits | cksum | diff - actual
grep -Eq '^script +115,000,026 +108,000,022 ' report || { cat report; exit 1; }
