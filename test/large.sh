#!/bin/sh
# Streams pages through the built program that are far larger than its buffers.
set -eu
. "$(dirname "$0")/helpers.sh"

bytes=50000000
lines=1000000

page() {
  printf '<!--'; run_of $bytes -; printf '%s' '--><pre>'; run_of $bytes ' '; printf '</pre>'
  run_of $bytes '\n'
  printf '<script> "'; run_of $bytes /; printf '" ;'
  lines_of $lines '  if ( a  + + b ) { c [ 1 ] ++ }  // d'
  printf '</script>\n'
  lines_of $lines '<style> a  b { c : d } </style>'
}

expected() {
  printf '<pre>'; run_of $bytes ' '; printf '</pre><script>"'; run_of $bytes /; printf '";'
  lines_of $lines 'if(a+ +b){c[1]++}'
  printf '</script>'
  lines_of $lines '<style>a b{c:d}</style>' | tr -d '\n'
}

page | "$PROGRAM" 2> report | cksum > actual
expected | cksum | diff - actual
grep -Eq '^total +271,000,041 +141,000,031 ' report || fail "$(cat report)"

# A credit is kept however long it is, and so are a million of them in one gap.
credits() {
  printf '<script> a\n/*!'; run_of $bytes '*'; printf '/'; lines_of $lines ' /*! b */ // c'
  printf 'd /*!'; run_of $bytes '\n'; printf '*/ e </script>'
}

expected_credits() {
  printf '<script>a/*!'; run_of $bytes '*'; printf '/'
  lines_of $lines '/*! b */' | tr -d '\n'
  printf '\nd/*!'; run_of $bytes '\n'; printf '*/e</script>'
}

credits | "$PROGRAM" 2> report | cksum > actual
expected_credits | cksum | diff - actual
grep -Eq '^script +115,000,026 +108,000,022 ' report || fail "$(cat report)"
