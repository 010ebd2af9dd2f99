#!/bin/sh
# A real browser prints a paper as one page a question, and its key as one page more.
set -eu

. "$(dirname "$0")/chromium.sh"
skip_without_chromium

# Prints a document on a size of paper, and counts the pages. Chromium has no option for the size.
count_pages() {
  sed "s|</head>|<style>@page { size: $2 }</style>&|" "$1" > sized.html
  rm -f printed.pdf
  browse --print-to-pdf=printed.pdf sized.html > /dev/null
  grep -ac '/Type /Page$' printed.pdf
}

expect_pages() {
  for size in A4 letter; do
    pages=$(count_pages "$1" "$size")
    [ "$pages" = "$2" ] || { echo "$1 has $pages pages on $size, and not $2"; exit 1; }
  done
}

try_paper() {
  "$PROGRAM" --paper "$1" --seed "$2" --level "$3" --out paper.html --key key.html
  expect_pages paper.html "$1"
  expect_pages key.html $(($1 + 1))
}

# The longest list, with the widest numbers.
try_paper 50 18446744073709551566 mixed

# The tallest key of the first 10,000.
try_paper 1 2062 hard
