#!/bin/sh
# A real browser prints a paper as one page a question, and its key as one page more.
set -eu

# Prints a document on a size of paper, and counts the pages. Chromium has no option for the size.
count_pages() {
  sed "s|</head>|<style>@page { size: $2 }</style>&|" "$1" > sized.html
  rm -f printed.pdf
  HOME=$PWD timeout 60 chromium --headless --no-sandbox --disable-background-networking \
    --user-data-dir=profile --print-to-pdf=printed.pdf sized.html > browser.log 2>&1
  grep -ac '/Type /Page$' printed.pdf
}

echo 'One page' > trial.html
if [ "$(count_pages trial.html A4)" != 1 ]; then
  echo "there's no Chromium that can print" > "$SKIP_FILE"
  exit 0
fi

expect_pages() {
  for size in A4 letter; do
    pages=$(count_pages "$1" "$size")
    [ "$pages" = "$2" ] || { echo "$1 has $pages pages on $size, and not $2"; exit 1; }
  done
}

try_paper() {
  "$PROGRAM" --paper "$1" --seed "$2" --level "$3" --out paper.html --key key.html
  expect_pages paper.html "$1"
  expect_pages key.html $(($1 + 1))
}

# The longest list, with the widest numbers.
try_paper 50 18446744073709551566 mixed

# The tallest key of the first 10,000.
try_paper 1 2062 hard
