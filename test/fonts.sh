#!/bin/sh
# In a real browser, words keep clear of each other and stay on their page, in both fonts.
set -eu

. "$(dirname "$0")/chromium.sh"
skip_without_chromium

# Takes a paper's options. Each sheet of a paper is the very one that its number makes alone.
add_paper() {
  "$PROGRAM" "$@" --key key.html >> pages.html
  cat key.html >> pages.html
}

add_paper --paper 1 --seed 2050 --level hard
add_paper --paper 1 --seed 2050 --level hard --decimal

# The longest headings and list, the longest answer, and the longest sums that were found.
add_paper --paper 50 --seed 18446744073709551566 --level mixed
add_paper --paper 1 --seed 12103 --level hard
add_paper --paper 1 --seed 2137 --level hard
add_paper --paper 1 --seed 2137 --level hard --decimal

cat >> pages.html <<'END'
<script>
const faults = []
for (const page of document.querySelectorAll('section')) {
  const paper = page.getBoundingClientRect()
  const seen = []
  for (const part of page.querySelectorAll('text, b, code, th, td')) {
    const range = document.createRange()
    range.selectNodeContents(part)
    const box = range.getBoundingClientRect(), words = part.textContent
    if (words == '') continue
    if (box.left < paper.left || box.right > paper.right || box.bottom > paper.bottom) {
      faults.push(`"${words}" runs off the page`)
    }
    for (const [other, earlier] of seen) {
      const across = Math.min(box.right, other.right) - Math.max(box.left, other.left)
      const down = Math.min(box.bottom, other.bottom) - Math.max(box.top, other.top)
      if (across > 0 && down > 0) faults.push(`"${words}" is printed over "${earlier}"`)
    }
    seen.push([box, words])
  }
}
document.body.textContent = `\n${faults.join('\n') || 'All clear'}\n`
</script>
END

for font in 'Liberation Sans' 'DejaVu Sans'; do
  fc-list "$font" | grep -q . || skip "there's no $font"

  style="<style>* { font-family: '$font' !important } section { width: 1120px }</style>"
  sed "s|</head>|$style&|" pages.html > styled.html
  browse --dump-dom styled.html | sed -n '/<body>/,$p' > faults.txt
  grep -qx 'All clear' faults.txt || { echo "In $font:"; cat faults.txt; exit 1; }
done
