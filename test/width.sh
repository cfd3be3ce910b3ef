#!/bin/sh
# Wraps a paragraph of a million words that is typed on one line, and a tie of 20,000 locations.
set -eu

awk 'BEGIN {
  for (v = 1; v <= 20000; v++) print v " the verse is wider than the page, and has to stay so" > "sutra"
  printf "[[verse @ 1]]"
  for (n = 1; n <= 1000000; n++) printf " w%d%s", n, (n % 7 ? "" : " |")
  print ""
  print "[[w500000 @ bhashya]] A remark that is too long for one line.\n[[page]] A tie." > "tika"
}' > bhashya

"$PROGRAM" sutra bhashya tika > plain 2> plain_summary
timeout 20 "$PROGRAM" --width 30 sutra bhashya tika > edition 2> summary
cmp plain_summary summary
grep '^[0-9]' edition | cmp - sutra

# The same words are printed in the same order.
words() { sed -e 's/│//g' -e 's/┌//' -e 's/├//' -e 's/┆//' "$1" | tr -s ' ' '\n'; }
words plain > plain_words
words edition | cmp - plain_words

# With one byte for each character, every line of an entry fits, and none starts with a danda.
sed -e 's/│/:/g' -e 's/┌/:/' -e 's/├/:/' -e 's/┆/:/' -e 's/«/</' -e 's/»/>/' -e 's/—/-/' edition \
  | awk '/^  / && (length > 30 || /^[ :]*\|/) { print; exit 1 }'

# A long run of invisible words is broken like any other, at 13 to a line, unless a danda follows it.
awk 'BEGIN {
  for (line = 0; line < 2; line++) {
    printf "%s", (line ? "b" : "[[verse @ 1]] a")
    for (n = 0; n < 300000; n++) printf " \342\200\213"
    print (line ? " |" : " c")
  }
}' > invisible
timeout 20 "$PROGRAM" --width 30 sutra invisible > rows 2> summary
[ "$(grep -c '^  │' rows)" = 23079 ]
grep -q '^  │ b .* |$' rows
