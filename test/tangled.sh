#!/bin/sh
# Runs commentaries that are in no order at all, on two files with few different words.
set -eu

# Takes the numbers of verses and of remarks.
run_drawn() {
  awk -v verses="$1" -v remarks="$2" '
    function draw(limit) { seed = seed * 16807 % 2147483647; return seed % limit }
    function words(count,  text) { while (count--) text = text " w" draw(100); return text }
    BEGIN {
      seed = 1
      for (v = 1; v <= verses; v++) {
        printf "%d pada%d%s\n", v, v, words(5) > "sutra"
        printf "[[pada%d]]%s\n", v, words(5) > "bhashya"
      }
      for (n = 1; n <= remarks; n++) {
        printf "[[w%d @ %s]] remark\n", draw(100), (draw(2) ? "sutra" : "bhashya") > "tika"
      }
      # The order of the words would give one of these comments to each word.
      print "1001 last last" > "sutra"
      print "[[last]] first\n[[last]] second" > "tika"
    }'

  "$PROGRAM" sutra bhashya tika > edition 2> summary
}

# This one takes many millions of steps, but the search has enough to finish.
run_drawn 400 2000
echo 'beside: 2,402 comments: 959 attached, 1,443 unplaced' | diff - summary
if grep -m1 'only compared by verse' edition; then exit 1; fi

# This has too many readings to weigh, so the search has to give up, and still print everything.
run_drawn 1000 4000
grep -q '^beside: 5,002 comments' summary
sed '/^══ Unplaced/,$d' edition | grep '^[0-9]' | cmp - sutra
[ "$(grep -c ' remark$' edition)" = 4000 ]

# Their locations aren't equally good, so the tie has to say that they weren't fully compared.
grep -B3 -F '[[last]] second' edition > tie
grep -q 'only compared by verse' tie || { cat tie; exit 1; }
