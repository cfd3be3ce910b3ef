#!/bin/sh
# Runs 1,000 verses in Devanagari with 3,000 comments in IAST, and 3,000 remarks on those. Every one
# has to be found by sound. A third of the comments match in every verse, so the order places them.
set -eu

awk '
  # A word for each number, with a syllable for each of its four digits.
  function word(number, syllables,  text, place) {
    for (place = 0; place < 4; place++) {
      text = text syllables[1 + number % 10]
      number = int(number / 10)
    }
    return text
  }
  BEGIN {
    split("कि खु गी घू पि फु बी भू शि षु", devanagari, " ")
    split("ki khu gī ghū pi phu bī bhū śi ṣu", iast, " ")
    print "on: bhashya" > "tika"
    for (v = 1; v <= 1000; v++) {
      name = word(v, devanagari)
      printf "ह%sहश्चैव ल%sलाद्वा ॥ %d ॥\n", name, name, v > "sutra"
      quoted[0] = "ha" word(v, iast) "haḥ"
      quoted[1] = "ceti"
      quoted[2] = "la" word(v, iast) "lādityādinā"
      for (n = 0; n < 3; n++) {
        printf "[[%s]] asya sūtrasyārtho ma%smo bhavati %d\n", quoted[n], word(3 * v + n, iast), v > "bhashya"
        printf "[[म%sम इति]] remark %d\n", word(3 * v + n, devanagari), v > "tika"
      }
    }
  }'

# It takes well under a second, and a study of this size should never take more than seconds.
timeout 20 "$PROGRAM" --sandhi sutra bhashya tika > edition 2> summary
echo 'beside: 6,000 comments: 6,000 attached (6,000 by sound), 0 unplaced' | diff - summary
grep -v '^  ' edition | cmp - sutra
[ "$(grep -c '┌ «.*» ≈ \[\[' edition)" = 6000 ]

# Each explanation ends with the number of the verse that it was written for.
awk '
  !/^  / { verse = $(NF - 1) }
  /^  / && !/┌/ && $NF == verse { right++ }
  END { if (right != 6000) { print right " comments are beneath their verses"; exit 1 } }
' edition

"$PROGRAM" sutra bhashya tika > edition 2> summary
echo 'beside: 6,000 comments: 0 attached, 6,000 unplaced' | diff - summary
