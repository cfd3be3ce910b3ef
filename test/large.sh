#!/bin/sh
# Runs a text of 20,000 verses, with a commentary on it and another on that. Every verse ends with
# the same refrain, and every explanation has the same words, so only the order can locate them.
set -eu
verses=20000

awk -v verses=$verses 'BEGIN {
  print "on: bhashya" > "tika"
  for (v = 1; v <= verses; v++) {
    printf "pada%d jīvājīva |\n%s ॥ %d ॥\n\n", v, "samayaṃ goyama mā pamāyae", v > "sutra"
    printf "[[pada%d jīv-]] word%d\n", v, v > "bhashya"
    # The refrain, which is in every verse, is quoted in one verse in twenty.
    if (v % 20 == 1) {
      printf "[[samayaṃ ... pamāyae]] Do not be careless. refrain%d\n", v > "bhashya"
      printf "[[word%d]] remark%d\n[[careless]] remark%d\n", v, v, v > "tika"
    } else if (v % 20 == 2) {
      printf "[[word%d]] remark%d\n", v, v > "tika"
    }
  }
}'

"$PROGRAM" sutra bhashya tika > edition 2> summary
echo 'beside: 24,000 comments: 24,000 attached, 0 unplaced' | cmp - summary
grep -v '^  ' edition | cmp - sutra

# Each explanation ends with the number of the verse that it was written for.
awk '
  /^samaya/ { verse = $(NF - 1) }
  /^  / && !/┌/ { number = $NF; gsub(/[a-z]/, "", number); if (number == verse) right++ }
  END { if (right != 24000) { print right " comments are beneath their verses"; exit 1 } }
' edition
