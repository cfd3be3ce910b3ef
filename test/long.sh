#!/bin/sh
# Runs a commentary of 6 MB, which has a comment at each end. None of it may be lost.
set -eu

echo '1 a b' > sutra
awk 'BEGIN {
  while (length(line) < 99) line = line "x"
  print "[[a]] first"
  for (n = 0; n < 60000; n++) print line
  print "[[b]] last"
}' > bhashya

"$PROGRAM" sutra bhashya > edition 2> summary
echo 'beside: 2 comments: 2 attached, 0 unplaced' | diff - summary
{
  cat sutra
  sed -e 's/^/  │ /' \
    -e 's/^  │ \[\[a\]\]/  ┌ «a» — bhashya, line 1\n  │/' \
    -e 's/^  │ \[\[b\]\]/  ┌ «b» — bhashya, line 60002\n  │/' bhashya
} | cmp - edition
