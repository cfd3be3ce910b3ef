# Notes

## Open questions
- **How are the files typed?** The spec gives no format, so this program has its own, which README.md describes. It hasn't been tried on the study group's files.
- **Should a quotation match part of a word?** Sanskrit and Prakrit join words, but `ca` shouldn't be found in `vacana`. For now it matches whole words, unless the typist marks a word as cut. Sandhi isn't undone.
- **Can one comment cover several verses?** For now a quotation lies within one verse, or within one earlier comment.
- **Should a remark on another commentary have to say so?** For now it does. A commentary repeats the words of its verses, so searching every file would make most quotations ambiguous.

## Rules that must always hold
1. The base text comes out exactly as it was typed, byte for byte, with every diacritic.
2. Every comment appears once, either attached or in the unplaced list.
3. A comment that gives a verse number is never attached to, or offered, a place in any other verse.
4. The program never guesses. If several locations are equally good, the comment is left unplaced and all of them are reported.
5. A comment is only attached to a passage that has the words that it quotes.
6. A remark on another comment is printed beneath that comment, wherever that one is.
