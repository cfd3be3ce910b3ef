# Notes

## Rules that must always hold
1. The base text comes out exactly as it was typed, byte for byte, with every diacritic and every mark, whatever the width.
2. Every comment appears once, either attached or in the unplaced list. Apart from the `on:` lines that count, a commentary's every word is in exactly one comment.
3. A comment that gives a verse number is never attached to, or offered, a place in any other verse.
4. The program never picks among equally good locations. If there are several, the comment is left unplaced and all of them are reported.
5. A comment is only attached to a passage that has the words that it quotes, or with `--sandhi`, their letters by README.md's rules. A location that lacks the words as typed is always shown with `≈`.
6. A remark on another comment is printed beneath that comment, wherever that one is.
7. No location spans a mark, read or unread, and an unread mark never gives a verse a number.
8. Without `--sandhi`, nothing is found by sound, and the summary doesn't mention it. With it, all of these rules hold for what is found by sound too.
9. Wrapping never loses, splits or reorders a word, and without `--width` nothing is wrapped.
10. The width never changes where a comment is placed, or the summary.
11. No part of a commentary affects where another part's comments are placed.
12. Wrapping never puts a danda first on a further line, even after spaces or invisible characters.

## Other rules
- A file's name never has its folder. Two files whose names differ only in case or extension are refused, and so are two like `tika` and `tika 2`, since `@ tika 2` could mean either. A number alone after an `@` is always a verse, so a file called `2.txt` needs `on: 2`, `@ 2.txt`, or a verse after its name.
- If all that follows an `@` can be read with a name that has no extension, it is. So with the files `tika.txt` and `tika.txt 2.md`, `@ tika.txt 2` is the second, and a verse of the first needs `@ tika 2`.
- A tie's `@` and a reason repeat a file's name as the comment typed it, with any extension.
- Invisible characters, such as joiners and byte order marks, don't change how a file or a name is read, unless one is inside a doubled mark such as `[[` or `||`. Any that come before a comment aren't printed.
- If a verse opens with a number and closes with one after a double danda, the closing one counts. If the closing one is in brackets or single dandas, the opening one counts.
- A line of just `(7)` opens verse 7, and doesn't close the one before.
- One double danda can end a mark and begin another, so `॥ 1 ॥ 25 ॥` closes verse 1 and then an empty verse 25. So does `॥ 1 ॥ 25` at a line's end.
- A number in double dandas only opens a verse if nothing visible comes before it on its line, and a letter comes after it, even in an unread mark. So a line of just `॥ 1 ॥ [7]` closes the verse above. An unread mark in double dandas always closes one.
- The 20 characters of an unread mark include its inner spaces, and each vowel sign or separately typed accent. A number can be longer.
- A verse number is matched whole, so `@ 1` doesn't mean 1.2. If several verses have it, all of them are searched.
- Text after an `@` that isn't understood leaves the comment unplaced. It's never ignored.
- The order decides whenever it can, and the edition doesn't show which comments it decided.
- A comment is in order if it starts no earlier than the one before, and isn't on exactly the same passage. So a refrain that is quoted three times goes to three verses, if they're there.
- For the order of verses, a remark on an unplaced comment can count as being in any verse between that comment's nearest attached neighbors in its part.
- The search by word order gets a billion steps for each part of a commentary, and 16 more for each passage. If it runs out, a tie lists every location that is best by verse. The limit counts steps and not time, so the edition is the same on every machine.
- A comment's verse number guides its neighbors even if its own words aren't found.
- A quotation lies within one verse, or within one earlier comment.
- As typed, a quotation matches whole words unless they're marked as cut, so `ca` isn't in `vacana`. Sandhi isn't undone. A hyphen parts two words, so `samyagdarśana` isn't in `samyag-darśana`.
- Any word of a quotation can be cut, and words are only skipped at a `...`. So `a- b` is a word that starts with `a` and then the word `b`, and `a- -b` may be one word or two. A mark that touches two words, as in `a-b`, cuts neither.
- A cut can't part a letter from an accent or a nukta, so `pitr-` isn't in `pitr̥bhiḥ`. It can come before a vowel sign, a virama or an anusvara, so `तत्त्व॰` is in `तत्त्वार्थ`.
- A tie is listed in full, however long it is.
- If a quotation's last words occur twice after its first, those are two locations.
- A remark can quote an earlier comment's explanation, but not its opening quotation.
- A remark with a verse number finds an unplaced comment only if that one gives the number, or all of its tied locations have it.
- Text before a commentary's first quotation is listed as an unplaced comment. A line that begins with `[[` is that first quotation even if it can't be read.
- An `on:` line that names its own file or a later one counts too, and leaves the comments that rely on it unplaced, since only an earlier file can be quoted. The first such line for a file starts a part too.
- Comments are printed after their verse's last line, in the order of their passages, with the longer first, and then in the order of the files.
- An attached comment is headed by the passage as the source spells it, in place of the typed quotation, unless it was found by sound and so has both. A passage of over 30 words is shown by its first and last 15.
- Added lines end with LF. If the base text's last line has no ending and anything follows it, an LF is added.
- By sound, `ॐ` is `oṃ`, a candrabindu is `m̐`, `ळ ऩ ऱ ऴ` are `ḷ ṉ ṟ ḻ`, `ऎ ऒ ऍ ऑ` are `ĕ ŏ ê ô`, and a Devanagari digit is its ASCII one. Any other nukta or a Vedic accent is a diacritic of its letter. Other scripts are compared character by character.
- By sound, `ʼ` is an avagraha too. A word that has no letters, such as an avagraha by itself, isn't a word, in the quotation or in the text.
- The groups and the nasals aren't chained. A last `t` matches `n`, and `n` matches `ṃ`, but `t` doesn't match `ṃ`.
- The closing `iti` is the last letters of the last phrase, even if they're part of a word, as in `samiti`, or a cut or a gap follows them.
- A closing `iti`, `ityādi` or `ityādinā` that is a phrase of its own is left out of the third try, with the gap or cut before it, if the phrase before has at least two letters. That phrase may then lose its final, but keeps any `iti` of its own, so `[[ceti ... iti]]` is tried as `ceti`.
- For the order, a passage that is found by sound is just its matched letters, so it leaves out a final letter that was dropped. A virama goes with its consonant, and an avagraha at a word's edge with the letter beside it.
- For the width, every Unicode character counts as one, even a tab or an invisible one.
- For wrapping, a tab or a no-break space is part of a word. So it's never dropped, and isn't repeated as an indent.
- Spaces that end a typed line aren't at a break, so they're kept even if they run over, and they don't move its last word down.
- A danda stays with the word before it, even if the two run over, or a tab or a no-break space is between them. A line may break after one, as in `॥ 3 ॥`.
- If a margin and an indent leave no room, each line still has them both, and one word.
