# Notes

## Rules that must always hold
1. The base text comes out exactly as it was typed, byte for byte, with every diacritic and every mark.
2. Every comment appears once, either attached or in the unplaced list. Apart from the `on:` lines that count, a commentary's every word is in exactly one comment.
3. A comment that gives a verse number is never attached to, or offered, a place in any other verse.
4. The program never picks among equally good locations. If there are several, the comment is left unplaced and all of them are reported, however many.
5. A comment is only attached to a passage that has the words that it quotes. Only with `--sandhi` may the passage have just their letters, by the rules below, and it's then always shown with `≈`.
6. A remark on another comment is printed beneath that comment, wherever that one is.
7. No location spans a mark, read or unread, and an unread mark never gives a verse a number.
8. No part of a commentary affects where another part's comments are placed.
9. Only `--width` wraps a line. It never loses, splits or reorders a word, never puts a danda first on a further line, even after spaces or invisible characters, and never changes where a comment is placed, or the summary.

## Other rules

### Files and their names
- A file is refused if a CR has visible text after it on its line.
- Invisible characters, such as joiners and byte order marks, don't change how a file or a name is read, unless one is inside a doubled mark such as `[[` or `||`. Any that come before a comment aren't printed.
- A file's name never has its folder. Two files whose names differ only in case or extension are refused, and so are two like `tika` and `tika 2`, since `@ tika 2` could mean either.
- A name is read without an extension if it can be. So with the files `tika.txt` and `tika.txt 2.md`, `@ tika.txt 2` is the second, and a verse of the first needs `@ tika 2`. A heading leaves the extension out, but a tie's `@` and a reason repeat the name as it was typed.
- A number alone after an `@` is always a verse, so a file called `2.txt` needs `on: 2`, `@ 2.txt`, or a verse after its name. Text there that isn't understood leaves the comment unplaced.

### Marks
- A number may end with a full stop. It's matched whole, so `@ 1` doesn't mean 1.2, and if several verses have it, all of them are searched.
- If a verse opens with a number and closes with one after a double danda, the closing one counts. If the closing one is in brackets or single dandas, the opening one counts. A line of just `(7)` only opens verse 7.
- A number in double dandas only opens a verse if nothing visible comes before it on its line, and a letter comes after it, even in an unread mark. So a line of just `॥ 1 ॥ [7]` closes the verse above.
- One double danda can end a mark and begin another, so `॥ 1 ॥ 25 ॥` closes verse 1 and then an empty verse 25. So does `॥ 1 ॥ 25` at a line's end.
- An unread mark opens a verse if it's a line's first run of non-spaces, and begins with a digit after any round or square brackets. One closes a verse if it lies between neighboring double dandas on a line, and has a digit and at most 20 characters, counting inner spaces, vowel signs and separately typed accents. A number can be longer. Neither kind takes a verse's number away.

### Comments and `on:` lines
- Above a file's first quotation, any `on:` line counts. Below it, one only counts if it names one of the files given. One that names its own file or a later one counts and may start a part, but leaves the comments that rely on it unplaced.
- Text before the first quotation, or between an `on:` line and the next quotation, is an unplaced entry of its own. A line that begins with `[[` is a quotation even if it can't be read.
- A remark can quote an earlier comment's explanation, but not its quotation. With a verse number, it finds an unplaced comment only if all of that one's tied locations have the number, or it has no location and gives the number itself.

### Matching as typed
- A hyphen parts two words, so `samyagdarśana` isn't in `samyag-darśana`.
- `˚`, Gujarati's `૰`, the dash `–` and the hyphens U+2010 and U+2011 also mark a cut. A mark that touches two words, as in `a-b`, cuts neither.
- Any word of a quotation can be cut, and words are only skipped at a `...`. So `a- b` is a word that starts with `a` and then the word `b`, and `a- -b` may be one word or two. If the last words occur twice after the first, those are two locations.
- A cut can't part a letter from an accent or a nukta, so `pitr-` isn't in `pitr̥bhiḥ`. It can come before a vowel sign, a virama or an anusvara, so `तत्त्व॰` is in `तत्त्वार्थ`.

### Matching by sound
- Each IAST character, with its diacritics, is one letter, so `ai` and `kh` are two. `ॐ` is `oṃ`, a candrabindu is `m̐`, `ळ ऩ ऱ ऴ` are `ḷ ṉ ṟ ḻ`, `ऎ ऒ ऍ ऑ` are `ĕ ŏ ê ô`, and a Devanagari digit is its ASCII one. Any other nukta or a Vedic accent is a diacritic. Other scripts are compared character by character.
- Punctuation and the avagraha, also typed `ʼ`, are ignored, and a word that has no letters isn't a word. A match may start or end inside a word.
- A phrase is a run of quoted words between gaps or cuts. Phrases match in order without overlapping, and only a `...` skips a whole word.
- `ṁ` is `ṃ`, which matches any nasal (`ṅ ñ ṇ n m ṃ`), whichever side has it.
- A phrase of three letters or more loses one final `ḥ`, `s`, `r`, `m` or `ṃ`. If it then has two or more, its first letter matches any that shares a group with it among `aāeo`, `iīe`, `uūo` and `ṛr`, and its last among `aāeo`, `iīy`, `uūv`, `kgṅ` and `tdcjln`. These aren't chained with the nasals, so a last `t` matches `n` but not `ṃ`. Every other letter must match.
- The third try drops the closing `iti` before the final. That's the last letters of the last phrase, even inside a word or before a cut or a gap. After `e` or `ī` it's `ti`, `tyādi` or `tyādinā`, so `ceti` leaves `ce`. The phrase must keep two letters.
- A closing word that is a phrase of its own goes with the gap or cut before it, if the phrase before has two letters or more. That one keeps any `iti` of its own, so `[[ceti ... iti]]` is tried as `ceti`.
- A tie is listed in the text's order, but `#` counts the locations found as typed first, so the option doesn't renumber those. Only with the option does the summary count the comments attached by sound.

### The order
- A comment is in order by word if its matched letters start no earlier than those of the one before, and aren't exactly the same passage. Words are only compared within one quoted file. The counts by verse and by word are taken separately, and the edition doesn't show which comments they decided.
- By sound, the matched letters leave out a final that was dropped. A virama goes with its consonant, and an avagraha at a word's edge with the letter beside it.
- A comment's verse number guides its neighbors even if its own words aren't found.
- A remark on an unplaced comment can count as being in any verse between that comment's nearest attached neighbors in its part.
- The search by word order gets a billion steps for each part, and 16 more for each passage. It counts steps and not time, so the edition is the same on every machine.

### The page
- Comments are printed after their verse's last line, in the order of their passages, with the longer first, and then in the order of the files.
- A heading spells the passage as its source does. One of over 30 words is shown by its first and last 15. Line numbers refer to the typed files.
- Added lines end with LF. If the base text's last line has no ending and anything follows it, an LF is added.
- A wrapped line takes as many words as fit, and at least one, even if the margin and the indent leave no room. Short lines aren't joined. Every Unicode character counts as one, even a vowel sign, a tab or an invisible one.
- A line is only broken at ordinary spaces, which are dropped there, so a tab or a no-break space is part of a word. Spaces that end a typed line are kept, and don't move its last word down. A danda (`।`, `॥` or `|`) stays with the word before it even if the two run over, but a line may break after one.
- Each further line repeats the margin and the spaces that indent the first, with `┆` in place of `┌` or `├`. A `≈` may be on one of those.
