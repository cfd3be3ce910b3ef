# Reviews

## 2027-01-09, an independent review
I read the code and its claims, and ran the built program on odd marks, numbers, line endings and file names, on joined files, pipes and links, and on 6,000 sets of files of random marks. I also ran generated commentaries of up to 135,000 comments that were in order, reversed, shuffled, repeated or all unplaced. Nothing panicked, no base text changed, and no comment's words were lost.

### Bugs, worst first
All five are fixed.

1. **An invisible character hides a comment or a verse number.** Join two commentary files that each start with a byte order mark, so that one comes before `[[b]] two`. That comment should be beneath `b`. It was printed as part of the comment before it, beneath another verse, and wasn't counted. With a zero-width joiner in `b ॥२॥`, verse 2 became part of verse 3, and `[[b @ 3]]` was attached to it.
2. **A word that's marked as cut is only treated so at either end of a phrase.** On the verses `1 jīvasya lakṣaṇam` and `2 jīva-lakṣaṇam`, `[[jīva° lakṣaṇam]]` matches both, by README.md's table. It was attached to verse 2. `[[tattv° samyag°]]` was said not to be in the example's text, though it's verse 1.2.
3. **A file whose name ends with a number can't be named after an `@`.** With `tika 2.txt`, `[[q @ tika 2]]` should be looked for in that file. It was left unplaced, or if there was a `tika.txt` too, attached to that file's comment on verse 2.
4. **Ties are called "equally good" when they aren't.** End the base text with `zz zz ॥9999॥`, and a commentary with `[[zz]]` twice. The order gives one to each word. If the rest of the file ran the search out of steps, both were listed with two "equally good" locations, and no warning. NOTES.md named this gap, but it doesn't take a shuffled file. The fifth commentary on 700 verses reached it with every verse in order, and only each verse's comments mixed.
5. **A cut can part a letter from its diacritic.** `[[pitr-]]` isn't in `pitr̥bhiḥ`, nor `[[ज॰]]` in `ज़रा`, since diacritics have to match. Both were attached. It happens wherever Unicode has no single character for the pair.

### For the owner to decide
The owner has since answered these. README.md and NOTES.md say what holds now.

- **Is it acceptable that a long, tangled file is only ordered by verse?** Its ties now say so, but the reader still has more of them to settle.
- **Files named like `tika` and `tika 2` are now refused together,** since `@ tika 2` could mean either. The alternative is to accept them, and leave just those comments unplaced.
- **A closing number in another form isn't noticed,** such as `॥ 2-3 ॥`, `॥ 5. ॥`, `। 7 ।` or `(7)`. Unless a blank line follows, that verse becomes part of the next, with no warning, so `@ 4` can attach a comment to the words of verse 3. If no number is recognized and there are no blank lines, the whole text is one verse. With 700 verses and 2,800 comments like `[[a ... b]]`, that took 200 seconds and 20 GB, and listed 43 million locations. Which forms do the group's files use, and should a very long tie be cut short?
- **Only LF and CR LF end a line.** A commentary with CR alone is read as one comment.
- **`on:` only counts on a file's first line.** After a title, or in the middle of two joined files, it's ordinary text, and the quotations are looked for as if it weren't there. A title such as `On: the soul` is taken for a file's name, and isn't printed.
- **A hyphen in the base text parts two words,** so `[[samyagdarśana]]` isn't found in `samyag-darśana`, or in a word that's broken across lines.
- **Case is ignored,** so in Harvard-Kyoto or ITRANS, `kAla` matches `kala`.
- **Remarks on a commentary that is nearly all unplaced take a lot of memory,** as after a mistake in its `on:` line. It grows with the remarks times the verses: 120 MB for 1,700 remarks and 700 verses, and 4.9 GB for 12,000 and 5,000. The cure is to rewrite the pass by verse and part of the proved search. Are the group's texts ever that large?
- **The order decides whenever it can.** On `1 a b` and `2 a c`, the comments `[[b]]`, `[[a]]`, `[[c]]` put `a` in verse 2, though the commentator may have gone back a word. That's README.md's rule, and the edition doesn't show which comments were placed by order alone.

## 2027-01-09, a second review, after `--sandhi` and `--width`
I read the code and its claims, and compared the built program with a model of my own, written from README.md's rules, on about 20,000 random studies. They mixed Devanagari and IAST, cuts, gaps, `iti`, `#`, remarks and widths, and every location, tie, `≈` and wrapped line agreed. On 20,000 more, of stray accents, controls and marks, nothing panicked, no base text changed, and the width changed no word or summary. I also tried odd widths, links, pipes, a file cut short and a full disk. Sanskrit-like studies of up to 18,000 comments or 12 commentaries took under 4 seconds, and a shuffled one took 6.

### Bugs, worst first
I found one, and it only affects how the page looks. It has since been fixed.

1. **An invisible character lets a wrapped line start with a danda.** On the text `1 a`, run `--width 30` with `[[a]] tad eva tattvam ity ucyate । kutaḥ`, and a U+200B, U+200C or U+200D just before the `।`. The second line should be `ucyate । kutaḥ`, as it is without that character. README.md says that a line is never broken just before a danda, and NOTES.md that invisible characters don't change how a file is read. The program ended the first line with `ucyate`, and began the second with `। kutaḥ`.

### For the owner to decide
The owner has since answered these. README.md and NOTES.md say what holds now.

Each follows README.md or NOTES.md. The first four put a comment in the wrong place, with no warning.

- **Should `on: bhashya.txt` count?** Below a file's first quotation, it's printed as part of the comment above, since a file is known without its extension. So the `[[soul]]` after it was attached to the base text's "soul", and not the bhashya's. A misspelled name does the same.
- **Do the group's texts put `॥1॥` before a verse, or leave off the last dandas?** On the lines `॥1॥ jīva ca` and `॥2॥ ajīva ca`, each verse gets the next one's number, so `[[ca @ 2]]` was attached to verse 1's `ca`. On `jīva ॥ 3` and `ajīva ॥ 4 ॥`, `[[jīva @ 4]]` was attached beneath verse 4. Neither counts as an unread mark.
- **Should marks that look like a cut be cuts?** The hyphens U+2010 and U+2011, the dash `–`, the ring `˚` and Gujarati's `૰` are ignored as punctuation. On `1 jīvasya` and `2 jīva`, `[[jīva૰]]` was attached to verse 2, where `[[jīva॰]]` matches both.
- **Should a `[[` in the middle of a line get a warning?** `2. [[b]] two` is printed as part of the comment above it, and isn't counted. So is a `[[b]]` after a U+2028 or a vertical tab, which some editors show as a line break.
- **Should very short quotations be looked for by sound without a verse number?** The new rule for `iti` adds to them, so `[[ca- iti]]` was attached to `vacanam`, with a `≈`. On 350 verses, 1,050 such remarks listed 340 MB of ties and took 1.1 GB. On 175 verses, 525 like `[[sa ... ca]]` listed 1 GB and took 3 GB.
- **Is wrapping right for paper in these cases?** A long line of the base text still runs off the page, which is NOTES.md's open question. In a comment, `॥ 3 ॥` can be parted after its first `॥`, and a line that is indented with a tab loses that indent on its further lines.

## 2027-01-09, a third review, of what the second didn't try
The second review asked whether the program follows README.md's rules. I read the code, and then asked whether those rules find the place that the commentator meant. So I generated studies in which each comment's true verse is known, of up to 200 commentaries or 40,000 comments. Where a file followed the text's order, no comment was attached under a wrong verse. The slowest run, of 30 commentaries, took 20 seconds.

I also retyped 2,500 random studies with separate accents, capitals, CR LF, byte order marks, invisible characters, other spaces and Gujarati letters, and no comment moved. In 1,991 of them I typed one of a tie's `@`s, and each time the comment was attached to that passage. Odd file names, empty and UTF-16 files, closed outputs and an edition fed back in gave no panic.

### Bugs
I found no new one. The second review's, of the danda, was still open then.

### For the owner to decide
The owner has since answered these. README.md and NOTES.md say what holds now.

None of these breaks a rule in README.md or NOTES.md. The first five put a comment in the wrong place, with no warning, and the worst is first.

- **Should the order of the verses start again at an `on:` line?** A file may go through the base text, and then through an earlier commentary. Both parts are in order, but they're weighed as one, which pulls the end of the first part back, or the start of the second forward. With the files below, D was attached to "soul bound" under verse 3. With the second part in a file of its own, it goes to "soul knows" under verse 1. I tried ten such files of about 2,000 comments on 350 verses, quoting a word or two with no numbers. Nine had 50 to 133 comments under a wrong verse, and the tenth was called "too far out of order". The same comments, arranged verse by verse, had none.

      sutra.txt    bhashya.txt              tika.txt
      1 jīva       [[jīva]] soul knows      [[jīva]] A
      2 ajīva      [[ajīva]] matter         [[ajīva]] B
      3 bandha     [[bandha]] soul bound    [[bandha]] C
                                            on: bhashya
                                            [[soul]] D
                                            [[matter]] E

- **Should the order count in a file that has none, such as a glossary?** I sorted three commentaries of about 1,000 such comments alphabetically. Each then had 163 to 177 comments under a wrong verse, and nothing was called out of order. README.md says of a file that is far out of order that the program "still doesn't guess", which a reader could take to rule this out.
- **Do the group's texts have footnote digits, or an editor's brackets inside a word?** `[[jīvaḥ]]` isn't found in `jīvaḥ¹` or `jī[va]ḥ`. With either in verse 2 and a plain `jīvaḥ` in verse 5, it was attached to verse 5, though its neighbors were on verses 1 and 3. `--sandhi` found verse 2. A mark on any comment that is attached out of order would show this, and many a typing slip too.
- **Should a second comment on the same word stay with the first?** On `1 jīva ca`, `2 jīva vā` and `3 bandha`, take `[[jīva @ 1]] Soul.`, `[[jīva]] Or else, life.` and `[[bandha]]`. The second was attached to verse 2, by NOTES.md's rule for a refrain. A commentator's second explanation is typed in just the same way.
- **Should a `:` be read as a visarga, and a `°` between two words as a cut?** On `1 जीवः च` and `2 जीव इति`, `[[जीव:]]` was attached to verse 2. On `1 jīvasya lakṣaṇam` and `2 jīva lakṣaṇam`, so was `[[jīva°lakṣaṇam]]`, though with a space after the `°` it matches both.
- **Do these two matter on the page?** `[[tattva[m]]] That which is.` ends its quotation at the first `]]`, so it printed `] That which is.` under `«tattva[m»`. And if an explanation starts on the line after its quotation with an indented couplet, the first line loses its indent and the second keeps it.
