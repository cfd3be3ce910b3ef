# Commentary Beside Its Verse

`beside` makes a study edition from a base text and its commentaries. It finds the passage that each comment quotes, prints the comment beneath that verse, and nests later commentators' remarks beneath the comments that they discuss. A comment that it can't find, or that has several equally good locations, goes in a list at the end, for a reader to settle.

    stet build
    tmp/main example/sutra.txt example/bhashya.txt example/tika.txt > tmp/edition.txt

Name the base text first, and then the commentaries, earliest first. Add `--sandhi` to find quotations by sound too, and `--width N` to fit the comments to a page. The files are only read. They must be UTF-8, with lines that end with LF or CR LF, so a file is refused if a CR has visible text after it on its line. The exit code is 0 if the edition was printed, even with unplaced comments, 2 if the arguments or a file couldn't be used, and 3 if the output couldn't be written.

In that example, bhashya.txt comments on the base text:

```
[[samyag- ... -mārgaḥ]] Right faith, knowledge and conduct together are the path.
[[samyag- @ 1.2]] Right faith is trust in things as they are.
[[nisargād ... vā]] Right faith arises by nature, or through teaching.
```

And tika.txt comments mostly on bhashya.txt:

```
on: bhashya
[[together]] No one of the three is enough.
[[trust ... are]] Not mere opinion.
[[tattv- @ sutra]] That which is so.
```

The edition is:

```
Tattvārthasūtra

samyagdarśanajñānacāritrāṇi mokṣamārgaḥ ॥ 1.1 ॥
  ┌ «samyagdarśanajñānacāritrāṇi mokṣamārgaḥ» — bhashya, line 1
  │ Right faith, knowledge and conduct together are the path.
  │  ┌ «together» — tika, line 2
  │  │ No one of the three is enough.

tattvārthaśraddhānaṃ samyagdarśanam ॥ 1.2 ॥
  ┌ «samyagdarśanam» — bhashya, line 2
  │ Right faith is trust in things as they are.
  │  ┌ «trust in things as they are» — tika, line 3
  │  │ Not mere opinion.

tan nisargād adhigamād vā ॥ 1.3 ॥
  ┌ «nisargād adhigamād vā» — bhashya, line 3
  │ Right faith arises by nature, or through teaching.

jīvājīvāsravabandhasaṃvaranirjarāmokṣās tattvam ॥ 1.4 ॥

══ Unplaced comments ══

  ┌ Unplaced — tika, line 4
  ├ These locations are equally good. To choose one, end the quotation with its @.
  ├   @ sutra 1.2   sutra, line 5: «tattvārthaśraddhānaṃ» samyagdarśanam
  ├   @ sutra 1.4   sutra, line 9: jīvājīvāsravabandhasaṃvaranirjarāmokṣās «tattvam»
  │ [[tattv- @ sutra]] That which is so.
```

To settle that tie, change the quotation to `[[tattv- @ sutra 1.4]]` and run it again. Settle the earliest commentary first, since that can settle the remarks on it, or change what their `#` counts.

## Typing the base text
A verse's number can open it, as in `1.2 text`, `1.2. text`, `(1.2) text` or `॥1.2॥ text`, or close it, as in `text ॥ १.२ ॥`, `text || 1.2 ||` or `text // 1.2 //`. At the end of a line, `text ॥ 1.2`, `text (1.2)`, `text । 1.2 ।` and `text | 1.2 |` close a verse too. The digits can be in any script, and a number may end with a full stop. A blank line also ends a verse, so leave none inside one. A paragraph with no number can still be quoted.

Two other kinds of mark part the verses, but are *unread*, so they give no number and take none away:
- A line's first run of non-spaces opens a verse if it begins with a digit, after any round or square brackets, as `4a` and `(2-3)` do.
- Anything between two neighboring double dandas on a line closes a verse if it has a digit and at most 20 characters, as `॥ 2-3 ॥` and `|| TS_1.1 ||` do.

If there are any, the run still succeeds, and standard error says how many, and the first one's line.

Every mark is printed, but none can be quoted. Mind these limits:
- A footnote mark like `(3)` at a line's end is taken for a number, and closes the verse.
- Text after a closing mark begins the next verse, even on the same line.
- A number between double dandas that begins a line is an opening one if words follow it on that line, even if it was meant to close the verse above. To close that verse, type the number at the end of its last line, or on a line by itself.
- Any other opening number needs a space after it, or the first word is part of the mark.
- Anything else is ordinary text, such as `(2-3)`, `॥ 2-3` or `[7]` at a line's end. That verse runs into the next, unless a blank line or an opening mark follows it.

## Typing a commentary
A comment starts on a line that begins with `[[`, and runs until the next such line, or an `on:` line that counts.

| Type | To quote |
|-|-|
| `[[tan nisargād]]` | these words |
| `[[tan ... vā]]` or `[[tan … vā]]` | from the first words to the last, within one verse |
| `[[samyag-]]`, `[[-mārgaḥ]]`, `[[-jñāna-]]` | the start, the end or any part of a word. `°`, `˚`, `॰`, Gujarati's `૰`, the dash `–` and the hyphens U+2010 and U+2011 work just as `-` does |
| `[[vā @ 1.3]]` | only in verse 1.3 |
| `[[faith @ bhashya]]` | an explanation in bhashya.txt |
| `[[faith @ bhashya 1.2]]` | one of its explanations of verse 1.2 |
| `[[ca @ 1.3 #2]]` | the second match in that verse, or with no verse number, in the file |

A quotation is from the base text, unless it names a file, or a line above it does, as in `on: bhashya`. Above a file's first quotation, any `on:` line counts. Below that, one counts only if it names one of the files given, and otherwise stays text. One that counts isn't printed, and holds until the next. Text between it and the next quotation is an unplaced entry of its own.

In an `on:` line or after an `@`, a file may be named with its own extension too, as in `on: bhashya.txt`, unless that is another file's name. Case doesn't matter, and headings leave the extension out.

Diacritics have to match. Case, punctuation and line breaks don't. So take care with Harvard-Kyoto or ITRANS, where a capital is another letter: `[[kAla]]` matches `kala` too, and may be attached to it.

Mind these limits too, since each can misplace a comment with no warning:
- Below the first quotation, a misspelled `on:` line is ordinary text. It's printed in the comment above, and the quotations after it are looked for in the same file as before. Type the file's name exactly, and look for a stray `on:` in the edition.
- A `[[` in mid line is ordinary text, as in `2. [[jīva]]`, so that comment becomes part of the one above. Begin the line with the `[[`.
- A `:` isn't a visarga, so `[[जीव:]]` matches `जीव` and not `जीवः`. Type `ः` or `ḥ`, in the text and in the quotation.
- A footnote digit or a bracket in a word keeps it from matching as typed, so `[[jīvaḥ]]` isn't in `jīvaḥ¹` or `jī[va]ḥ`, and may go to a plain `jīvaḥ` elsewhere. Quote the word as the text has it, as in `[[jīvaḥ¹]]` or `[[jī[va]ḥ]]`, or cut it, as in `[[jīvaḥ-]]`.

## Finding quotations by sound
A commentator writes `निसर्गादिति` or `adhigamāt` where the text has `तन्निसर्गादधिगमाद्वा`. With `--sandhi`, each verse or explanation that a quotation may be in gets three tries, and the first that matches there gives its locations there:
1. As typed.
2. By sound.
3. By sound, without the quotation's closing `iti`, `ityādi` or `ityādinā`. After `e` or `ī`, that's `ti`, `tyādi` or `tyādinā`, so `ceti` leaves `ce`. That phrase must keep at least two letters. If the closing word is a phrase of its own, it's left out with the gap or cut before it, so long as the phrase before has at least two letters. So `[[tattva॰ iti]]` is tried as `tattva`.

By sound:
- Devanagari is read as IAST, in both quotation and text. Each IAST character, with its diacritics, is one letter, so `ai` and `kh` are two.
- Spaces, hyphens, line breaks, other punctuation and the avagraha are ignored. A match may start or end inside a word.
- `ṁ` is `ṃ`, which matches any nasal (`ṅ ñ ṇ n m ṃ`), whichever side has it.
- A phrase is a run of quoted words between gaps or cuts. Phrases match in order without overlapping, and only a `...` skips a whole word of the text.
- A phrase of three letters or more loses one final `ḥ`, `s`, `r`, `m` or `ṃ`. In the third try, that's after `iti` has gone.
- If it then has two letters or more, its first and last letters also match any that share a group with them:

| Letter | Groups |
|-|-|
| first | `aāeo`, `iīe`, `uūo`, `ṛr` |
| last | `aāeo`, `iīy`, `uūv`, `kgṅ`, `tdcjln` |

Every other letter must match, so `kala` still isn't `kāla`. Sandhi inside a phrase isn't undone, so `jīvaḥ ajīvaḥ` isn't in `jīvājīvāḥ`.

**A short or mistyped quotation may be found inside another word.** `ca` is in `vacana`, and the third try finds `samiti` in `sadā`. So check each heading that has a `≈`, which is followed by the quotation as it was typed:

    ┌ «तन्निसर्गादधिगमाद्वा» ≈ [[अधिगमात्]] — bhashya, line 5

The order has no preference for any try, so the option can also move a comment that was attached without it, or leave it in a tie. A verse number narrows that down.

In a tie, the line of a location that was found by sound ends with `≈`. The lines are in the text's order, but `#` counts all the locations found as typed first, so the option doesn't renumber those. The summary says how many comments were attached by sound, as in `5 comments: 4 attached (3 by sound), 1 unplaced`.

## Fitting a page
`--width N` wraps the long lines of comments, remarks, headings and the unplaced list to N characters. N is a whole number, 30 or more. The margin counts, and so does each vowel sign or separately typed accent. At a width of 40:

      ┌ «nisargād adhigamād vā» — bhashya,
      ┆ line 2
      │ Right faith arises by nature, or
      │ through teaching.

- A line takes as many words as fit, and at least one, so a long compound may run over. Short lines aren't joined.
- It's broken only at ordinary spaces, and never where only spaces and invisible characters come before a danda (`।`, `॥` or `|`). The spaces at a break are dropped, and others are kept.
- Each further line repeats the margin and any spaces that indent the first, with `┆` in place of `┌` or `├`. A `≈` may be on one of those.
- Line numbers still refer to the typed files.

**The base text is never wrapped,** since it's reproduced exactly. If a verse is too long for the page, type it on several lines.

## How a location is chosen
A quotation that matches in one place is attached there. If it matches in several, the order of the file decides. A reading is one way to locate all of its comments, and the best readings leave the fewest out of order, first by verse and then by word. If those all agree about a comment, it's attached. If not, every location that they give it is reported.

The order starts again at the first `on:` line that names each file, and each *part* is then ordered as if it were a file of its own. So a commentary can go through the base text, and then after `on: bhashya` through the bhashya, from verse 1 again. A later `on:` line for the same file doesn't start a part, nor does an `@`, so a commentary that alternates verse by verse keeps its order. The first `on: sutra` starts a part even in a file that began on the base text with no `on:` line, so the comments above it don't guide those below. Begin the file with `on: sutra` to avoid that.

The two counts are taken separately, so a comment that is out of order by verse can still be in order by word. That goes by where the matched letters are, even inside one word. Words are only compared among comments that quote the same file.

A long file or part that is far out of order can have too many readings to weigh. After a few seconds' work, the program then uses only the order of the verses for it. It reports more ties, and each of them says that its locations were only compared by verse.

**The order can misplace a comment, with no warning,** if its quotation matches in several places and the file doesn't follow the text. A verse number always wins over the order.

| Where | What to type instead |
|-|-|
| A glossary, or any other list that isn't in the text's order | A verse number in every quotation, as in `[[jīva @ 1.4]]`, and a `#` too if that verse has the words twice |
| A file that goes back, chapter by chapter, as from the text to the bhashya and back again. Only the first `on:` line for each file starts the order again | Each stretch in a file of its own, or verse numbers |
| A second comment on the same word, which is taken for a refrain, and moves on to the word's next match | The same verse number and `#` in both, or both explanations under one quotation |

## What's proved and what's tested
What's proved holds for every input, in a run that ends with exit code 0. That a run does end that way, and doesn't panic, is only tested.

Several of the rules rest on these jobs, which are only tested:
- Reading the base text: finding its marks and their numbers, and splitting it into verses. So it's only tested that no location spans a mark, and that an unread mark gives no number.
- Reading a commentary: where each comment ends, which `on:` lines count or start a part, which file a name means, and each quotation's words, cuts, verse number and `#`.
- Splitting a text into words and letters, leaving out case and punctuation, and telling which marks are diacritics.
- Finding every match, and counting them for `#`. If the search missed one, a comment that should be in a tie could be attached.
- Telling whether a whole word lies between two parts of a match. So it's only tested that words are skipped just at a `...`.
- The wording of the headings, the reasons, a tie's lines and the summary, including the passage that is shown in `« »`.
- The few lines that hand one proved step's answer to the next.

Below, a comment's *entry* is its heading and its text as they're printed.

| Rule | Proved | Also only tested |
|-|-|-|
| The base text is exact | Every byte of it is printed, in order, with only the entries and line breaks put in. | That those go between its lines, and that nothing but the unplaced list's title is added to an entry. |
| Every comment appears once | All of a commentary is in its comments, in order and once each, apart from `on:` lines and the blanks between comments. Each comment has exactly one entry, with every line of its explanation that isn't blank, and the quotation too if it's unplaced. | That an entry has its lines in order and once each. |
| A verse number limits the search | A comment that gives one is only attached to, or offered, text under that number. It's printed after such a verse, or after the whole text. A remark with a number only finds a comment whose locations all have that number, or one that has no location and gives the number itself. | |
| Equally good locations are reported | In each part, a first pass rules out locations by the order of the verses. Of those that remain, each one that a best reading uses is kept. A comment is attached only if just one is kept, and otherwise its entry lists them all. The search by word order is allowed at least a billion steps. | The first pass, which verses a comment could be in, and how steps are counted. That a tie has no more than the best locations, says if they were only compared by verse, and is settled by typing its `@`. That no part affects where another's comments are placed. |
| The passage has the quoted words | A location is in the file that the comment names. Unless it was found by sound, it has the quotation's phrases in order, all starting in one verse or explanation. They're whole words unless they're marked as cut, and no cut drops a letter's diacritic. | |
| What is found by sound is marked | Without `--sandhi`, nothing is found by sound. With it, a location that is found by sound has the letters of the second or third try in order, all in one verse or explanation. Letters differ only as the nasals and the groups allow. Its heading has a `≈`, or in a tie its line ends with one. | Reading Devanagari as IAST, and dropping a final letter or an `iti`. That only the first try that matches is used. |
| A remark is beneath its comment | It comes after the comment whose explanation it quotes, one level further in. Only other remarks that are further in than that comment come between the two. | Drawing the margin for that level. |
| Wrapping keeps every word | A wrapped line keeps all of its text, in order and once each, apart from the ordinary spaces at the breaks. No break is inside a word, or has a danda next, even after spaces or invisible characters. Each piece has a margin and the line's indent. It only runs over if it can't be broken, or by spaces at its end. Without `--width`, a line is printed whole. | Reading N. That a line takes as many words as fit, so a short one is left alone. The margins' marks, and that each piece's margin is as wide as the first's. That an unplaced comment's heading and reason are wrapped, though it's proved for a tie's locations. |
| The width moves nothing | The width plays no part in locating the comments, or in deciding where their entries go. | That the summary is the same. |

Two things are checked on every run, which panics if either fails: the order never rules out all of a comment's locations, and the search meets its matches in the text's order. Given the first, it's proved that a quotation that the search found is never reported as missing.

src/rule_of_order.stet says exactly what a best reading is. The search for quotations, as typed and by sound, the first pass, the rule of order as a whole and the wrapping are each tested against a slow model that tries everything. Generated files check the rules in NOTES.md on the printed text. The marks, the `on:` lines, the parts, the marks of a cut and the refusal of a CR are each tested on generated files too. test/large.sh runs 20,000 verses, test/sandhi.sh 1,000 verses with 6,000 comments by sound, test/long.sh a commentary of 6 MB, test/width.sh a line of a million words, and test/tangled.sh commentaries that are in no order.

Time and memory grow with the number of matches. 100,000 comments (7 MB) that quote single words, with no verse numbers, took 9 seconds and 660 MB. A bad case, of 10,000 unnumbered comments that each match all of 10,000 verses, took 17 seconds and 8 GB. A remark on an unplaced comment costs as much as a match in every verse that the comment could be in. So 12,000 remarks on a commentary that was all unplaced, with 5,000 verses, took 9 seconds and 5 GB.

With `--sandhi`, 1,000 verses and 3,000 comments took under a second, and under 3 seconds with 3,000 remarks on 2.5 MB of explanations. But a quotation of one or two letters matches almost everywhere, and needs a verse number or longer neighbors. When all 3,000 remarks were like `[[ceti]]`, with no numbers, the run took 40 seconds and 12 GB, and listed 4 GB of ties. When most were like `[[sa ... ca]]`, it was stopped after 100 seconds, at 22 GB.
