# Commentary Beside Its Verse

`beside` makes a study edition from a base text and its commentaries. It finds the passage that each comment quotes, prints the comment beneath that verse, and nests later commentators' remarks beneath the comments that they discuss. A comment that it can't find, or that has several equally good locations, goes in a list at the end for a reader to settle.

## A first edition
The base text, example/sutra.txt, has a number on each verse:

```
Tattvārthasūtra

samyagdarśanajñānacāritrāṇi mokṣamārgaḥ ॥ 1.1 ॥

tattvārthaśraddhānaṃ samyagdarśanam ॥ 1.2 ॥

tan nisargād adhigamād vā ॥ 1.3 ॥

jīvājīvāsravabandhasaṃvaranirjarāmokṣās tattvam ॥ 1.4 ॥
```

Each comment in example/bhashya.txt starts a line by quoting that text:

```
[[samyag- ... -mārgaḥ]] Right faith, knowledge and conduct together are the path.
[[samyag- @ 1.2]] Right faith is trust in things as they are.
[[nisargād ... vā]] Right faith arises by nature, or through teaching.
```

And example/tika.txt comments mostly on the bhashya:

```
on: bhashya
[[together]] No one of the three is enough.
[[trust ... are]] Not mere opinion.
[[tattv- @ sutra]] That which is so.
```

Build the program, and give it the base text and then the commentaries, earliest first:

    stet build
    tmp/main example/sutra.txt example/bhashya.txt example/tika.txt

It prints this edition, and counts the comments on standard error:

```
Tattvārthasūtra

samyagdarśanajñānacāritrāṇi mokṣamārgaḥ ॥ 1.1 ॥
  ┌ «samyagdarśanajñānacāritrāṇi mokṣamārgaḥ» — bhashya, line 1
  │ Right faith, knowledge and conduct together are the path.
  │  ┌ «together» — tika, line 2
  │  │ No one of the three is enough.

tattvārthaśraddhānaṃ samyagdarśanam ॥ 1.2 ॥
  ┌ «samyagdarśanam» — bhashya, line 2
  │ Right faith is trust in things as they are.
  │  ┌ «trust in things as they are» — tika, line 3
  │  │ Not mere opinion.

tan nisargād adhigamād vā ॥ 1.3 ॥
  ┌ «nisargād adhigamād vā» — bhashya, line 3
  │ Right faith arises by nature, or through teaching.

jīvājīvāsravabandhasaṃvaranirjarāmokṣās tattvam ॥ 1.4 ॥

══ Unplaced comments ══

  ┌ Unplaced — tika, line 4
  ├ These locations are equally good. To choose one, end the quotation with its @.
  ├   @ sutra 1.2   sutra, line 5: «tattvārthaśraddhānaṃ» samyagdarśanam
  ├   @ sutra 1.4   sutra, line 9: jīvājīvāsravabandhasaṃvaranirjarāmokṣās «tattvam»
  │ [[tattv- @ sutra]] That which is so.
```

To settle that tie, change the quotation to `[[tattv- @ sutra 1.4]]` and run it again. Settle the earliest commentary first, since that can settle the remarks on it, or change what their `#` counts.

The files are only read. They must be UTF-8, with lines that end with LF or CR LF. The exit code is 0 if the edition was printed, even with unplaced comments, 2 if the arguments or a file couldn't be used, and 3 if the output couldn't be written.

## Typing the base text
A verse's number can open it, as in `1.2 text`, `1.2. text`, `(1.2) text` or `॥1.2॥ text`, or close it, as in `text ॥ १.२ ॥`, `text || 1.2 ||` or `text // 1.2 //`. At the end of a line, `text ॥ 1.2`, `text (1.2)`, `text । 1.2 ।` and `text | 1.2 |` close a verse too. The digits can be in any script. A blank line also ends a verse, and a paragraph with no number can still be quoted.

An *unread* mark, such as an opening `4a` or a closing `॥ 2-3 ॥`, parts the verses but gives no number. Standard error says how many there are, and the first one's line. Every mark is printed, but none can be quoted.

## Typing a commentary
A comment starts on a line that begins with `[[`, and runs until the next comment or `on:` line.

| Type | To quote |
|-|-|
| `[[tan nisargād]]` | these whole words |
| `[[tan ... vā]]` or `[[tan … vā]]` | from the first words to the last, within one verse or explanation |
| `[[samyag-]]`, `[[-mārgaḥ]]`, `[[-jñāna-]]` | the start, the end or any part of a word. `°` and `॰` mark such a *cut* too |
| `[[vā @ 1.3]]` | only in verse 1.3 |
| `[[faith @ bhashya]]` | an explanation in bhashya.txt |
| `[[faith @ bhashya 1.2]]` | one of its explanations of verse 1.2 |
| `[[ca @ 1.3 #2]]` | the second match in that verse, or with no verse number, in the file |

Diacritics have to match. Case, punctuation and line breaks don't.

A quotation is from the base text, unless it names an earlier file, or a line such as `on: bhashya` does so above it. That line isn't printed, and holds until the next one. A name may be in any case, and may have its file's extension.

## How a location is chosen
A quotation that matches in one place is attached there. If it matches in several, the order of the file decides. A *reading* is one way to locate all of the file's comments, and the best readings leave the fewest out of order, first by verse and then by word. If those all agree about a comment, it's attached. If not, it's a *tie*, and every location that they give it is listed. A verse number always wins over the order.

The order starts again at the first `on:` line that names each file, and each *part* is ordered as if it were a file of its own. So a commentary can go through the base text, and then after `on: bhashya` through the bhashya from verse 1. A later `on:` line for the same file doesn't start a part, nor does an `@`, so a commentary can also alternate verse by verse.

## How a comment can be misplaced
The program gives no warning of these, so check your files for them.

| What happens | What to type instead |
|-|-|
| **In the base text** | |
| A blank line inside a verse splits it. | Leave that line out. |
| A footnote mark like `(3)` at a line's end closes the verse, as a number. | Type it as `[3]`. |
| Text after a closing mark begins the next verse, even on the same line. | Put the mark after the verse's last word. |
| A `॥ 1 ॥` that begins a line opens a verse if words follow it, even if it was meant to close the one above. | Put it at the end of that verse's last line, or on a line by itself. |
| Any other opening number takes in a word that touches it, as in `1.jīva`. | Put a space after the number. |
| A `(2-3)`, `॥ 2-3` or `[7]` at a line's end is ordinary text, so its verse runs into the next. | Type `॥ 2-3 ॥` or `॥ 7 ॥`, or follow it with a blank line or an opening mark. |
| **In a commentary** | |
| Below the first quotation, a misspelled `on:` line is printed as text, and the same file as before is searched. | Type the name exactly, and look for a stray `on:` in the edition. |
| A `[[` in mid line, as in `2. [[jīva]]`, is text, so that comment joins the one above. | Begin the line with the `[[`. |
| A `:` isn't a visarga, so `[[जीव:]]` matches `जीव` and not `जीवः`. | Type `ः` or `ḥ`, in the text and in the quotation. |
| `[[jīvaḥ]]` isn't in `jīvaḥ¹` or `jī[va]ḥ`, and may go to a plain `jīvaḥ` elsewhere. | Quote `[[jīvaḥ¹]]` or `[[jī[va]ḥ]]`, or cut the word before its digit, as in `[[jīvaḥ-]]`. |
| In Harvard-Kyoto or ITRANS a capital is another letter, but `[[kAla]]` matches `kala` too. | Use IAST or Devanagari, or give the verse number. |
| **In the order, if a quotation matches in several places** | |
| A glossary, or any list that isn't in the text's order, is placed as if it were. | Give every quotation its verse, as in `[[jīva @ 1.4]]`, and a `#` if that verse has the words twice. |
| A file that goes back to a file it has named, as for each chapter, doesn't start the order again. | Put each stretch in a file of its own, or give verse numbers. |
| The first `on: sutra` starts a part even in a file that began on the base text with no `on:` line, so the comments above it don't guide those below. | Begin the file with `on: sutra`. |
| A second comment on the same word is taken for a refrain, and moves on to the word's next match. | Give both the same verse number and `#`, or put both under one quotation. |
| **With `--sandhi`** | |
| A short or mistyped quotation may be found inside another word, as `ca` is in `vacana`, or `samiti`, without its `iti`, in `sadā`. | Check each heading that has a `≈`, and quote more words or give the verse number. |
| A match by sound is as good as one as typed, so the option can move a comment or leave it in a tie. | Give the verse number. |

## Finding quotations by sound
A commentator writes `निसर्गादिति` or `adhigamāt` where the text has `तन्निसर्गादधिगमाद्वा`. With `--sandhi`, a verse or explanation that lacks a quotation as typed gets a second try by sound, and failing that, a third without a closing `iti`, `ityādi` or `ityādinā`. Devanagari then matches IAST, spaces don't matter, and a phrase's first and last letters may change as they do in sandhi. Sandhi inside a phrase isn't undone. NOTES.md has the exact rules.

What is found by sound is marked with `≈`, which a heading follows with the quotation:

    ┌ «तन्निसर्गादधिगमाद्वा» ≈ [[अधिगमात्]] — bhashya, line 5

## Fitting a page
`--width N` wraps long lines at their spaces, to N characters with the margin. N is a whole number, 30 or more. At a width of 40:

      ┌ «nisargād adhigamād vā» — bhashya,
      ┆ line 2
      │ Right faith arises by nature, or
      │ through teaching.

A long compound may run over. The base text is never wrapped, so type a long verse on several lines.

## Large files
Time and memory grow with the number of matches, so give verse numbers to quotations that match nearly everywhere. 60,000 comments that each matched once took half a second and 85 MB, but 10,000 that each matched all of 10,000 verses took 30 seconds and 7.5 GB. A remark on an unplaced comment costs as much as a match in every verse that the comment could be in. By sound, a quotation like `[[ceti]]` or `[[sa ... ca]]` matches almost everywhere, and a few thousand of them can list gigabytes of ties.

A long part that is far out of order can have too many readings to weigh. After a few seconds it's ordered by verse alone, so it has more ties, and each of them says why.

## What's proved and what's only tested
These rules are proved for every input, in a run that ends with exit code 0. A comment's *entry* is its heading and its text, as printed.

- **The base text is exact.** Every byte is printed in order, with only entries and line breaks put in.
- **Every comment appears once.** All of a commentary is in its comments, in order and once each, apart from `on:` lines and blanks. Each comment has one entry, with every line of its explanation that isn't blank, and with its quotation if it's unplaced.
- **A verse number limits the search.** A comment that gives one is only attached to, or offered, text under that number. It's printed after such a verse, or after the whole text. A remark's number only finds an unplaced comment whose own number is certain.
- **Equally good locations are reported.** Of the locations that a first pass by verse leaves, each one that a best reading uses is kept, as src/rule_of_order.stet defines that. A comment is attached only if just one is kept, and otherwise its entry lists them all. The search gets at least a billion steps for each part.
- **The passage has the quoted words.** It's in the file that the comment names. As typed, it has the phrases in order, all starting in one verse or explanation. They're whole words unless they're cut, and no cut drops a diacritic.
- **What is found by sound is marked.** It has a `≈`, and needs `--sandhi`. It has the letters that were looked for, in order and in one verse or explanation, and they differ only as the rules allow.
- **A remark is beneath its comment,** one level further in. Only remarks that are further in than that comment come between them.
- **Wrapping keeps every word,** in order and once each, behind a margin and the line's indent. No break is inside a word or before a danda. A line only runs over if it can't be broken, or by spaces at its end. Without `--width` nothing is wrapped, and the width never moves a comment.

Every run also checks that the order never rules out all of a comment's locations, and that the search meets its matches in order. It panics if either fails. So a quotation that the search found is never reported as missing.

The rest is only tested, including these jobs that the proofs rest on:

- **Reading the files.** This covers the marks, verses, words, letters and diacritics, where each comment and part ends, what a quotation says, and which file a name means.
- **Finding every match.** If the search missed one, a comment that should be in a tie could be attached. Counting for `#` is only tested too, as is skipping words just at a `...`.
- **Preparing a search by sound.** This covers reading Devanagari as IAST, dropping a final letter or an `iti`, and stopping at the first try that matches.
- **The rest of the order.** This covers the first pass, which verses a comment could be in, how steps are counted, and that no part affects another. Tests also show that a tie lists only the best locations, and that typing its `@` settles it.
- **The look of the page.** This covers the wording of headings, reasons, ties and the summary, and the margins. Tests also show that entries go between the text's lines, with their own lines in order, once each and nothing added.
- **The rest of wrapping.** This covers reading N, filling each line, wrapping an unplaced comment's heading and reason, and leaving the summary the same.
- **The run as a whole.** Tests show that it ends without a panic, and that each proved step's answer reaches the next.

The searches, the order and the wrapping are each compared with a slow model that tries everything. src/command/ has the command's tests by topic, and the scripts in test/ run large inputs. `stet prove` checks the proofs, and `stet test --scripts` runs the tests.
