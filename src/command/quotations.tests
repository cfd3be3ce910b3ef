// What a quotation matches as typed, and why a comment is unplaced.
import server/scenarios
import ../main { beside, success }

test "other hyphens and signs of abbreviation mark a cut too" with scenarios {
  base = "1 jīvasya\n2 jīva\n"
  comments = "[[jīva૰]] Cut.\n"
  remarks = """
    [[jīva˚ @ 1]] Ring.
    [[jīva\u{2010} @ 1]] Hyphen.
    [[\u{2011}vasya]] No-break hyphen.
    [[jīva– @ 1]] Dash.
    [[jīva –]] Not cut.

    """
  edition = """
    1 jīvasya
      ┌ «jīvasya» — tika, line 1
      │ Ring.
      ┌ «jīvasya» — tika, line 2
      │ Hyphen.
      ┌ «jīvasya» — tika, line 4
      │ Dash.
      ┌ «jīvasya» — tika, line 3
      │ No-break hyphen.
    2 jīva
      ┌ «jīva» — tika, line 5
      │ Not cut.

    ══ Unplaced comments ══

      ┌ Unplaced — bhashya, line 1
      ├ These locations are equally good. To choose one, end the quotation with its @.
      ├   @ 1   sutra, line 1: «jīvasya»
      ├   @ 2   sutra, line 2: «jīva»
      │ [[jīva૰]] Cut.

    """
  expect beside([base, comments, remarks]) == success(edition, "6 comments: 5 attached, 1 unplaced")
}

test "each quotation that can't be used has its own reason" with scenarios {
  base = "1 jīva ca ajīva ca\n"
  comments = """
    [[jīva] Unclosed.
    [[...]] Empty.
    [[ca @ 1 #3]] Third.
    [[ca @ 1-2]] A range.
    [[soul @ tika]] Too early.

    """
  remarks = "[[jīva]] The soul.\n"
  edition = """
    1 jīva ca ajīva ca
      ┌ «jīva» — tika, line 1
      │ The soul.

    ══ Unplaced comments ══

      ┌ Unplaced — bhashya, line 1
      ├ The quotation has no closing ]].
      │ [[jīva] Unclosed.

      ┌ Unplaced — bhashya, line 2
      ├ The quotation has no words.
      │ [[...]] Empty.

      ┌ Unplaced — bhashya, line 3
      ├ The quotation has no occurrence #3 in sutra at verse 1.
      │ [[ca @ 1 #3]] Third.

      ┌ Unplaced — bhashya, line 4
      ├ "1-2" is neither a verse number nor the name of an earlier file.
      │ [[ca @ 1-2]] A range.

      ┌ Unplaced — bhashya, line 5
      ├ "tika" is neither a verse number nor the name of an earlier file.
      │ [[soul @ tika]] Too early.

    """
  expect beside([base, comments, remarks]) == success(edition, "6 comments: 1 attached, 5 unplaced")
}

test "a cut keeps a diacritic, and a passage of over 30 words is shortened" with scenarios {
  words = List.filled_by(31, index => "w{index + 1}")
  base = "1 pitre\n2 pitr̥bhiḥ\n3 {words.join(" ")}"
  comments = """
    [[pitr-]] A cut keeps the diacritic.
    [[w1 ... w30]] Thirty words.
    [[w1 ... w31]] One more.

    """
  edition = """
    1 pitre
      ┌ «pitre» — bhashya, line 1
      │ A cut keeps the diacritic.
    2 pitr̥bhiḥ
    3 {words.join(" ")}
      ┌ «{words[..15].join(" ")} … {words[16..].join(" ")}» — bhashya, line 3
      │ One more.
      ┌ «{words[..30].join(" ")}» — bhashya, line 2
      │ Thirty words.

    """
  expect beside([base, comments]) == success(edition, "3 comments: 3 attached, 0 unplaced")
}
