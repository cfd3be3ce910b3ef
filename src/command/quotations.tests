// What a quotation matches as typed, and why a comment is unplaced.
import server/scenarios
import ../main { beside, success }

test "other hyphens and signs of abbreviation mark a cut too" with scenarios {
  base = "1 jīvasya\n2 jīva\n"
  comments = "[[jīva૰]] Cut.\n"
  remarks = """
    [[jīva˚ @ 1]] Ring.
    [[jīva\u{2010} @ 1]] Hyphen.
    [[\u{2011}vasya]] No-break hyphen.
    [[jīva– @ 1]] Dash.
    [[jīva –]] Not cut.

    """
  edition = """
    1 jīvasya
      ┌ «jīvasya» — tika, line 1
      │ Ring.
      ┌ «jīvasya» — tika, line 2
      │ Hyphen.
      ┌ «jīvasya» — tika, line 4
      │ Dash.
      ┌ «jīvasya» — tika, line 3
      │ No-break hyphen.
    2 jīva
      ┌ «jīva» — tika, line 5
      │ Not cut.

    ══ Unplaced comments ══

      ┌ Unplaced — bhashya, line 1
      ├ These locations are equally good. To choose one, end the quotation with its @.
      ├   @ 1   sutra, line 1: «jīvasya»
      ├   @ 2   sutra, line 2: «jīva»
      │ [[jīva૰]] Cut.

    """
  expect beside([base, comments, remarks]) == success(edition, "6 comments: 5 attached, 1 unplaced")
}
