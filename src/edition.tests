// The files are named a, b, c and so on, starting with the base text.
fn edition_of(files: [Str]) -> Text {
  names = ["a", "b", "c", "d"]
  var study = Study(names[0], files[0])
  for index in 1..files.size { study.add_commentary(names[index], files[index]) }
  write(study).into_text() else panic("the edition isn't UTF-8")
}

test "comments from every commentary are beneath their verse, in the order of their passages" {
  expect edition_of(["x y |\nz ॥1॥\n\nw ॥2॥", "[[y]] B1\n\n  more\n[[w]]", "[[x]] C1\n[[x…z]] C2"])
    == """
      x y |
      z ॥1॥
        ┌ «x y | z» — c, line 2
        │ C2
        ┌ «x» — c, line 1
        │ C1
        ┌ «y» — b, line 1
        │ B1
        │
        │   more

      w ॥2॥
        ┌ «w» — b, line 4

      """
}

test "the unplaced list has each comment as it was typed, and says why it's there" {
  expect edition_of(["1 x\n2 x\n", "Homage.\n[[x]] B1", "[[y]] C1\n[[y @ 1]] C2\n[[x @ 3]] C3"])
    == """
      1 x
      2 x

      ══ Unplaced comments ══

        ┌ Unplaced — b, line 1
        ├ This text comes before the file's first [[quotation]].
        │ Homage.

        ┌ Unplaced — b, line 2
        ├ These 2 locations are equally good:
        ├   a, line 1, verse 1: «x»
        ├   a, line 2, verse 2: «x»
        │ [[x]] B1

        ┌ Unplaced — c, line 1
        ├ The quotation isn't in a.
        │ [[y]] C1

        ┌ Unplaced — c, line 2
        ├ The quotation isn't in a at verse 1.
        │ [[y @ 1]] C2

        ┌ Unplaced — c, line 3
        ├ There is no verse 3 in a.
        │ [[x @ 3]] C3

      """
}

test "with no comments, the edition is the base text" (base: Text) {
  expect edition_of([base, ""]) == base
}

test "the base text keeps its spelling, spaces and line endings" {
  expect edition_of(["\u{feff}1 Ka\u{304}la \t\r\n\r\n\r\n2 kāla", "[[kāla @ 1]] B1\r\nB2\r\n"])
    == "\u{feff}1 Ka\u{304}la \t\r\n  ┌ «Ka\u{304}la» — b, line 1\n  │ B1\n  │ B2\n\r\n\r\n2 kāla"
}

test "a remark is beneath the comment that it quotes, even if that is unplaced" {
  expect edition_of([
    "1 x y\n",
    "[[z]] p\n[[x]] q r\n[[y]] s\n[[w @ c]] t",
    "on: b\n[[p]] C1\n[[r]] C2\n[[y @ a]] C3",
    "[[q @ b]] D1\n[[C2 @ c]] D2",
  ]) == """
      1 x y
        ┌ «x» — b, line 2
        │ q r
        │  ┌ «q» — d, line 1
        │  │ D1
        │  ┌ «r» — c, line 3
        │  │ C2
        │  │  ┌ «C2» — d, line 2
        │  │  │ D2
        ┌ «y» — b, line 3
        │ s
        ┌ «y» — c, line 4
        │ C3

      ══ Unplaced comments ══

        ┌ Unplaced — b, line 1
        ├ The quotation isn't in a.
        │ [[z]] p
        │  ┌ «p» — c, line 2
        │  │ C1

        ┌ Unplaced — b, line 4
        ├ "c" is neither a verse number nor the name of an earlier file.
        │ [[w @ c]] t

      """
}
