// Which on: lines count, and where they start the order again.
import server/scenarios
import ../main { beside, success }

test "an on: line counts after a title" with scenarios {
  base = "1 The soul knows.\n"
  comments = "[[knows]] The soul is aware.\n"
  remarks = """
    A short tika
    on: bhashya
    Homage.
    [[soul]] The living one.

    """
  edition = """
    1 The soul knows.
      ┌ «knows» — bhashya, line 1
      │ The soul is aware.
      │  ┌ «soul» — tika, line 4
      │  │ The living one.

    ══ Unplaced comments ══

      ┌ Unplaced — tika, line 1
      ├ This text comes before the file's first [[quotation]].
      │ A short tika

      ┌ Unplaced — tika, line 3
      ├ This text comes before the file's first [[quotation]].
      │ Homage.

    """
  expect beside([base, comments, remarks]) == success(edition, "4 comments: 2 attached, 2 unplaced")
}

test "below the first quotation, an on: line counts if it names a file" with scenarios {
  base = "1 The soul knows.\n"
  comments = "[[knows]] The soul is aware.\n"
  remarks = """
    [[soul]] What it dwells
    on: the body.
    on: bhashya
    Part two
    [[soul]] The living one.
    On: Sutra
    [[knows]] Always.

    """
  edition = """
    1 The soul knows.
      ┌ «soul» — tika, line 1
      │ What it dwells
      │ on: the body.
      ┌ «knows» — bhashya, line 1
      │ The soul is aware.
      │  ┌ «soul» — tika, line 5
      │  │ The living one.
      ┌ «knows» — tika, line 7
      │ Always.

    ══ Unplaced comments ══

      ┌ Unplaced — tika, line 4
      ├ This text has no [[quotation]].
      │ Part two

    """
  expect beside([base, comments, remarks]) == success(edition, "5 comments: 4 attached, 1 unplaced")
}

test "the order starts again at the first on: line for a file" with scenarios {
  base = "1 jīva\n2 ajīva\n3 bandha\n"
  comments = "[[jīva]] soul knows\n[[ajīva]] matter\n[[bandha]] soul bound\n"
  remarks = """
    [[jīva]] A
    [[ajīva]] B
    [[bandha]] C
    on: bhashya
    [[soul]] D
    [[matter]] E
    [[bandha @ sutra]] F

    """
  edition = """
    1 jīva
      ┌ «jīva» — bhashya, line 1
      │ soul knows
      │  ┌ «soul» — tika, line 5
      │  │ D
      ┌ «jīva» — tika, line 1
      │ A
    2 ajīva
      ┌ «ajīva» — bhashya, line 2
      │ matter
      │  ┌ «matter» — tika, line 6
      │  │ E
      ┌ «ajīva» — tika, line 2
      │ B
    3 bandha
      ┌ «bandha» — bhashya, line 3
      │ soul bound
      ┌ «bandha» — tika, line 3
      │ C
      ┌ «bandha» — tika, line 7
      │ F

    """
  expect beside([base, comments, remarks]) == success(edition, "9 comments: 9 attached, 0 unplaced")
}

test "a commentary that alternates verse by verse keeps its order" with scenarios {
  base = "1 jīva\n2 ajīva\n3 bandha\n"
  comments = "[[jīva]] soul knows\n[[ajīva]] matter\n[[bandha]] soul bound\n"
  remarks = """
    on: sutra
    [[jīva]] A
    on: bhashya
    [[knows]] B
    on: sutra
    [[bandha]] C
    on: bhashya
    [[soul]] D

    """
  edition = """
    1 jīva
      ┌ «jīva» — bhashya, line 1
      │ soul knows
      │  ┌ «knows» — tika, line 4
      │  │ B
      ┌ «jīva» — tika, line 2
      │ A
    2 ajīva
      ┌ «ajīva» — bhashya, line 2
      │ matter
    3 bandha
      ┌ «bandha» — bhashya, line 3
      │ soul bound
      │  ┌ «soul» — tika, line 8
      │  │ D
      ┌ «bandha» — tika, line 6
      │ C

    """
  expect beside([base, comments, remarks]) == success(edition, "7 comments: 7 attached, 0 unplaced")
}

test "the first on: sutra starts a part, even in a file that began on the base text"
    with scenarios {
  base = "1 jīva ca\n2 ajīva ca\n"
  comments = "[[ajīva]] A\non: sutra\n[[ca]] B\n"
  remarks = """
    on: sutra
    [[ajīva]] C
    on: sutra
    [[ca]] D

    """
  edition = """
    1 jīva ca
    2 ajīva ca
      ┌ «ajīva» — bhashya, line 1
      │ A
      ┌ «ajīva» — tika, line 2
      │ C
      ┌ «ca» — tika, line 4
      │ D

    ══ Unplaced comments ══

      ┌ Unplaced — bhashya, line 3
      ├ These locations are equally good. To choose one, end the quotation with its @.
      ├   @ 1   sutra, line 1: jīva «ca»
      ├   @ 2   sutra, line 2: ajīva «ca»
      │ [[ca]] B

    """
  expect beside([base, comments, remarks]) == success(edition, "4 comments: 3 attached, 1 unplaced")
}
