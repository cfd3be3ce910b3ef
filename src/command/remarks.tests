// Where a remark on an earlier commentary goes.
import server/scenarios
import ../main { beside, success }

test "a remark on a remark is limited by the verse that the order gave the first comment"
    with scenarios {
  base = """
    dumapattae, mā pamāyae ॥ 1 ॥
    kusagge, mā pamāyae ॥ 2 ॥
    ittariyammi, mā pamāyae ॥ 3 ॥

    """
  comments = """
    [[mā pamāyae]] Life falls like a leaf.
    [[mā pamāyae]] Life is a dewdrop.
    [[mā pamāyae]] Life is short.

    """
  remarks = "[[life @ bhashya 2]] That of a human.\n"
  notes = """
    [[human @ tika 2]] Hard to gain.
    [[human @ tika 3]] Misnumbered.

    """
  edition = """
    dumapattae, mā pamāyae ॥ 1 ॥
      ┌ «mā pamāyae» — bhashya, line 1
      │ Life falls like a leaf.
    kusagge, mā pamāyae ॥ 2 ॥
      ┌ «mā pamāyae» — bhashya, line 2
      │ Life is a dewdrop.
      │  ┌ «Life» — tika, line 1
      │  │ That of a human.
      │  │  ┌ «human» — notes, line 1
      │  │  │ Hard to gain.
    ittariyammi, mā pamāyae ॥ 3 ॥
      ┌ «mā pamāyae» — bhashya, line 3
      │ Life is short.

    ══ Unplaced comments ══

      ┌ Unplaced — notes, line 2
      ├ The quotation isn't in tika at verse 3.
      │ [[human @ tika 3]] Misnumbered.

    """
  expect beside([base, comments, remarks, notes])
    == success(edition, "6 comments: 5 attached, 1 unplaced")
}

test "a remark may go to an unplaced comment, which lies after its attached neighbor"
    with scenarios {
  base = "1 jīva\n2 ajīva\n3 bandha\n"
  comments = """
    [[jīva]] soul
    [[ajīva]] matter
    [[bandha]] bondage
    [[bandah]] soul bound

    """
  remarks = "on: bhashya\n[[bondage]] A\n[[soul]] B\n"
  edition = """
    1 jīva
      ┌ «jīva» — bhashya, line 1
      │ soul
    2 ajīva
      ┌ «ajīva» — bhashya, line 2
      │ matter
    3 bandha
      ┌ «bandha» — bhashya, line 3
      │ bondage
      │  ┌ «bondage» — tika, line 2
      │  │ A

    ══ Unplaced comments ══

      ┌ Unplaced — bhashya, line 4
      ├ The quotation isn't in sutra.
      │ [[bandah]] soul bound
      │  ┌ «soul» — tika, line 3
      │  │ B

    """
  expect beside([base, comments, remarks]) == success(edition, "6 comments: 5 attached, 1 unplaced")
}
