// How the marks of the base text part its verses, and give them their numbers.
import server/scenarios
import ../main { beside, success }

test "a closing number may have a full stop, single dandas or brackets" with scenarios {
  base = """
    jīva ca ॥ 5. ॥
    ajīva ca । ६ ।
    āsrava ca (7)
    bandha (2) ca | 8 |
    mokṣa ca ॥ 9 ॥

    """
  comments = """
    [[ca @ 5]] Five.
    [[ca @ 6]] Six.
    [[ca @ 7]] Seven.
    [[bandha ... ca @ 8]] Eight.
    [[ca @ 9]] Nine.

    """
  edition = """
    jīva ca ॥ 5. ॥
      ┌ «ca» — bhashya, line 1
      │ Five.
    ajīva ca । ६ ।
      ┌ «ca» — bhashya, line 2
      │ Six.
    āsrava ca (7)
      ┌ «ca» — bhashya, line 3
      │ Seven.
    bandha (2) ca | 8 |
      ┌ «bandha (2) ca» — bhashya, line 4
      │ Eight.
    mokṣa ca ॥ 9 ॥
      ┌ «ca» — bhashya, line 5
      │ Nine.

    """
  expect beside([base, comments]) == success(edition, "5 comments: 5 attached, 0 unplaced")
}

test "a closing number needs no last dandas at a line's end" with scenarios {
  base = "jīva ca ॥ 3\najīva ca || ४.\nāsrava 5\nbandha ca ॥ 6 ॥\n"
  comments = """
    [[ca @ 3]] Three.
    [[jīva @ 4]] Misnumbered.
    [[ca @ 4]] Four.
    [[āsrava @ 6]] Six.

    """
  edition = """
    jīva ca ॥ 3
      ┌ «ca» — bhashya, line 1
      │ Three.
    ajīva ca || ४.
      ┌ «ca» — bhashya, line 3
      │ Four.
    āsrava 5
    bandha ca ॥ 6 ॥
      ┌ «āsrava» — bhashya, line 4
      │ Six.

    ══ Unplaced comments ══

      ┌ Unplaced — bhashya, line 2
      ├ The quotation isn't in sutra at verse 4.
      │ [[jīva @ 4]] Misnumbered.

    """
  expect beside([base, comments]) == success(edition, "4 comments: 3 attached, 1 unplaced")
}

test "a number in double dandas opens a line that has words" with scenarios {
  base = "Title\n॥1॥ jīva ca\n|| 2 || ajīva\nca\n\nbandha ca\n॥3॥\n"
  comments = """
    [[title @ 1]] Not a verse.
    [[ca @ 1]] One.
    [[ca @ 2]] Two.
    [[ca @ 3]] Three.

    """
  edition = """
    Title
    ॥1॥ jīva ca
      ┌ «ca» — bhashya, line 2
      │ One.
    || 2 || ajīva
    ca
      ┌ «ca» — bhashya, line 3
      │ Two.

    bandha ca
    ॥3॥
      ┌ «ca» — bhashya, line 4
      │ Three.

    ══ Unplaced comments ══

      ┌ Unplaced — bhashya, line 1
      ├ The quotation isn't in sutra at verse 1.
      │ [[title @ 1]] Not a verse.

    """
  expect beside([base, comments]) == success(edition, "4 comments: 3 attached, 1 unplaced")
}

test "a closing mark that isn't a number still parts two verses" with scenarios {
  base = """
    jīvo uvaogamao ॥ 1 ॥
    amutti kattā ॥ 2-3 ॥
    bhottā saṃsārattho ॥ 4 ॥

    """
  comments = """
    [[amutti]] Without form.
    [[kattā @ 4]] The doer.
    [[kattā @ 2]] The agent.
    [[bhottā @ 4]] The enjoyer.

    """
  edition = """
    jīvo uvaogamao ॥ 1 ॥
    amutti kattā ॥ 2-3 ॥
      ┌ «amutti» — bhashya, line 1
      │ Without form.
    bhottā saṃsārattho ॥ 4 ॥
      ┌ «bhottā» — bhashya, line 4
      │ The enjoyer.

    ══ Unplaced comments ══

      ┌ Unplaced — bhashya, line 2
      ├ The quotation isn't in sutra at verse 4.
      │ [[kattā @ 4]] The doer.

      ┌ Unplaced — bhashya, line 3
      ├ There is no verse 2 in sutra.
      │ [[kattā @ 2]] The agent.

    """
  warning = "1 unread verse mark in sutra, starting on line 2"
  expect beside([base, comments]) == success(edition, "4 comments: 2 attached, 2 unplaced", warning)
}

test "an opening mark that isn't a number starts a verse, and can't be quoted" with scenarios {
  base = """
    1 jīva tattvam
    2-3 ajīva tattvam
    (4a) āsrava
    5 bandha

    """
  comments = """
    [[tattvam @ 1]] Only the first.
    [[ajīva]] Not soul.
    [[āsrava @ 1]] Inflow.
    [[4a]] A mark.

    """
  edition = """
    1 jīva tattvam
      ┌ «tattvam» — bhashya, line 1
      │ Only the first.
    2-3 ajīva tattvam
      ┌ «ajīva» — bhashya, line 2
      │ Not soul.
    (4a) āsrava
    5 bandha

    ══ Unplaced comments ══

      ┌ Unplaced — bhashya, line 3
      ├ The quotation isn't in sutra at verse 1.
      │ [[āsrava @ 1]] Inflow.

      ┌ Unplaced — bhashya, line 4
      ├ The quotation isn't in sutra.
      │ [[4a]] A mark.

    """
  warning = "2 unread verse marks in sutra, starting on line 2"
  expect beside([base, comments]) == success(edition, "4 comments: 2 attached, 2 unplaced", warning)
}

test "a verse keeps its opening number, and a long stretch between dandas is text" with scenarios {
  base = """
    1 jīva || TS_1.1 ||
    2 ajīva (9)
    āsrava ॥ bandha saṃvara nirjarā 2 mokṣa ॥ tattvam ॥ 3 ॥

    """
  comments = """
    [[jīva @ 1]] Soul.
    [[ajīva @ 2]] Not soul.
    [[ajīva @ 9]] Nine.
    [[āsrava ... tattvam @ 3]] The rest.

    """
  edition = """
    1 jīva || TS_1.1 ||
      ┌ «jīva» — bhashya, line 1
      │ Soul.
    2 ajīva (9)
      ┌ «ajīva» — bhashya, line 2
      │ Not soul.
    āsrava ॥ bandha saṃvara nirjarā 2 mokṣa ॥ tattvam ॥ 3 ॥
      ┌ «āsrava ॥ bandha saṃvara nirjarā 2 mokṣa ॥ tattvam» — bhashya, line 4
      │ The rest.

    ══ Unplaced comments ══

      ┌ Unplaced — bhashya, line 3
      ├ There is no verse 9 in sutra.
      │ [[ajīva @ 9]] Nine.

    """
  warning = "1 unread verse mark in sutra, starting on line 1"
  expect beside([base, comments]) == success(edition, "4 comments: 3 attached, 1 unplaced", warning)
}

test "unread marks are counted, and the first one's line is given" with scenarios {
  (base, warning) = each(
    ("a ॥ 1 ॥\nb ॥ 2-3 ॥\nc ॥ 4 ॥\n", "1 unread verse mark in sutra, starting on line 2"),
    ("1 a\n2-3 b\n(4a) c\n5 d\n", "2 unread verse marks in sutra, starting on line 2"),
    ("1 a || TS_1.1 ||\n2 b (9)\n", "1 unread verse mark in sutra, starting on line 1"),
    ("a\r\n\r\n1a b ॥ 1a ॥ c ॥ 1b ॥", "3 unread verse marks in sutra, starting on line 3"),
  )

  run = beside([base, "[[a]] One.\n4a ॥ 2-3 ॥"])
  expect run.exit_code == 0
  expect run.stderr == "beside: {warning}\nbeside: 1 comment: 1 attached, 0 unplaced\n"
}

test "two marks may share a double danda, and a line of just (7) opens a verse" with scenarios {
  base = """
    jīva ca
    ॥ 1 ॥ 25 ॥
    ajīva ca
    (7)
    bandha ca

    mokṣa ca ॥ 8 ॥ 26

    """
  comments = """
    [[ca @ 1]] One.
    [[ajīva @ 7]] Not seven.
    [[ca @ 7]] Seven.
    [[ca @ 8]] Eight.
    [[ca @ 26]] Empty.

    """
  edition = """
    jīva ca
    ॥ 1 ॥ 25 ॥
      ┌ «ca» — bhashya, line 1
      │ One.
    ajīva ca
    (7)
    bandha ca
      ┌ «ca» — bhashya, line 3
      │ Seven.

    mokṣa ca ॥ 8 ॥ 26
      ┌ «ca» — bhashya, line 4
      │ Eight.

    ══ Unplaced comments ══

      ┌ Unplaced — bhashya, line 2
      ├ The quotation isn't in sutra at verse 7.
      │ [[ajīva @ 7]] Not seven.

      ┌ Unplaced — bhashya, line 5
      ├ The quotation isn't in sutra at verse 26.
      │ [[ca @ 26]] Empty.

    """
  expect beside([base, comments]) == success(edition, "5 comments: 3 attached, 2 unplaced")
}
