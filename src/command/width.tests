// How --width fits the entries to a page.
import server/scenarios { run_command }
import ../main { beside, beside_files, run_on, success, with_tool }

test "a width wraps headings, comments and remarks behind their margins" with scenarios {
  base = "tan nisargād adhigamād vā ॥ 3 ॥\n"
  comments = "\n[[nisargād ... vā]] Right faith arises by nature, or through teaching.\n"
  remarks = """
    on: bhashya
    [[or through teaching]] That is, from a teacher or from scripture, and not by oneself.

    """
  edition = """
    tan nisargād adhigamād vā ॥ 3 ॥
      ┌ «nisargād adhigamād vā» — bhashya,
      ┆ line 2
      │ Right faith arises by nature, or
      │ through teaching.
      │  ┌ «or through teaching» — tika,
      │  ┆ line 2
      │  │ That is, from a teacher or from
      │  │ scripture, and not by oneself.

    """
  expect beside([base, comments, remarks], "--width 40")
    == success(edition, "2 comments: 2 attached, 0 unplaced")
}

test "a wrapped line keeps its indent and inner spaces, and short lines aren't joined"
    with scenarios {
  base = "1 jīva ajīva\n"
  comments = """
    [[jīva]] The soul is what can know.
    The soul is what can sense.
    The jīva is what can know.
    It acts.
    It reaps.

      As is said:  it is aware,  and has no form.

    """
  edition = """
    1 jīva ajīva
      ┌ «jīva» — bhashya, line 1
      │ The soul is what can know.
      │ The soul is what can
      │ sense.
      │ The jīva is what can
      │ know.
      │ It acts.
      │ It reaps.
      │
      │   As is said:  it is
      │   aware,  and has no form.

    """
  expect beside([base, comments], "--width 30")
    == success(edition, "1 comment: 1 attached, 0 unplaced")
}

test "a long compound runs over, and no line is broken before a danda" with scenarios {
  base = "तत्त्वम् ॥ ४ ॥\n"
  comments = """
    [[तत्त्वम्]] See jīvājīvāsravabandhasaṃvaranirjarāmokṣāḥ for the seven.
    tasya bhāvas tattvam ucyate । tad eva
    tad eva tattvam ity ucyate । kutaḥ
    tad eva tattvam ity ucyate || iti

    """
  edition = """
    तत्त्वम् ॥ ४ ॥
      ┌ «तत्त्वम्» — b, line 1
      │ See
      │ jīvājīvāsravabandhasaṃvaranirjarāmokṣāḥ
      │ for the seven.
      │ tasya bhāvas tattvam
      │ ucyate । tad eva
      │ tad eva tattvam ity
      │ ucyate । kutaḥ
      │ tad eva tattvam ity
      │ ucyate || iti

    """
  expect beside_files([("a.txt", base), ("b.txt", comments)], "--width 30")
    == success(edition, "1 comment: 1 attached, 0 unplaced")
}

test "an invisible character doesn't let a line start with a danda" with scenarios {
  base = "1 a\n"
  comments = """
    [[a]] tad eva tattvam ity ucyate \u{200b}। kutaḥ
    tad eva tattvam ity ucyate \u{200d}\u{200c}॥ iti
    tad eva tattvam ity ucyate \u{200c} | iti
    tad eva tattvam ity ucyate \u{200b}kutaḥ

    """
  edition = """
    1 a
      ┌ «a» — b, line 1
      │ tad eva tattvam ity
      │ ucyate \u{200b}। kutaḥ
      │ tad eva tattvam ity
      │ ucyate \u{200d}\u{200c}॥ iti
      │ tad eva tattvam ity
      │ ucyate \u{200c} | iti
      │ tad eva tattvam ity ucyate
      │ \u{200b}kutaḥ

    """
  expect beside_files([("a.txt", base), ("b.txt", comments)], "--width 30")
    == success(edition, "1 comment: 1 attached, 0 unplaced")
}

test "the unplaced list is wrapped too" with scenarios {
  base = "1 matiḥ smṛtiḥ saṃjñā cintā\n2 matiḥ śrutam avadhiḥ\n"
  comments = "[[matiḥ]] Knowledge that comes through the senses and the mind.\n"
  remarks = "[[senses @ bhashya]] They are five, from touch up to hearing.\n"
  edition = """
    1 matiḥ smṛtiḥ saṃjñā cintā
    2 matiḥ śrutam avadhiḥ

    ══ Unplaced comments ══

      ┌ Unplaced — bhashya, line 1
      ├ These locations are equally good. To
      ┆ choose one, end the quotation with
      ┆ its @.
      ├   @ 1   sutra, line 1: «matiḥ»
      ┆   smṛtiḥ saṃjñā cintā
      ├   @ 2   sutra, line 2: «matiḥ»
      ┆   śrutam avadhiḥ
      │ [[matiḥ]] Knowledge that comes
      │ through the senses and the mind.
      │  ┌ «senses» — tika, line 1
      │  │ They are five, from touch up to
      │  │ hearing.

    """
  expect beside([base, comments, remarks], "--width 40")
    == success(edition, "2 comments: 1 attached, 1 unplaced")
}

test "a heading that has a ≈ is wrapped like any other" with scenarios {
  base = "tan nisargād adhigamād vā ॥ 3 ॥\n"
  comments = "[[adhigamāt @ 3]] Through teaching.\n"
  edition = """
    tan nisargād adhigamād vā ॥ 3 ॥
      ┌ «adhigamād» ≈ [[adhigamāt @ 3]] —
      ┆ bhashya, line 1
      │ Through teaching.

    """
  expect beside([base, comments], "--sandhi --width 40")
    == success(edition, "1 comment: 1 attached (1 by sound), 0 unplaced")
}

test "the base text is never wrapped, even if it looks like a comment" with scenarios {
  base = "  │ {"word ".repeat(20)}a ॥ 1 ॥\n"
  expect beside([base, "[[a]] One."], "--width 30").stdout
    == "{base}  ┌ «a» — bhashya, line 1\n  │ One.\n"
}

test "a width has to be a whole number, 30 or more" with scenarios {
  with_tool(() => {
    for width in ["29", "0", "-40", "40.5", "4e1", "wide", "''"] {
      run = run_on(["1 jīva\n", "[[jīva]] The soul.\n"], "--width {width}")
      expect run.exit_code == 2 and run.stdout == "" and run.stderr.contains("--width")
    }

    run = run_command("sutra.txt bhashya.txt --width")
    expect run.exit_code == 2 and run.stdout == "" and run.stderr.contains("--width")
  })
}

test "no width is too wide, and with none, nothing is wrapped" with scenarios {
  long = "word ".repeat(500) + "end"
  with_tool(() => {
    for options in ["", "--width 2507", "--width=99999999999999999999"] {
      expect run_on(["1 a\n", "[[a]] {long}"], options).stdout
        == "1 a\n  ┌ «a» — bhashya, line 1\n  │ {long}\n"
    }
  })
}
