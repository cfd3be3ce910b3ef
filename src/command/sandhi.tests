// What --sandhi finds by sound, and how the edition shows it.
import server/scenarios { CommandResult, run_command }
import ../main { beside, success, with_tool }

test "commentators' own spellings are found by sound, and marked" with scenarios {
  base = "तत्त्वार्थश्रद्धानं सम्यग्दर्शनम् ॥ २ ॥\nतन्निसर्गादधिगमाद्वा ॥ ३ ॥\n"
  comments = """
    [[तत्त्वार्थेत्यादि]] Faith defined.
    [[सम्यग्दर्शनमिति]] Right faith.
    [[तदिति @ 3]] That faith.
    [[॰निसर्गाद्॰]] By nature.
    [[अधिगमात्]] Through teaching.

    """
  edition = """
    तत्त्वार्थश्रद्धानं सम्यग्दर्शनम् ॥ २ ॥
      ┌ «तत्त्वार्थश्रद्धानं» ≈ [[तत्त्वार्थेत्यादि]] — bhashya, line 1
      │ Faith defined.
      ┌ «सम्यग्दर्शनम्» ≈ [[सम्यग्दर्शनमिति]] — bhashya, line 2
      │ Right faith.
    तन्निसर्गादधिगमाद्वा ॥ ३ ॥
      ┌ «तन्निसर्गादधिगमाद्वा» ≈ [[तदिति @ 3]] — bhashya, line 3
      │ That faith.
      ┌ «तन्निसर्गादधिगमाद्वा» ≈ [[॰निसर्गाद्॰]] — bhashya, line 4
      │ By nature.
      ┌ «तन्निसर्गादधिगमाद्वा» ≈ [[अधिगमात्]] — bhashya, line 5
      │ Through teaching.

    """
  expect beside([base, comments], "--sandhi")
    == success(edition, "5 comments: 5 attached (5 by sound), 0 unplaced")
}

test "by sound, scripts, hyphens and nasals don't matter, but verses and long vowels do"
    with scenarios {
  base = "1 samyag-darśana-jñāna-cāri-\ntrāṇi\n2 bandhaḥ kāla\n3 saṅkhyā\n"
  comments = """
    [[samyagdarśana]] Faith.
    [[चारित्राणि]] Conduct.
    [[बंधः]] Bondage.
    [[kala]] A part.
    [[kālasaṅkhyā]] Both.
    [[saṁkhyā @ 2]] Misnumbered.
    [[saṁkhyā]] Number.

    """
  edition = """
    1 samyag-darśana-jñāna-cāri-
    trāṇi
      ┌ «samyag-darśana» ≈ [[samyagdarśana]] — bhashya, line 1
      │ Faith.
      ┌ «cāri- trāṇi» ≈ [[चारित्राणि]] — bhashya, line 2
      │ Conduct.
    2 bandhaḥ kāla
      ┌ «bandhaḥ» ≈ [[बंधः]] — bhashya, line 3
      │ Bondage.
    3 saṅkhyā
      ┌ «saṅkhyā» ≈ [[saṁkhyā]] — bhashya, line 7
      │ Number.

    ══ Unplaced comments ══

      ┌ Unplaced — bhashya, line 4
      ├ The quotation isn't in sutra.
      │ [[kala]] A part.

      ┌ Unplaced — bhashya, line 5
      ├ The quotation isn't in sutra.
      │ [[kālasaṅkhyā]] Both.

      ┌ Unplaced — bhashya, line 6
      ├ The quotation isn't in sutra at verse 2.
      │ [[saṁkhyā @ 2]] Misnumbered.

    """
  expect beside([base, comments], "--sandhi")
    == success(edition, "7 comments: 4 attached (4 by sound), 3 unplaced")
}

test "by sound, only a phrase's first and last letters may change" with scenarios {
  base = "1 सोऽपि\n2 caiva\n3 vyavahārarjusūtraśabdāḥ\n4 jīvājīvās tattvam\n5 madhvatra\n"
  comments = """
    [[api]] Also.
    [[eveti @ 2]] Only.
    [[ṛjusūtraḥ]] A standpoint.
    [[jīvaḥ ajīvaḥ]] Both.
    [[ajīvāḥ  ...
     tattvam]] The rest.
    [[madhvityādinā]] Honey.
    [[ā @ 5]] One letter.

    """
  edition = """
    1 सोऽपि
      ┌ «सोऽपि» ≈ [[api]] — bhashya, line 1
      │ Also.
    2 caiva
      ┌ «caiva» ≈ [[eveti @ 2]] — bhashya, line 2
      │ Only.
    3 vyavahārarjusūtraśabdāḥ
      ┌ «vyavahārarjusūtraśabdāḥ» ≈ [[ṛjusūtraḥ]] — bhashya, line 3
      │ A standpoint.
    4 jīvājīvās tattvam
      ┌ «jīvājīvās tattvam» ≈ [[ajīvāḥ ... tattvam]] — bhashya, line 5
      │ The rest.
    5 madhvatra
      ┌ «madhvatra» ≈ [[madhvityādinā]] — bhashya, line 7
      │ Honey.

    ══ Unplaced comments ══

      ┌ Unplaced — bhashya, line 4
      ├ The quotation isn't in sutra.
      │ [[jīvaḥ ajīvaḥ]] Both.

      ┌ Unplaced — bhashya, line 8
      ├ The quotation isn't in sutra at verse 5.
      │ [[ā @ 5]] One letter.

    """
  expect beside([base, comments], "--sandhi")
    == success(edition, "7 comments: 5 attached (5 by sound), 2 unplaced")
}

test "by sound, only a gap skips a word, and comments are printed in the order of their letters"
    with scenarios {
  base = "1 tattvārthaśraddhānaṃ samyagdarśanam\n2 tattvaṃ tu samyak\n"
  comments = """
    [[॰श्रद्धानम्]] Trust.
    [[तत्त्व॰ सम्यग्॰]] No word is skipped.
    [[tattva ... samyag @ 2]] One is skipped.

    """
  edition = """
    1 tattvārthaśraddhānaṃ samyagdarśanam
      ┌ «tattvārthaśraddhānaṃ samyagdarśanam» ≈ [[तत्त्व॰ सम्यग्॰]] — bhashya, line 2
      │ No word is skipped.
      ┌ «tattvārthaśraddhānaṃ» ≈ [[॰श्रद्धानम्]] — bhashya, line 1
      │ Trust.
    2 tattvaṃ tu samyak
      ┌ «tattvaṃ tu samyak» ≈ [[tattva ... samyag @ 2]] — bhashya, line 3
      │ One is skipped.

    """
  expect beside([base, comments], "--sandhi")
    == success(edition, "3 comments: 3 attached (3 by sound), 0 unplaced")
}

test "an iti after a gap or a cut is dropped" with scenarios {
  base = """
    तत्त्वार्थश्रद्धानं सम्यग्दर्शनम् ॥ २ ॥
    तन्निसर्गादधिगमाद्वा ॥ ३ ॥
    जीवाजीवास्रवबन्धसंवरनिर्जरामोक्षास्तत्त्वम् ॥ ४ ॥

    """
  comments = """
    [[तत्त्वार्थ॰ इति]] One.
    [[nisargāt ... iti]] Two.
    [[jīvājīva- ityādi]] Three.
    [[v- iti]] Four.
    [[iti]] Five.

    """
  edition = """
    तत्त्वार्थश्रद्धानं सम्यग्दर्शनम् ॥ २ ॥
      ┌ «तत्त्वार्थश्रद्धानं» ≈ [[तत्त्वार्थ॰ इति]] — bhashya, line 1
      │ One.
    तन्निसर्गादधिगमाद्वा ॥ ३ ॥
      ┌ «तन्निसर्गादधिगमाद्वा» ≈ [[nisargāt ... iti]] — bhashya, line 2
      │ Two.
    जीवाजीवास्रवबन्धसंवरनिर्जरामोक्षास्तत्त्वम् ॥ ४ ॥
      ┌ «जीवाजीवास्रवबन्धसंवरनिर्जरामोक्षास्तत्त्वम्» ≈ [[jīvājīva- ityādi]] — bhashya, line 3
      │ Three.

    ══ Unplaced comments ══

      ┌ Unplaced — bhashya, line 4
      ├ The quotation isn't in sutra.
      │ [[v- iti]] Four.

      ┌ Unplaced — bhashya, line 5
      ├ The quotation isn't in sutra.
      │ [[iti]] Five.

    """
  expect beside([base, comments], "--sandhi")
    == success(edition, "5 comments: 3 attached (3 by sound), 2 unplaced")
}

test "the order chooses among the locations of every try" with scenarios {
  base = "1 jīvo vacanaṃ ca\n2 guptisamitidharmāḥ sadā\n3 jīvaḥ\n"
  comments = "[[jīvaḥ]] The soul.\n[[ca]] And.\n[[samiti]] Care.\n"
  edition = """
    1 jīvo vacanaṃ ca
      ┌ «jīvo» ≈ [[jīvaḥ]] — bhashya, line 1
      │ The soul.
      ┌ «ca» — bhashya, line 2
      │ And.
    2 guptisamitidharmāḥ sadā
      ┌ «guptisamitidharmāḥ» ≈ [[samiti]] — bhashya, line 3
      │ Care.
    3 jīvaḥ

    """
  expect beside([base, comments], "--sandhi")
    == success(edition, "3 comments: 3 attached (2 by sound), 0 unplaced")
}

test "without the option, nothing is found by sound" with scenarios {
  base = "1 jīvo vacanaṃ ca\n2 guptisamitidharmāḥ sadā\n3 jīvaḥ\n"
  comments = "[[jīvaḥ]] The soul.\n[[ca]] And.\n[[samiti]] Care.\n"
  edition = """
    1 jīvo vacanaṃ ca
      ┌ «ca» — bhashya, line 2
      │ And.
    2 guptisamitidharmāḥ sadā
    3 jīvaḥ
      ┌ «jīvaḥ» — bhashya, line 1
      │ The soul.

    ══ Unplaced comments ══

      ┌ Unplaced — bhashya, line 3
      ├ The quotation isn't in sutra.
      │ [[samiti]] Care.

    """
  expect beside([base, comments]) == success(edition, "3 comments: 2 attached, 1 unplaced")
}

test "a tie marks what was found by sound, and numbers it last" with scenarios {
  base = "1 upayogo lakṣaṇam\n"
  comments = "[[upayogaḥ]] jīvasya bhāvo bodhaḥ\n[[lakṣaṇam]] asādhāraṇo bhāvaḥ\n"
  remarks = "on: bhashya\n[[bhāvaḥ]] A state.\n"
  edition = """
    1 upayogo lakṣaṇam
      ┌ «upayogo» ≈ [[upayogaḥ]] — bhashya, line 1
      │ jīvasya bhāvo bodhaḥ
      ┌ «lakṣaṇam» — bhashya, line 2
      │ asādhāraṇo bhāvaḥ

    ══ Unplaced comments ══

      ┌ Unplaced — tika, line 2
      ├ These locations are equally good. To choose one, end the quotation with its @.
      ├   @ 1 #2   bhashya, line 1: jīvasya «bhāvo» bodhaḥ ≈
      ├   @ 1 #1   bhashya, line 2: asādhāraṇo «bhāvaḥ»
      │ [[bhāvaḥ]] A state.

    """
  expect beside([base, comments, remarks], "--sandhi")
    == success(edition, "3 comments: 2 attached (1 by sound), 1 unplaced")
}

test "typing that tie's @ settles it" with scenarios {
  base = "1 upayogo lakṣaṇam\n"
  comments = "[[upayogaḥ]] jīvasya bhāvo bodhaḥ\n[[lakṣaṇam]] asādhāraṇo bhāvaḥ\n"
  remarks = "on: bhashya\n[[bhāvaḥ @ 1 #1]] A mark.\n[[bhāvaḥ @ 1 #2]] A state.\n"
  edition = """
    1 upayogo lakṣaṇam
      ┌ «upayogo» ≈ [[upayogaḥ]] — bhashya, line 1
      │ jīvasya bhāvo bodhaḥ
      │  ┌ «bhāvo» ≈ [[bhāvaḥ @ 1 #2]] — tika, line 3
      │  │ A state.
      ┌ «lakṣaṇam» — bhashya, line 2
      │ asādhāraṇo bhāvaḥ
      │  ┌ «bhāvaḥ» — tika, line 2
      │  │ A mark.

    """
  expect beside([base, comments, remarks], "--sandhi")
    == success(edition, "4 comments: 4 attached (2 by sound), 0 unplaced")
}

test "a heading has the quotation as typed, but with each run of spaces as one" with scenarios {
  expect beside(["1 jīvo\n", "[[\t Jīvah\u{323},\r\n\u{a0}@sutra  १ ]] [[x]]"], "--sandhi").stdout
    == "1 jīvo\n  ┌ «jīvo» ≈ [[ Jīvah\u{323}, @sutra १ ]] — bhashya, line 1\n  │ [[x]]\n"
}

test "with the option, the summary counts what was found by sound even if that's nothing"
    with scenarios {
  with_tool(() => {
    expect run_command("sutra.txt old/tika.txt --sandhi") == CommandResult {
      stdout: "1 a b\n  ┌ «b» — tika, line 1\n  │ One.\n",
      stderr: "beside: 1 comment: 1 attached (0 by sound), 0 unplaced\n",
    }
  })
}
