// These tests run the real main on a simulated machine.
import server/scenarios { CommandResult, run_command, start_command, write_file }

fn with_tool(scene: fn()) {
  scenarios.run(
    main,
    autostart: false,
    files: [("sutra.txt", "1 a b\n"), ("old/tika.txt", "[[b]] One.\n"), ("Tika.md", "[[c]] Two.")],
    scene,
  )
}

const file_names: List<Text> = ["sutra.txt", "bhashya.txt", "tika.txt"]

// Runs the tool on a base text and up to two commentaries.
fn run_on(texts: [Str], options: Str = "") -> CommandResult {
  for index, text in texts { write_file(file_names[index], text) }
  run_command("{options} {file_names[..texts.size].join(" ")}")
}

// Runs the tool once, on a machine of its own. Each file is a path and its text.
fn beside_files(files: [(Str, Str)], options: Str = "") -> CommandResult {
  var run = CommandResult {}
  with_tool(() => {
    for (path, text) in files { write_file(path, text) }
    run = run_command("{options} {files.map(file => "'{file.0}'").join(" ")}")
  })

  run
}

// The same, for files that have the usual names.
fn beside(texts: [Str], options: Str = "") -> CommandResult {
  beside_files(List.filled_by(texts.size, index => (file_names[index][..], texts[index])), options)
}

fn success(edition: Str, summary: Str, warning: Str? = none) -> CommandResult {
  first_line = if warning is some(text) { "beside: {text}\n" } else { "" }
  CommandResult { stdout: edition, stderr: "{first_line}beside: {summary}\n" }
}

fn refusal(message: Str) -> CommandResult {
  CommandResult { exit_code: 2, stderr: "beside: {message}\n" }
}

test "the edition is printed, and the comments are counted" with scenarios {
  with_tool(() => {
    expect run_command("sutra.txt old/tika.txt") == CommandResult {
      stdout: "1 a b\n  ┌ «b» — tika, line 1\n  │ One.\n",
      stderr: "beside: 1 comment: 1 attached, 0 unplaced\n",
    }
  })
}

// What an editor or a careless reader might strip, normalize or take for the end of a line.
table Oddity      | text: Str {
  byte_order_mark | "\u{feff}"
  cr_lf           | "\r\n"
  cr              | "\r"
  crs_then_lf     | "\r \r\n"
  lf              | "\n"
  spaces          | " \t\u{a0}"
  combining_mark  | "A\u{304}"
  composed        | "ā\u{958}"
  joiner          | "\u{200d}"
  controls        | "\u{0}\u{1a}\u{1b}\u{85}\u{2028}"
}

test "the base text is printed byte for byte, whatever it starts or ends with" with scenarios {
  with_tool(() => {
    for first in Oddity.all {
      for last in Oddity.all {
        before = "{first.text}{last.text} a {last.text}{first.text} b ॥१॥\n"
        after = "{first.text}{last.text}"
        write_file("odd.txt", before + after)
        run = run_command("odd.txt old/tika.txt")
        if first == :cr or last == :cr {
          expect run.exit_code == 2 and run.stdout == "" and run.stderr.contains("after a CR")
        } else {
          expect run.stdout == "{before}  ┌ «b» — tika, line 1\n  │ One.\n{after}"
        }
      }

      ends_with_cr = "a{first.text.trim_suffix("\r")} \r"
      expect run_on([ends_with_cr, ""]).stdout == ends_with_cr
    }
  })
}

test "an unplaced comment isn't a failure" with scenarios {
  with_tool(() => {
    run = run_command("sutra.txt Tika.md")
    expect run.exit_code == 0 and run.stderr == "beside: 1 comment: 0 attached, 1 unplaced\n"
  })
}

test "nothing is printed unless every file can be read and named" with scenarios {
  with_tool(() => {
    write_file("latin1.txt", [u8(0xe2), 0x20])
    expect run_command("sutra.txt Tika.md x") == refusal("\"x\": no such file or folder")
    expect run_command("latin1.txt Tika.md") == refusal("\"latin1.txt\": it isn't UTF-8 text")
    expect run_command("sutra.txt old/tika.txt Tika.md")
      == refusal("two files are named \"Tika\", so rename one")
    expect run_command("sutra.txt").exit_code == 2
  })
}

test "a file whose name ends with a number can be quoted" with scenarios {
  with_tool(() => {
    write_file("tika 2.txt", "[[b]] One.")
    write_file("notes.txt", "[[one @ tika 2]] Two.")
    expect run_command("sutra.txt 'tika 2.txt' notes.txt").stdout == """
      1 a b
        ┌ «b» — tika 2, line 1
        │ One.
        │  ┌ «One» — notes, line 1
        │  │ Two.

      """
  })
}

// What may follow "tika" in a file's name, and whether an @ could have that after a name too.
table Suffix     | text: Str   | is_limit: Bool {
  verse          | " 2"        | true
  long_verse     | " १.२"      | true
  occurrence     | " #2"       | true
  both           | " 2 #1"     | true
  no_break_space | "\u{a0}2"   | true
  digit          | "2"         | false
  word           | " 2 old"    | false
  two_spaces     | "  old"     | false
  joiner         | "\u{200d}s" | false
}

test "an @ finds the file that it names, unless the names are refused as alike" with scenarios {
  suffix = each(Suffix.all)
  other = each("tika", "bhashya")
  name = "tika{suffix.text}"
  with_tool(() => {
    write_file("{other}.txt", "[[b]] One.")
    write_file("{name}.txt", "[[a]] One.")
    for limit in ["", " 1", " #1", " 1 #1"] {
      write_file("notes.txt", "[[one @ {name}{limit}]] Two.")
      run = run_command("sutra.txt {other}.txt '{name}.txt' notes.txt")
      if suffix.is_limit and other == "tika" {
        expect run == refusal(
          "\"@ {name}\" could also mean a place in \"tika\", so rename one of those files"
        )
      } else {
        expect run.stdout.contains("— {name}, line 1\n  │ One.\n  │  ┌ «One» — notes")
      }
    }
  })
}

test "a reader that goes away ends the tool with 141" with scenarios {
  with_tool(() => {
    process = start_command("sutra.txt Tika.md")
    process.close_output()
    expect process.wait_for_exit(1m) == 141
  })
}

const sutra: [u8] = embed "../example/sutra.txt"
const bhashya: [u8] = embed "../example/bhashya.txt"
const tika: [u8] = embed "../example/tika.txt"
const example_edition: [u8] = embed "../example/edition.txt"

test "the example in README.md" with scenarios {
  files = [("sutra.txt", sutra), ("bhashya.txt", bhashya), ("tika.txt", tika)]
  scenarios.run(main, autostart: false, files: files, () => {
    run = run_command("sutra.txt bhashya.txt tika.txt")
    expect run.exit_code == 0 and run.stdout.bytes == example_edition
  })
}

test "a closing mark that isn't a number still parts two verses" with scenarios {
  base = """
    jīvo uvaogamao ॥ 1 ॥
    amutti kattā ॥ 2-3 ॥
    bhottā saṃsārattho ॥ 4 ॥

    """
  comments = """
    [[amutti]] Without form.
    [[kattā @ 4]] The doer.
    [[kattā @ 2]] The agent.
    [[bhottā @ 4]] The enjoyer.

    """
  edition = """
    jīvo uvaogamao ॥ 1 ॥
    amutti kattā ॥ 2-3 ॥
      ┌ «amutti» — bhashya, line 1
      │ Without form.
    bhottā saṃsārattho ॥ 4 ॥
      ┌ «bhottā» — bhashya, line 4
      │ The enjoyer.

    ══ Unplaced comments ══

      ┌ Unplaced — bhashya, line 2
      ├ The quotation isn't in sutra at verse 4.
      │ [[kattā @ 4]] The doer.

      ┌ Unplaced — bhashya, line 3
      ├ There is no verse 2 in sutra.
      │ [[kattā @ 2]] The agent.

    """
  warning = "1 unread verse mark in sutra, starting on line 2"
  expect beside([base, comments]) == success(edition, "4 comments: 2 attached, 2 unplaced", warning)
}

test "a closing number may have a full stop, single dandas or brackets" with scenarios {
  base = """
    jīva ca ॥ 5. ॥
    ajīva ca । ६ ।
    āsrava ca (7)
    bandha (2) ca | 8 |
    mokṣa ca ॥ 9 ॥

    """
  comments = """
    [[ca @ 5]] Five.
    [[ca @ 6]] Six.
    [[ca @ 7]] Seven.
    [[bandha ... ca @ 8]] Eight.
    [[ca @ 9]] Nine.

    """
  edition = """
    jīva ca ॥ 5. ॥
      ┌ «ca» — bhashya, line 1
      │ Five.
    ajīva ca । ६ ।
      ┌ «ca» — bhashya, line 2
      │ Six.
    āsrava ca (7)
      ┌ «ca» — bhashya, line 3
      │ Seven.
    bandha (2) ca | 8 |
      ┌ «bandha (2) ca» — bhashya, line 4
      │ Eight.
    mokṣa ca ॥ 9 ॥
      ┌ «ca» — bhashya, line 5
      │ Nine.

    """
  expect beside([base, comments]) == success(edition, "5 comments: 5 attached, 0 unplaced")
}

test "an opening mark that isn't a number starts a verse, and can't be quoted" with scenarios {
  base = """
    1 jīva tattvam
    2-3 ajīva tattvam
    (4a) āsrava
    5 bandha

    """
  comments = """
    [[tattvam @ 1]] Only the first.
    [[ajīva]] Not soul.
    [[āsrava @ 1]] Inflow.
    [[4a]] A mark.

    """
  edition = """
    1 jīva tattvam
      ┌ «tattvam» — bhashya, line 1
      │ Only the first.
    2-3 ajīva tattvam
      ┌ «ajīva» — bhashya, line 2
      │ Not soul.
    (4a) āsrava
    5 bandha

    ══ Unplaced comments ══

      ┌ Unplaced — bhashya, line 3
      ├ The quotation isn't in sutra at verse 1.
      │ [[āsrava @ 1]] Inflow.

      ┌ Unplaced — bhashya, line 4
      ├ The quotation isn't in sutra.
      │ [[4a]] A mark.

    """
  warning = "2 unread verse marks in sutra, starting on line 2"
  expect beside([base, comments]) == success(edition, "4 comments: 2 attached, 2 unplaced", warning)
}

test "a verse keeps its opening number, and a long stretch between dandas is text" with scenarios {
  base = """
    1 jīva || TS_1.1 ||
    2 ajīva (9)
    āsrava ॥ bandha saṃvara nirjarā 2 mokṣa ॥ tattvam ॥ 3 ॥

    """
  comments = """
    [[jīva @ 1]] Soul.
    [[ajīva @ 2]] Not soul.
    [[ajīva @ 9]] Nine.
    [[āsrava ... tattvam @ 3]] The rest.

    """
  edition = """
    1 jīva || TS_1.1 ||
      ┌ «jīva» — bhashya, line 1
      │ Soul.
    2 ajīva (9)
      ┌ «ajīva» — bhashya, line 2
      │ Not soul.
    āsrava ॥ bandha saṃvara nirjarā 2 mokṣa ॥ tattvam ॥ 3 ॥
      ┌ «āsrava ॥ bandha saṃvara nirjarā 2 mokṣa ॥ tattvam» — bhashya, line 4
      │ The rest.

    ══ Unplaced comments ══

      ┌ Unplaced — bhashya, line 3
      ├ There is no verse 9 in sutra.
      │ [[ajīva @ 9]] Nine.

    """
  warning = "1 unread verse mark in sutra, starting on line 1"
  expect beside([base, comments]) == success(edition, "4 comments: 3 attached, 1 unplaced", warning)
}

test "unread marks are counted, and the first one's line is given" with scenarios {
  (base, warning) = each(
    ("a ॥ 1 ॥\nb ॥ 2-3 ॥\nc ॥ 4 ॥\n", "1 unread verse mark in sutra, starting on line 2"),
    ("1 a\n2-3 b\n(4a) c\n5 d\n", "2 unread verse marks in sutra, starting on line 2"),
    ("1 a || TS_1.1 ||\n2 b (9)\n", "1 unread verse mark in sutra, starting on line 1"),
    ("a\r\n\r\n1a b ॥ 1a ॥ c ॥ 1b ॥", "3 unread verse marks in sutra, starting on line 3"),
  )

  with_tool(() => {
    run = run_on([base, "[[a]] One.\n4a ॥ 2-3 ॥"])
    expect run.exit_code == 0
    expect run.stderr == "beside: {warning}\nbeside: 1 comment: 1 attached, 0 unplaced\n"
  })
}

test "an on: line counts after a title" with scenarios {
  base = "1 The soul knows.\n"
  comments = "[[knows]] The soul is aware.\n"
  remarks = """
    A short tika
    on: bhashya
    Homage.
    [[soul]] The living one.

    """
  edition = """
    1 The soul knows.
      ┌ «knows» — bhashya, line 1
      │ The soul is aware.
      │  ┌ «soul» — tika, line 4
      │  │ The living one.

    ══ Unplaced comments ══

      ┌ Unplaced — tika, line 1
      ├ This text comes before the file's first [[quotation]].
      │ A short tika

      ┌ Unplaced — tika, line 3
      ├ This text comes before the file's first [[quotation]].
      │ Homage.

    """
  expect beside([base, comments, remarks]) == success(edition, "4 comments: 2 attached, 2 unplaced")
}

test "below the first quotation, an on: line counts if it names a file" with scenarios {
  base = "1 The soul knows.\n"
  comments = "[[knows]] The soul is aware.\n"
  remarks = """
    [[soul]] What it dwells
    on: the body.
    on: bhashya
    Part two
    [[soul]] The living one.
    On: Sutra
    [[knows]] Always.

    """
  edition = """
    1 The soul knows.
      ┌ «soul» — tika, line 1
      │ What it dwells
      │ on: the body.
      ┌ «knows» — bhashya, line 1
      │ The soul is aware.
      │  ┌ «soul» — tika, line 5
      │  │ The living one.
      ┌ «knows» — tika, line 7
      │ Always.

    ══ Unplaced comments ══

      ┌ Unplaced — tika, line 4
      ├ This text has no [[quotation]].
      │ Part two

    """
  expect beside([base, comments, remarks]) == success(edition, "5 comments: 4 attached, 1 unplaced")
}

fn cr_refusal(file: Str, line: Int) -> CommandResult {
  refusal("\"{file}\": line {line} has text after a CR, so save it with LF or CR LF line endings")
}

test "a commentary whose lines end with CR alone is refused" with scenarios {
  with_tool(() => {
    expect run_on(["1 jīva\n2 ajīva\n", "[[jīva]] Soul.\r[[ajīva]] Not soul.\r"])
      == cr_refusal("bhashya.txt", 1)
  })
}

test "a CR with nothing after it on its line is accepted" with scenarios {
  with_tool(() => {
    run = run_on(["1 jīva\r\r\n2 ajīva\r\n", "[[jīva]] Soul.\r\n[[ajīva]] Not soul.\r"])
    expect run.exit_code == 0
    expect run.stdout
      == "1 jīva\r\r\n  ┌ «jīva» — bhashya, line 1\n  │ Soul.\n"
        + "2 ajīva\r\n  ┌ «ajīva» — bhashya, line 2\n  │ Not soul.\n"
  })
}

table Stroke | text: Str   | is_visible: Bool {
  word       | "a"         | true
  danda      | "।"         | true
  cr         | "\r"        | false
  lf         | "\n"        | false
  spaces     | " \t\u{a0}" | false
  joiner     | "\u{200d}"  | false
}

// The first line on which an editor that breaks lines at a CR would show more text after one.
fn first_hidden_line(strokes: [Stroke]) -> Int? {
  var line = 1, has_cr = false
  for stroke in strokes {
    if has_cr and stroke.is_visible { return line }
    if stroke == :lf { line += 1 }
    has_cr = stroke == :cr or (has_cr and stroke != :lf)
  }

  none
}

test "any file is refused just when a CR would hide a line of it" (strokes: List<Stroke>)
    with scenarios {
  text = strokes.map(stroke => stroke.text).join("")
  with_tool(() => {
    for odd in 0..file_names.size {
      run = run_on(List.filled_by(file_names.size, index => if index == odd {
        text[..]
      } else {
        ""
      }))

      if first_hidden_line(strokes) is some(line) {
        expect run == cr_refusal(file_names[odd], line)
      } else {
        expect run.exit_code == 0
      }
    }
  })
}

test "commentators' own spellings are found by sound, and marked" with scenarios {
  base = "तत्त्वार्थश्रद्धानं सम्यग्दर्शनम् ॥ २ ॥\nतन्निसर्गादधिगमाद्वा ॥ ३ ॥\n"
  comments = """
    [[तत्त्वार्थेत्यादि]] Faith defined.
    [[सम्यग्दर्शनमिति]] Right faith.
    [[तदिति @ 3]] That faith.
    [[॰निसर्गाद्॰]] By nature.
    [[अधिगमात्]] Through teaching.

    """
  edition = """
    तत्त्वार्थश्रद्धानं सम्यग्दर्शनम् ॥ २ ॥
      ┌ «तत्त्वार्थश्रद्धानं» ≈ [[तत्त्वार्थेत्यादि]] — bhashya, line 1
      │ Faith defined.
      ┌ «सम्यग्दर्शनम्» ≈ [[सम्यग्दर्शनमिति]] — bhashya, line 2
      │ Right faith.
    तन्निसर्गादधिगमाद्वा ॥ ३ ॥
      ┌ «तन्निसर्गादधिगमाद्वा» ≈ [[तदिति @ 3]] — bhashya, line 3
      │ That faith.
      ┌ «तन्निसर्गादधिगमाद्वा» ≈ [[॰निसर्गाद्॰]] — bhashya, line 4
      │ By nature.
      ┌ «तन्निसर्गादधिगमाद्वा» ≈ [[अधिगमात्]] — bhashya, line 5
      │ Through teaching.

    """
  expect beside([base, comments], "--sandhi")
    == success(edition, "5 comments: 5 attached (5 by sound), 0 unplaced")
}

test "the order chooses among the locations of every try" with scenarios {
  base = "1 jīvo vacanaṃ ca\n2 guptisamitidharmāḥ sadā\n3 jīvaḥ\n"
  comments = "[[jīvaḥ]] The soul.\n[[ca]] And.\n[[samiti]] Care.\n"
  edition = """
    1 jīvo vacanaṃ ca
      ┌ «jīvo» ≈ [[jīvaḥ]] — bhashya, line 1
      │ The soul.
      ┌ «ca» — bhashya, line 2
      │ And.
    2 guptisamitidharmāḥ sadā
      ┌ «guptisamitidharmāḥ» ≈ [[samiti]] — bhashya, line 3
      │ Care.
    3 jīvaḥ

    """
  expect beside([base, comments], "--sandhi")
    == success(edition, "3 comments: 3 attached (2 by sound), 0 unplaced")
}

test "without the option, nothing is found by sound" with scenarios {
  base = "1 jīvo vacanaṃ ca\n2 guptisamitidharmāḥ sadā\n3 jīvaḥ\n"
  comments = "[[jīvaḥ]] The soul.\n[[ca]] And.\n[[samiti]] Care.\n"
  edition = """
    1 jīvo vacanaṃ ca
      ┌ «ca» — bhashya, line 2
      │ And.
    2 guptisamitidharmāḥ sadā
    3 jīvaḥ
      ┌ «jīvaḥ» — bhashya, line 1
      │ The soul.

    ══ Unplaced comments ══

      ┌ Unplaced — bhashya, line 3
      ├ The quotation isn't in sutra.
      │ [[samiti]] Care.

    """
  expect beside([base, comments]) == success(edition, "3 comments: 2 attached, 1 unplaced")
}

test "by sound, scripts, hyphens and nasals don't matter, but verses and long vowels do"
    with scenarios {
  base = "1 samyag-darśana-jñāna-cāri-\ntrāṇi\n2 bandhaḥ kāla\n3 saṅkhyā\n"
  comments = """
    [[samyagdarśana]] Faith.
    [[चारित्राणि]] Conduct.
    [[बंधः]] Bondage.
    [[kala]] A part.
    [[kālasaṅkhyā]] Both.
    [[saṁkhyā @ 2]] Misnumbered.
    [[saṁkhyā]] Number.

    """
  edition = """
    1 samyag-darśana-jñāna-cāri-
    trāṇi
      ┌ «samyag-darśana» ≈ [[samyagdarśana]] — bhashya, line 1
      │ Faith.
      ┌ «cāri- trāṇi» ≈ [[चारित्राणि]] — bhashya, line 2
      │ Conduct.
    2 bandhaḥ kāla
      ┌ «bandhaḥ» ≈ [[बंधः]] — bhashya, line 3
      │ Bondage.
    3 saṅkhyā
      ┌ «saṅkhyā» ≈ [[saṁkhyā]] — bhashya, line 7
      │ Number.

    ══ Unplaced comments ══

      ┌ Unplaced — bhashya, line 4
      ├ The quotation isn't in sutra.
      │ [[kala]] A part.

      ┌ Unplaced — bhashya, line 5
      ├ The quotation isn't in sutra.
      │ [[kālasaṅkhyā]] Both.

      ┌ Unplaced — bhashya, line 6
      ├ The quotation isn't in sutra at verse 2.
      │ [[saṁkhyā @ 2]] Misnumbered.

    """
  expect beside([base, comments], "--sandhi")
    == success(edition, "7 comments: 4 attached (4 by sound), 3 unplaced")
}

test "by sound, only a phrase's first and last letters may change" with scenarios {
  base = "1 सोऽपि\n2 caiva\n3 vyavahārarjusūtraśabdāḥ\n4 jīvājīvās tattvam\n5 madhvatra\n"
  comments = """
    [[api]] Also.
    [[eveti @ 2]] Only.
    [[ṛjusūtraḥ]] A standpoint.
    [[jīvaḥ ajīvaḥ]] Both.
    [[ajīvāḥ  ...
     tattvam]] The rest.
    [[madhvityādinā]] Honey.
    [[ā @ 5]] One letter.

    """
  edition = """
    1 सोऽपि
      ┌ «सोऽपि» ≈ [[api]] — bhashya, line 1
      │ Also.
    2 caiva
      ┌ «caiva» ≈ [[eveti @ 2]] — bhashya, line 2
      │ Only.
    3 vyavahārarjusūtraśabdāḥ
      ┌ «vyavahārarjusūtraśabdāḥ» ≈ [[ṛjusūtraḥ]] — bhashya, line 3
      │ A standpoint.
    4 jīvājīvās tattvam
      ┌ «jīvājīvās tattvam» ≈ [[ajīvāḥ ... tattvam]] — bhashya, line 5
      │ The rest.
    5 madhvatra
      ┌ «madhvatra» ≈ [[madhvityādinā]] — bhashya, line 7
      │ Honey.

    ══ Unplaced comments ══

      ┌ Unplaced — bhashya, line 4
      ├ The quotation isn't in sutra.
      │ [[jīvaḥ ajīvaḥ]] Both.

      ┌ Unplaced — bhashya, line 8
      ├ The quotation isn't in sutra at verse 5.
      │ [[ā @ 5]] One letter.

    """
  expect beside([base, comments], "--sandhi")
    == success(edition, "7 comments: 5 attached (5 by sound), 2 unplaced")
}

test "by sound, only a gap skips a word, and comments are printed in the order of their letters"
    with scenarios {
  base = "1 tattvārthaśraddhānaṃ samyagdarśanam\n2 tattvaṃ tu samyak\n"
  comments = """
    [[॰श्रद्धानम्]] Trust.
    [[तत्त्व॰ सम्यग्॰]] No word is skipped.
    [[tattva ... samyag @ 2]] One is skipped.

    """
  edition = """
    1 tattvārthaśraddhānaṃ samyagdarśanam
      ┌ «tattvārthaśraddhānaṃ samyagdarśanam» ≈ [[तत्त्व॰ सम्यग्॰]] — bhashya, line 2
      │ No word is skipped.
      ┌ «tattvārthaśraddhānaṃ» ≈ [[॰श्रद्धानम्]] — bhashya, line 1
      │ Trust.
    2 tattvaṃ tu samyak
      ┌ «tattvaṃ tu samyak» ≈ [[tattva ... samyag @ 2]] — bhashya, line 3
      │ One is skipped.

    """
  expect beside([base, comments], "--sandhi")
    == success(edition, "3 comments: 3 attached (3 by sound), 0 unplaced")
}

test "a tie marks what was found by sound, and numbers it last" with scenarios {
  base = "1 upayogo lakṣaṇam\n"
  comments = "[[upayogaḥ]] jīvasya bhāvo bodhaḥ\n[[lakṣaṇam]] asādhāraṇo bhāvaḥ\n"
  remarks = "on: bhashya\n[[bhāvaḥ]] A state.\n"
  edition = """
    1 upayogo lakṣaṇam
      ┌ «upayogo» ≈ [[upayogaḥ]] — bhashya, line 1
      │ jīvasya bhāvo bodhaḥ
      ┌ «lakṣaṇam» — bhashya, line 2
      │ asādhāraṇo bhāvaḥ

    ══ Unplaced comments ══

      ┌ Unplaced — tika, line 2
      ├ These locations are equally good. To choose one, end the quotation with its @.
      ├   @ 1 #2   bhashya, line 1: jīvasya «bhāvo» bodhaḥ ≈
      ├   @ 1 #1   bhashya, line 2: asādhāraṇo «bhāvaḥ»
      │ [[bhāvaḥ]] A state.

    """
  expect beside([base, comments, remarks], "--sandhi")
    == success(edition, "3 comments: 2 attached (1 by sound), 1 unplaced")
}

test "typing that tie's @ settles it" with scenarios {
  base = "1 upayogo lakṣaṇam\n"
  comments = "[[upayogaḥ]] jīvasya bhāvo bodhaḥ\n[[lakṣaṇam]] asādhāraṇo bhāvaḥ\n"
  remarks = "on: bhashya\n[[bhāvaḥ @ 1 #1]] A mark.\n[[bhāvaḥ @ 1 #2]] A state.\n"
  edition = """
    1 upayogo lakṣaṇam
      ┌ «upayogo» ≈ [[upayogaḥ]] — bhashya, line 1
      │ jīvasya bhāvo bodhaḥ
      │  ┌ «bhāvo» ≈ [[bhāvaḥ @ 1 #2]] — tika, line 3
      │  │ A state.
      ┌ «lakṣaṇam» — bhashya, line 2
      │ asādhāraṇo bhāvaḥ
      │  ┌ «bhāvaḥ» — tika, line 2
      │  │ A mark.

    """
  expect beside([base, comments, remarks], "--sandhi")
    == success(edition, "4 comments: 4 attached (2 by sound), 0 unplaced")
}

test "with the option, the summary counts what was found by sound even if that's nothing"
    with scenarios {
  with_tool(() => {
    expect run_command("sutra.txt old/tika.txt --sandhi") == CommandResult {
      stdout: "1 a b\n  ┌ «b» — tika, line 1\n  │ One.\n",
      stderr: "beside: 1 comment: 1 attached (0 by sound), 0 unplaced\n",
    }
  })
}

test "a heading has the quotation as typed, but with each run of spaces as one" with scenarios {
  with_tool(() => {
    expect run_on(["1 jīvo\n", "[[\t Jīvah\u{323},\r\n\u{a0}@sutra  १ ]] [[x]]"], "--sandhi").stdout
      == "1 jīvo\n  ┌ «jīvo» ≈ [[ Jīvah\u{323}, @sutra १ ]] — bhashya, line 1\n  │ [[x]]\n"
  })
}

test "an iti after a gap or a cut is dropped" with scenarios {
  base = """
    तत्त्वार्थश्रद्धानं सम्यग्दर्शनम् ॥ २ ॥
    तन्निसर्गादधिगमाद्वा ॥ ३ ॥
    जीवाजीवास्रवबन्धसंवरनिर्जरामोक्षास्तत्त्वम् ॥ ४ ॥

    """
  comments = """
    [[तत्त्वार्थ॰ इति]] One.
    [[nisargāt ... iti]] Two.
    [[jīvājīva- ityādi]] Three.
    [[v- iti]] Four.
    [[iti]] Five.

    """
  edition = """
    तत्त्वार्थश्रद्धानं सम्यग्दर्शनम् ॥ २ ॥
      ┌ «तत्त्वार्थश्रद्धानं» ≈ [[तत्त्वार्थ॰ इति]] — bhashya, line 1
      │ One.
    तन्निसर्गादधिगमाद्वा ॥ ३ ॥
      ┌ «तन्निसर्गादधिगमाद्वा» ≈ [[nisargāt ... iti]] — bhashya, line 2
      │ Two.
    जीवाजीवास्रवबन्धसंवरनिर्जरामोक्षास्तत्त्वम् ॥ ४ ॥
      ┌ «जीवाजीवास्रवबन्धसंवरनिर्जरामोक्षास्तत्त्वम्» ≈ [[jīvājīva- ityādi]] — bhashya, line 3
      │ Three.

    ══ Unplaced comments ══

      ┌ Unplaced — bhashya, line 4
      ├ The quotation isn't in sutra.
      │ [[v- iti]] Four.

      ┌ Unplaced — bhashya, line 5
      ├ The quotation isn't in sutra.
      │ [[iti]] Five.

    """
  expect beside([base, comments], "--sandhi")
    == success(edition, "5 comments: 3 attached (3 by sound), 2 unplaced")
}

test "a width wraps headings, comments and remarks behind their margins" with scenarios {
  base = "tan nisargād adhigamād vā ॥ 3 ॥\n"
  comments = "\n[[nisargād ... vā]] Right faith arises by nature, or through teaching.\n"
  remarks = """
    on: bhashya
    [[or through teaching]] That is, from a teacher or from scripture, and not by oneself.

    """
  edition = """
    tan nisargād adhigamād vā ॥ 3 ॥
      ┌ «nisargād adhigamād vā» — bhashya,
      ┆ line 2
      │ Right faith arises by nature, or
      │ through teaching.
      │  ┌ «or through teaching» — tika,
      │  ┆ line 2
      │  │ That is, from a teacher or from
      │  │ scripture, and not by oneself.

    """
  expect beside([base, comments, remarks], "--width 40")
    == success(edition, "2 comments: 2 attached, 0 unplaced")
}

test "a wrapped line keeps its indent and inner spaces, and short lines aren't joined"
    with scenarios {
  base = "1 jīva ajīva\n"
  comments = """
    [[jīva]] The soul is what can know.
    The soul is what can sense.
    The jīva is what can know.
    It acts.
    It reaps.

      As is said:  it is aware,  and has no form.

    """
  edition = """
    1 jīva ajīva
      ┌ «jīva» — bhashya, line 1
      │ The soul is what can know.
      │ The soul is what can
      │ sense.
      │ The jīva is what can
      │ know.
      │ It acts.
      │ It reaps.
      │
      │   As is said:  it is
      │   aware,  and has no form.

    """
  expect beside([base, comments], "--width 30")
    == success(edition, "1 comment: 1 attached, 0 unplaced")
}

test "a long compound runs over, and no line is broken before a danda" with scenarios {
  base = "तत्त्वम् ॥ ४ ॥\n"
  comments = """
    [[तत्त्वम्]] See jīvājīvāsravabandhasaṃvaranirjarāmokṣāḥ for the seven.
    tasya bhāvas tattvam ucyate । tad eva
    tad eva tattvam ity ucyate । kutaḥ
    tad eva tattvam ity ucyate || iti

    """
  edition = """
    तत्त्वम् ॥ ४ ॥
      ┌ «तत्त्वम्» — b, line 1
      │ See
      │ jīvājīvāsravabandhasaṃvaranirjarāmokṣāḥ
      │ for the seven.
      │ tasya bhāvas tattvam
      │ ucyate । tad eva
      │ tad eva tattvam ity
      │ ucyate । kutaḥ
      │ tad eva tattvam ity
      │ ucyate || iti

    """
  expect beside_files([("a.txt", base), ("b.txt", comments)], "--width 30")
    == success(edition, "1 comment: 1 attached, 0 unplaced")
}

test "the unplaced list is wrapped too" with scenarios {
  base = "1 matiḥ smṛtiḥ saṃjñā cintā\n2 matiḥ śrutam avadhiḥ\n"
  comments = "[[matiḥ]] Knowledge that comes through the senses and the mind.\n"
  remarks = "[[senses @ bhashya]] They are five, from touch up to hearing.\n"
  edition = """
    1 matiḥ smṛtiḥ saṃjñā cintā
    2 matiḥ śrutam avadhiḥ

    ══ Unplaced comments ══

      ┌ Unplaced — bhashya, line 1
      ├ These locations are equally good. To
      ┆ choose one, end the quotation with
      ┆ its @.
      ├   @ 1   sutra, line 1: «matiḥ»
      ┆   smṛtiḥ saṃjñā cintā
      ├   @ 2   sutra, line 2: «matiḥ»
      ┆   śrutam avadhiḥ
      │ [[matiḥ]] Knowledge that comes
      │ through the senses and the mind.
      │  ┌ «senses» — tika, line 1
      │  │ They are five, from touch up to
      │  │ hearing.

    """
  expect beside([base, comments, remarks], "--width 40")
    == success(edition, "2 comments: 1 attached, 1 unplaced")
}

test "a heading that has a ≈ is wrapped like any other" with scenarios {
  base = "tan nisargād adhigamād vā ॥ 3 ॥\n"
  comments = "[[adhigamāt @ 3]] Through teaching.\n"
  edition = """
    tan nisargād adhigamād vā ॥ 3 ॥
      ┌ «adhigamād» ≈ [[adhigamāt @ 3]] —
      ┆ bhashya, line 1
      │ Through teaching.

    """
  expect beside([base, comments], "--sandhi --width 40")
    == success(edition, "1 comment: 1 attached (1 by sound), 0 unplaced")
}

test "a width has to be a whole number, 30 or more" with scenarios {
  with_tool(() => {
    for width in ["29", "0", "-40", "40.5", "4e1", "wide", "''"] {
      run = run_on(["1 jīva\n", "[[jīva]] The soul.\n"], "--width {width}")
      expect run.exit_code == 2 and run.stdout == "" and run.stderr.contains("--width")
    }

    run = run_command("sutra.txt bhashya.txt --width")
    expect run.exit_code == 2 and run.stdout == "" and run.stderr.contains("--width")
  })
}

test "no width is too wide, and with none, nothing is wrapped" with scenarios {
  long = "word ".repeat(500) + "end"
  with_tool(() => {
    for options in ["", "--width 2507", "--width=99999999999999999999"] {
      expect run_on(["1 a\n", "[[a]] {long}"], options).stdout
        == "1 a\n  ┌ «a» — bhashya, line 1\n  │ {long}\n"
    }
  })
}

test "the base text is never wrapped, even if it looks like a comment" with scenarios {
  base = "  │ {"word ".repeat(20)}a ॥ 1 ॥\n"
  with_tool(() => {
    expect run_on([base, "[[a]] One."], "--width 30").stdout
      == "{base}  ┌ «a» — bhashya, line 1\n  │ One.\n"
  })
}

test "the order starts again at the first on: line for a file" with scenarios {
  base = "1 jīva\n2 ajīva\n3 bandha\n"
  comments = "[[jīva]] soul knows\n[[ajīva]] matter\n[[bandha]] soul bound\n"
  remarks = """
    [[jīva]] A
    [[ajīva]] B
    [[bandha]] C
    on: bhashya
    [[soul]] D
    [[matter]] E
    [[bandha @ sutra]] F

    """
  edition = """
    1 jīva
      ┌ «jīva» — bhashya, line 1
      │ soul knows
      │  ┌ «soul» — tika, line 5
      │  │ D
      ┌ «jīva» — tika, line 1
      │ A
    2 ajīva
      ┌ «ajīva» — bhashya, line 2
      │ matter
      │  ┌ «matter» — tika, line 6
      │  │ E
      ┌ «ajīva» — tika, line 2
      │ B
    3 bandha
      ┌ «bandha» — bhashya, line 3
      │ soul bound
      ┌ «bandha» — tika, line 3
      │ C
      ┌ «bandha» — tika, line 7
      │ F

    """
  expect beside([base, comments, remarks]) == success(edition, "9 comments: 9 attached, 0 unplaced")
}

test "a commentary that alternates verse by verse keeps its order" with scenarios {
  base = "1 jīva\n2 ajīva\n3 bandha\n"
  comments = "[[jīva]] soul knows\n[[ajīva]] matter\n[[bandha]] soul bound\n"
  remarks = """
    on: sutra
    [[jīva]] A
    on: bhashya
    [[knows]] B
    on: sutra
    [[bandha]] C
    on: bhashya
    [[soul]] D

    """
  edition = """
    1 jīva
      ┌ «jīva» — bhashya, line 1
      │ soul knows
      │  ┌ «knows» — tika, line 4
      │  │ B
      ┌ «jīva» — tika, line 2
      │ A
    2 ajīva
      ┌ «ajīva» — bhashya, line 2
      │ matter
    3 bandha
      ┌ «bandha» — bhashya, line 3
      │ soul bound
      │  ┌ «soul» — tika, line 8
      │  │ D
      ┌ «bandha» — tika, line 6
      │ C

    """
  expect beside([base, comments, remarks]) == success(edition, "7 comments: 7 attached, 0 unplaced")
}

test "a closing number needs no last dandas at a line's end" with scenarios {
  base = "jīva ca ॥ 3\najīva ca || ४.\nāsrava 5\nbandha ca ॥ 6 ॥\n"
  comments = """
    [[ca @ 3]] Three.
    [[jīva @ 4]] Misnumbered.
    [[ca @ 4]] Four.
    [[āsrava @ 6]] Six.

    """
  edition = """
    jīva ca ॥ 3
      ┌ «ca» — bhashya, line 1
      │ Three.
    ajīva ca || ४.
      ┌ «ca» — bhashya, line 3
      │ Four.
    āsrava 5
    bandha ca ॥ 6 ॥
      ┌ «āsrava» — bhashya, line 4
      │ Six.

    ══ Unplaced comments ══

      ┌ Unplaced — bhashya, line 2
      ├ The quotation isn't in sutra at verse 4.
      │ [[jīva @ 4]] Misnumbered.

    """
  expect beside([base, comments]) == success(edition, "4 comments: 3 attached, 1 unplaced")
}

test "a number in double dandas opens a line that has words" with scenarios {
  base = "Title\n॥1॥ jīva ca\n|| 2 || ajīva\nca\n\nbandha ca\n॥3॥\n"
  comments = """
    [[title @ 1]] Not a verse.
    [[ca @ 1]] One.
    [[ca @ 2]] Two.
    [[ca @ 3]] Three.

    """
  edition = """
    Title
    ॥1॥ jīva ca
      ┌ «ca» — bhashya, line 2
      │ One.
    || 2 || ajīva
    ca
      ┌ «ca» — bhashya, line 3
      │ Two.

    bandha ca
    ॥3॥
      ┌ «ca» — bhashya, line 4
      │ Three.

    ══ Unplaced comments ══

      ┌ Unplaced — bhashya, line 1
      ├ The quotation isn't in sutra at verse 1.
      │ [[title @ 1]] Not a verse.

    """
  expect beside([base, comments]) == success(edition, "4 comments: 3 attached, 1 unplaced")
}

test "a file may be named with its own extension" with scenarios {
  base = "1 The soul knows.\n"
  comments = "[[knows]] The soul is aware.\n"
  remarks = """
    [[knows]] Always.
    on: bhashya.txt
    [[soul]] The living one.
    on: sutra.md
    [[aware]] Awake.
    [[soul @ Sutra.TXT 1]] The self.

    """
  edition = """
    1 The soul knows.
      ┌ «soul» — tika, line 6
      │ The self.
      ┌ «knows» — bhashya, line 1
      │ The soul is aware.
      │  ┌ «soul» — tika, line 3
      │  │ The living one.
      │  │ on: sutra.md
      │  ┌ «aware» — tika, line 5
      │  │ Awake.
      ┌ «knows» — tika, line 1
      │ Always.

    """
  expect beside([base, comments, remarks]) == success(edition, "5 comments: 5 attached, 0 unplaced")
}

// The whole name of a commentary's file, and another way to type that.
table Filed | name: Str | whole: Str    | retyped: Str {
  plain     | "bhashya" | "bhashya.txt" | "BHASHYA.Txt"
  capitals  | "Bhāṣya"  | "Bhāṣya.MD"   | "bha\u{304}ṣya.\u{200d}md"
  two_stops | "tika.v2" | "tika.v2.txt" | "Tika.V2.TXT"
  numbered  | "tika 2"  | "tika 2.txt"  | "tika  2.txt"
  digits    | "tika"    | "tika.001"    | "TIKA.001"
}

// Wherever a name can be typed. NAME is the file's, and each of these has one remark on it or more.
table Mention | typed: Str {
  at_top      | "on: NAME\n[[s @ 2]]"
  below       | "[[a]]\non: NAME\n[[s @ 2]]"
  after_at    | "[[t @ NAME]]"
  with_verse  | "[[s @ NAME 2]]"
  with_count  | "[[s @ NAME #2]]"
  with_both   | "[[s @ NAME 2 #1]]"
  new_part    | "[[b]]\non: NAME\n[[s]]\n[[s]]"
  same_part   | "on: SHORT\n[[t]]\non: NAME\n[[s]]"
}

test "wherever a file is named, it makes no difference if its extension is typed" with scenarios {
  filed = each(Filed.all)
  with_tool(() => {
    write_file("sutra.txt", "1 a s\n2 b t\n")
    write_file("old/{filed.whole}", "[[a]] s\n[[b]] t s\n")
    for mention in Mention.all {
      runs = [filed.name, filed.whole, filed.retyped].map(name => {
        write_file("notes.txt", mention.typed.replace("NAME", name).replace("SHORT", filed.name))
        run_command("sutra.txt 'old/{filed.whole}' notes.txt")
      })

      expect runs[0].stdout.contains("│  ┌") and runs[0].stderr.ends_with(" 0 unplaced\n")
      expect runs[1] == runs[0] and runs[2] == runs[0]
    }
  })
}

test "a name is never taken for a file with its extension if another file has it" with scenarios {
  (name, is_earlier) = (each("bhashya.txt", "bhashya.txt 1"), each(true, false))
  remarks = each("[[one @ {name}]]", "[[a]]\non: {name}\n[[one]]")
  with_tool(() => {
    write_file("bhashya.txt", "[[a]] One.")
    write_file("{name}.md", "[[b]] One.")
    write_file("notes.txt", remarks)
    rest = if is_earlier { "'{name}.md' notes.txt" } else { "notes.txt '{name}.md'" }
    printed = run_command("sutra.txt bhashya.txt {rest}").stdout
    expect printed.count("«One»") == if is_earlier { 1 } else { 0 }
    expect printed.contains(
      if is_earlier {
        "— {name}, line 1\n  │ One.\n  │  ┌ «One» — notes"
      } else {
        "\"{name}\" is neither a verse number nor the name of an earlier file."
      }
    )
  })
}

test "a tie and a reason give a name with its extension, if that's how it was typed"
    with scenarios {
  with_tool(() => {
    write_file("2.txt", "[[x]] s s")
    write_file("notes.txt", "[[s @ 2.txt]]\n[[s @ Notes.txt]]\n[[s @ 2.md]]")
    printed = run_command("sutra.txt 2.txt notes.txt").stdout
    expect printed.contains("  ├   @ 2.txt #2   2, line 1: s «s»\n")
    expect printed.contains("\"Notes.txt\" is neither") and printed.contains("\"2.md\" is neither")
  })
}

test "other hyphens and signs of abbreviation mark a cut too" with scenarios {
  base = "1 jīvasya\n2 jīva\n"
  comments = "[[jīva૰]] Cut.\n"
  remarks = """
    [[jīva˚ @ 1]] Ring.
    [[jīva\u{2010} @ 1]] Hyphen.
    [[\u{2011}vasya]] No-break hyphen.
    [[jīva– @ 1]] Dash.
    [[jīva –]] Not cut.

    """
  edition = """
    1 jīvasya
      ┌ «jīvasya» — tika, line 1
      │ Ring.
      ┌ «jīvasya» — tika, line 2
      │ Hyphen.
      ┌ «jīvasya» — tika, line 4
      │ Dash.
      ┌ «jīvasya» — tika, line 3
      │ No-break hyphen.
    2 jīva
      ┌ «jīva» — tika, line 5
      │ Not cut.

    ══ Unplaced comments ══

      ┌ Unplaced — bhashya, line 1
      ├ These locations are equally good. To choose one, end the quotation with its @.
      ├   @ 1   sutra, line 1: «jīvasya»
      ├   @ 2   sutra, line 2: «jīva»
      │ [[jīva૰]] Cut.

    """
  expect beside([base, comments, remarks]) == success(edition, "6 comments: 5 attached, 1 unplaced")
}

test "an invisible character doesn't let a line start with a danda" with scenarios {
  base = "1 a\n"
  comments = """
    [[a]] tad eva tattvam ity ucyate \u{200b}। kutaḥ
    tad eva tattvam ity ucyate \u{200d}\u{200c}॥ iti
    tad eva tattvam ity ucyate \u{200c} | iti
    tad eva tattvam ity ucyate \u{200b}kutaḥ

    """
  edition = """
    1 a
      ┌ «a» — b, line 1
      │ tad eva tattvam ity
      │ ucyate \u{200b}। kutaḥ
      │ tad eva tattvam ity
      │ ucyate \u{200d}\u{200c}॥ iti
      │ tad eva tattvam ity
      │ ucyate \u{200c} | iti
      │ tad eva tattvam ity ucyate
      │ \u{200b}kutaḥ

    """
  expect beside_files([("a.txt", base), ("b.txt", comments)], "--width 30")
    == success(edition, "1 comment: 1 attached, 0 unplaced")
}
