// Which file a name means, after an @ or in an on: line.
import server/scenarios { run_command, write_file }
import ../main { beside, beside_files, refusal, success, with_tool }

test "a file whose name ends with a number can be quoted" with scenarios {
  with_tool(() => {
    write_file("tika 2.txt", "[[b]] One.")
    write_file("notes.txt", "[[one @ tika 2]] Two.")
    expect run_command("sutra.txt 'tika 2.txt' notes.txt").stdout == """
      1 a b
        ┌ «b» — tika 2, line 1
        │ One.
        │  ┌ «One» — notes, line 1
        │  │ Two.

      """
  })
}

// What may follow "tika" in a file's name, and whether an @ could have that after a name too.
table Suffix     | text: Str   | is_limit: Bool {
  verse          | " 2"        | true
  long_verse     | " १.२"      | true
  occurrence     | " #2"       | true
  both           | " 2 #1"     | true
  no_break_space | "\u{a0}2"   | true
  digit          | "2"         | false
  word           | " 2 old"    | false
  two_spaces     | "  old"     | false
  joiner         | "\u{200d}s" | false
}

test "an @ finds the file that it names, unless the names are refused as alike" with scenarios {
  suffix = each(Suffix.all)
  other = each("tika", "bhashya")
  name = "tika{suffix.text}"
  with_tool(() => {
    write_file("{other}.txt", "[[b]] One.")
    write_file("{name}.txt", "[[a]] One.")
    for limit in ["", " 1", " #1", " 1 #1"] {
      write_file("notes.txt", "[[one @ {name}{limit}]] Two.")
      run = run_command("sutra.txt {other}.txt '{name}.txt' notes.txt")
      if suffix.is_limit and other == "tika" {
        expect run == refusal(
          "\"@ {name}\" could also mean a place in \"tika\", so rename one of those files"
        )
      } else {
        expect run.stdout.contains("— {name}, line 1\n  │ One.\n  │  ┌ «One» — notes")
      }
    }
  })
}

test "a file may be named with its own extension" with scenarios {
  base = "1 The soul knows.\n"
  comments = "[[knows]] The soul is aware.\n"
  remarks = """
    [[knows]] Always.
    on: bhashya.txt
    [[soul]] The living one.
    on: sutra.md
    [[aware]] Awake.
    [[soul @ Sutra.TXT 1]] The self.

    """
  edition = """
    1 The soul knows.
      ┌ «soul» — tika, line 6
      │ The self.
      ┌ «knows» — bhashya, line 1
      │ The soul is aware.
      │  ┌ «soul» — tika, line 3
      │  │ The living one.
      │  │ on: sutra.md
      │  ┌ «aware» — tika, line 5
      │  │ Awake.
      ┌ «knows» — tika, line 1
      │ Always.

    """
  expect beside([base, comments, remarks]) == success(edition, "5 comments: 5 attached, 0 unplaced")
}

// The whole name of a commentary's file, and another way to type that.
table Filed | name: Str | whole: Str    | retyped: Str {
  plain     | "bhashya" | "bhashya.txt" | "BHASHYA.Txt"
  capitals  | "Bhāṣya"  | "Bhāṣya.MD"   | "bha\u{304}ṣya.\u{200d}md"
  two_stops | "tika.v2" | "tika.v2.txt" | "Tika.V2.TXT"
  numbered  | "tika 2"  | "tika 2.txt"  | "tika  2.txt"
  digits    | "tika"    | "tika.001"    | "TIKA.001"
}

// Wherever a name can be typed. NAME is the file's, and each of these has one remark on it or more.
table Mention | typed: Str {
  at_top      | "on: NAME\n[[s @ 2]]"
  below       | "[[a]]\non: NAME\n[[s @ 2]]"
  after_at    | "[[t @ NAME]]"
  with_verse  | "[[s @ NAME 2]]"
  with_count  | "[[s @ NAME #2]]"
  with_both   | "[[s @ NAME 2 #1]]"
  new_part    | "[[b]]\non: NAME\n[[s]]\n[[s]]"
  same_part   | "on: SHORT\n[[t]]\non: NAME\n[[s]]"
}

test "wherever a file is named, it makes no difference if its extension is typed" with scenarios {
  filed = each(Filed.all)
  with_tool(() => {
    write_file("sutra.txt", "1 a s\n2 b t\n")
    write_file("old/{filed.whole}", "[[a]] s\n[[b]] t s\n")
    for mention in Mention.all {
      runs = [filed.name, filed.whole, filed.retyped].map(name => {
        write_file("notes.txt", mention.typed.replace("NAME", name).replace("SHORT", filed.name))
        run_command("sutra.txt 'old/{filed.whole}' notes.txt")
      })

      expect runs[0].stdout.contains("│  ┌") and runs[0].stderr.ends_with(" 0 unplaced\n")
      expect runs[1] == runs[0] and runs[2] == runs[0]
    }
  })
}

test "a name is never taken for a file with its extension if another file has it" with scenarios {
  (name, is_earlier) = (each("bhashya.txt", "bhashya.txt 1"), each(true, false))
  remarks = each("[[one @ {name}]]", "[[a]]\non: {name}\n[[one]]")
  with_tool(() => {
    write_file("bhashya.txt", "[[a]] One.")
    write_file("{name}.md", "[[b]] One.")
    write_file("notes.txt", remarks)
    rest = if is_earlier { "'{name}.md' notes.txt" } else { "notes.txt '{name}.md'" }
    printed = run_command("sutra.txt bhashya.txt {rest}").stdout
    expect printed.count("«One»") == if is_earlier { 1 } else { 0 }
    expect printed.contains(
      if is_earlier {
        "— {name}, line 1\n  │ One.\n  │  ┌ «One» — notes"
      } else {
        "\"{name}\" is neither a verse number nor the name of an earlier file."
      }
    )
  })
}

test "a tie and a reason give a name with its extension, if that's how it was typed"
    with scenarios {
  with_tool(() => {
    write_file("2.txt", "[[x]] s s")
    write_file("notes.txt", "[[s @ 2.txt]]\n[[s @ Notes.txt]]\n[[s @ 2.md]]")
    printed = run_command("sutra.txt 2.txt notes.txt").stdout
    expect printed.contains("  ├   @ 2.txt #2   2, line 1: s «s»\n")
    expect printed.contains("\"Notes.txt\" is neither") and printed.contains("\"2.md\" is neither")
  })
}

test "a name may have a number and an extension, and a tie repeats it as typed" with scenarios {
  base = "1 jīva\n2 ajīva\n"
  comments = """
    [[jīva]] soul and soul
    [[ajīva]] matter

    """
  remarks = """
    [[matter @ tika 2]] By name.
    [[matter @ tika 2 2]] By name and verse.
    on: sutra
    [[soul @ Tika 2.MD]] Twice there.

    """
  edition = """
    1 jīva
      ┌ «jīva» — tika 2, line 1
      │ soul and soul
    2 ajīva
      ┌ «ajīva» — tika 2, line 2
      │ matter
      │  ┌ «matter» — notes, line 1
      │  │ By name.
      │  ┌ «matter» — notes, line 2
      │  │ By name and verse.

    ══ Unplaced comments ══

      ┌ Unplaced — notes, line 4
      ├ These locations are equally good. To choose one, end the quotation with its @.
      ├   @ Tika 2.MD 1 #1   tika 2, line 1: «soul» and soul
      ├   @ Tika 2.MD 1 #2   tika 2, line 1: soul and «soul»
      │ [[soul @ Tika 2.MD]] Twice there.

    """
  expect beside_files([("sutra.txt", base), ("old/tika 2.md", comments), ("notes.txt", remarks)])
    == success(edition, "5 comments: 4 attached, 1 unplaced")
}

test "two files are refused if an @ could mean either" with scenarios {
  files = [
    ("sutra.txt", "1 jīva\n"),
    ("tika.txt", "[[jīva]] One.\n"),
    ("tika 2.txt", "[[jīva]] Two.\n"),
  ]
  expect beside_files(files)
    == refusal("\"@ tika 2\" could also mean a place in \"tika\", so rename one of those files")
}
