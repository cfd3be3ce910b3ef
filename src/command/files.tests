// How the command reads its files, and which it refuses.
import server/scenarios { CommandResult, run_command, write_file }
import ../main { beside, file_names, refusal, run_on, with_tool }

// What an editor or a careless reader might strip, normalize or take for the end of a line.
table Oddity      | text: Str {
  byte_order_mark | "\u{feff}"
  cr_lf           | "\r\n"
  cr              | "\r"
  crs_then_lf     | "\r \r\n"
  lf              | "\n"
  spaces          | " \t\u{a0}"
  combining_mark  | "A\u{304}"
  composed        | "ā\u{958}"
  joiner          | "\u{200d}"
  controls        | "\u{0}\u{1a}\u{1b}\u{85}\u{2028}"
}

test "the base text is printed byte for byte, whatever it starts or ends with" with scenarios {
  with_tool(() => {
    for first in Oddity.all {
      for last in Oddity.all {
        before = "{first.text}{last.text} a {last.text}{first.text} b ॥१॥\n"
        after = "{first.text}{last.text}"
        write_file("odd.txt", before + after)
        run = run_command("odd.txt old/tika.txt")
        if first == :cr or last == :cr {
          expect run.exit_code == 2 and run.stdout == "" and run.stderr.contains("after a CR")
        } else {
          expect run.stdout == "{before}  ┌ «b» — tika, line 1\n  │ One.\n{after}"
        }
      }

      ends_with_cr = "a{first.text.trim_suffix("\r")} \r"
      expect run_on([ends_with_cr, ""]).stdout == ends_with_cr
    }
  })
}

test "nothing is printed unless every file can be read and named" with scenarios {
  with_tool(() => {
    write_file("latin1.txt", [u8(0xe2), 0x20])
    expect run_command("sutra.txt Tika.md x") == refusal("\"x\": no such file or folder")
    expect run_command("latin1.txt Tika.md") == refusal("\"latin1.txt\": it isn't UTF-8 text")
    expect run_command("sutra.txt old/tika.txt Tika.md")
      == refusal("two files are named \"Tika\", so rename one")
    expect run_command("sutra.txt").exit_code == 2
  })
}

fn cr_refusal(file: Str, line: Int) -> CommandResult {
  refusal("\"{file}\": line {line} has text after a CR, so save it with LF or CR LF line endings")
}

test "a commentary whose lines end with CR alone is refused" with scenarios {
  expect beside(["1 jīva\n2 ajīva\n", "[[jīva]] Soul.\r[[ajīva]] Not soul.\r"])
    == cr_refusal("bhashya.txt", 1)
}

test "a CR with nothing after it on its line is accepted" with scenarios {
  run = beside(["1 jīva\r\r\n2 ajīva\r\n", "[[jīva]] Soul.\r\n[[ajīva]] Not soul.\r"])
  expect run.exit_code == 0
  expect run.stdout
    == "1 jīva\r\r\n  ┌ «jīva» — bhashya, line 1\n  │ Soul.\n"
      + "2 ajīva\r\n  ┌ «ajīva» — bhashya, line 2\n  │ Not soul.\n"
}

table Stroke | text: Str   | is_visible: Bool {
  word       | "a"         | true
  danda      | "।"         | true
  cr         | "\r"        | false
  lf         | "\n"        | false
  spaces     | " \t\u{a0}" | false
  joiner     | "\u{200d}"  | false
}

// The first line on which an editor that breaks lines at a CR would show more text after one.
fn first_hidden_line(strokes: [Stroke]) -> Int? {
  var line = 1, has_cr = false
  for stroke in strokes {
    if has_cr and stroke.is_visible { return line }
    if stroke == :lf { line += 1 }
    has_cr = stroke == :cr or (has_cr and stroke != :lf)
  }

  none
}

test "any file is refused just when a CR would hide a line of it" (strokes: List<Stroke>)
    with scenarios {
  text = strokes.map(stroke => stroke.text).join("")
  with_tool(() => {
    for odd in 0..file_names.size {
      run = run_on(List.filled_by(file_names.size, index => if index == odd {
        text[..]
      } else {
        ""
      }))

      if first_hidden_line(strokes) is some(line) {
        expect run == cr_refusal(file_names[odd], line)
      } else {
        expect run.exit_code == 0
      }
    }
  })
}
