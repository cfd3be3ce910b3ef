// Runs the real main on a simulated machine. The tests here are of its output and its exit code,
// and those in command/ go by topic.
import server/scenarios { CommandResult, run_command, start_command, write_file }

// The machine starts with a base text, a commentary that is in it, and one that isn't.
pub fn with_tool(scene: fn()) {
  scenarios.run(
    main,
    autostart: false,
    files: [("sutra.txt", "1 a b\n"), ("old/tika.txt", "[[b]] One.\n"), ("Tika.md", "[[c]] Two.")],
    scene,
  )
}

pub const file_names: List<Text> = ["sutra.txt", "bhashya.txt", "tika.txt", "notes.txt"]

// Runs the tool on a base text and up to three commentaries, inside `with_tool`.
pub fn run_on(texts: [Str], options: Str = "") -> CommandResult {
  for index, text in texts { write_file(file_names[index], text) }
  run_command("{options} {file_names[..texts.size].join(" ")}")
}

// Runs the tool once, on a machine of its own. Each file is a path and its text.
pub fn beside_files(files: [(Str, Str)], options: Str = "") -> CommandResult {
  var run = CommandResult {}
  with_tool(() => {
    for (path, text) in files { write_file(path, text) }
    run = run_command("{options} {files.map(file => "'{file.0}'").join(" ")}")
  })

  run
}

// The same, for files that have the usual names.
pub fn beside(texts: [Str], options: Str = "") -> CommandResult {
  beside_files(List.filled_by(texts.size, index => (file_names[index][..], texts[index])), options)
}

pub fn success(edition: Str, summary: Str, warning: Str? = none) -> CommandResult {
  first_line = if warning is some(text) { "beside: {text}\n" } else { "" }
  CommandResult { stdout: edition, stderr: "{first_line}beside: {summary}\n" }
}

pub fn refusal(message: Str) -> CommandResult {
  CommandResult { exit_code: 2, stderr: "beside: {message}\n" }
}

test "the edition is printed, and the comments are counted" with scenarios {
  with_tool(() => {
    expect run_command("sutra.txt old/tika.txt") == CommandResult {
      stdout: "1 a b\n  ┌ «b» — tika, line 1\n  │ One.\n",
      stderr: "beside: 1 comment: 1 attached, 0 unplaced\n",
    }
  })
}

test "an unplaced comment isn't a failure" with scenarios {
  with_tool(() => {
    run = run_command("sutra.txt Tika.md")
    expect run.exit_code == 0 and run.stderr == "beside: 1 comment: 0 attached, 1 unplaced\n"
  })
}

test "a reader that goes away ends the tool with 141" with scenarios {
  with_tool(() => {
    process = start_command("sutra.txt Tika.md")
    process.close_output()
    expect process.wait_for_exit(1m) == 141
  })
}

const sutra: [u8] = embed "../example/sutra.txt"
const bhashya: [u8] = embed "../example/bhashya.txt"
const tika: [u8] = embed "../example/tika.txt"
const example_edition: [u8] = embed "../example/edition.txt"

test "the example in README.md" with scenarios {
  files = [("sutra.txt", sutra), ("bhashya.txt", bhashya), ("tika.txt", tika)]
  scenarios.run(main, autostart: false, files: files, () => {
    run = run_command("sutra.txt bhashya.txt tika.txt")
    expect run.exit_code == 0 and run.stdout.bytes == example_edition
  })
}
