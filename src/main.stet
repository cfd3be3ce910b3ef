// The command: it reads the files, and prints the edition.
import cli
import io
import system
import ./commentary { comments_of }
import ./edition
import ./margins { Width }
import ./naming { FileName }
import ./quotations
import ./study { Document, Study, base_work, names_of }
import ./words

// Prints a study edition of TEXT, with each comment beneath the passage that it quotes.
// A comment starts a line with its quotation, as in [[first words ... last words @ 1.2]].
data Options {
  text: cli.File,              // the base text
  commentaries: Commentaries,  // the commentaries, earliest first
  sandhi: Bool,                // also find quotations by sound, and mark those with ≈
  width: Width?,               // wrap the comments to fit a page of N characters, 30 or more
}

type Commentaries = List<cli.File> where it.size > 0

Options is cli.Cli {
  text as "TEXT", commentaries as "COMMENTARY", width as "--width N"
}

type NameClash = same(name: Text) | alike(name: Text, other: Text)
type LoneCr { file: Text, line: Int }

spec fn was_read(file: cli.File, text: Str) -> Bool {
  any io.read_text(path, _) returned contents { path == file.path() and contents == text }
}

// The edition and the comments tell files apart by their names, so no two may be confused.
fn check_names(first: Str, second: Str) {
  if naming.are_same(first, second) { fail NameClash.same(second) }
  if quotations.could_mean(first, second) { fail NameClash.alike(first, second) }
  if quotations.could_mean(second, first) { fail NameClash.alike(second, first) }
}

// Only LF ends a line, so lines that end with CR alone would be read as one.
fn check_line_ends(file: Str, text: Str) {
  for index, line in text.split_inclusive('\n') {
    if line.cut('\r').1 is some(rest) and not words.is_blank(rest) {
      fail LoneCr { file, line: index + 1 }
    }
  }
}

fn read_documents(files: [cli.File]) -> List<Document> {
  // Each document is exactly what its file held.
  claim if succeeds {
    result.size == files.size
      and every index in 0..files.size { was_read(files[index], result[index].text) }
  }

  var documents = List<Document>()
  for file in files {
    name = FileName(file.text())
    for earlier in documents { check_names(earlier.name.short, name.short) }
    text = io.read_text(file.path())
    check_line_ends(file.text(), text)
    documents.push(Document { name, text })
  }

  documents
}

fn print_edition(study: Study, width: Width?) {
  claim if succeeds { io.printed() == edition.write(study, width) }

  io.with_stdout(print => print(edition.write(study, width)))
}

fn summary(study: Study) -> Text {
  total = study.notes.size
  attached = study.notes.count(note => note.outcome is :attached(_, _))
  heard = study.notes.count(note => note.outcome is :attached(_, passage) and passage.is_by_sound)
  by_sound = if study.sandhi { " ({heard.with_commas()} by sound)" } else { "" }
  "{total.with_noun("comment", "comments")}: {attached.with_commas()} attached{by_sound}, {(total - attached).with_commas()} unplaced"
}

fn unread_warning(study: Study) -> Text? {
  lines = study.verses.flat_map(verse => verse.unread[..])
  first = try lines.first()
  "{lines.size.with_noun("unread verse mark", "unread verse marks")} in {study.works[base_work].name}, starting on line {first}"
}

fn report(exit_code: u8, message: Str) -> u8 {
  io.report(exit_code, "beside: {system.unquoted_line(message)}")
}

fn main() -> u8 {
  // The edition is made from the text that was read from TEXT.
  claim before print_edition(study, _) {
    any cli.read<Options>(_, _, _, _, _) returned options { was_read(options.text, study.base) }
  }

  // Nothing is looked for by sound unless that was asked for.
  claim before print_edition(study, _) {
    any cli.read<Options>(_, _, _, _, _) returned options { study.sandhi == options.sandhi }
  }

  // Nothing is wrapped unless that was asked for, and the comments are placed without the width.
  claim before print_edition(study, width) {
    any cli.read<Options>(_, _, _, _, _) returned options {
      width == options.width and any read_documents(_) returned documents {
        identical(study, Study(documents, options.sandhi))
      }
    }
  }

  // It has the comments of every COMMENTARY.
  claim before read_documents(files) {
    any cli.read<Options>(_, _, _, _, _) returned options {
      files == [options.text] + options.commentaries
    }
  }

  claim before print_edition(study, _) {
    any read_documents(_) returned documents {
      study.notes.map(note => note.comment) == documents[1..].flat_map(
        document => comments_of(commentary.parse(document.text, names_of(documents)))
      )
    }
  }

  // Unless it only gave help, a run that succeeds has printed that edition and nothing else.
  claim result != 0 or print_edition returned _ or cli.report called
  claim print_edition.calls.size <= 1
  claim never uses Stdout except [print_edition, cli.read, cli.report]

  options = cli.read<Options>("beside") catch e { return cli.report(e) }
  documents = read_documents([options.text] + options.commentaries) catch e {
    return match e {
      NameClash(:same(name)) => report(2, "two files are named \"{name}\", so rename one")
      NameClash(:alike(name, other)) => report(
        2,
        "\"@ {name}\" could also mean a place in \"{other}\", so rename one of those files",
      )
      LoneCr { file, line } => report(
        2,
        "\"{file}\": line {line} has text after a CR, so save it with LF or CR LF line endings",
      )
      io.Error(error) => report(2, "{error}")
    }
  }

  study = Study(documents, options.sandhi)
  print_edition(study, options.width) catch e {
    return report(3, "the edition is incomplete: {e.text()}")
  }

  if unread_warning(study) is some(warning) { _ = report(0, warning) }
  report(0, summary(study))
}
