// The command: it reads the files, and prints the edition.
import cli
import io
import system
import ./commentary
import ./edition
import ./study { Study }
import ./words

// Prints a study edition of TEXT, with each comment beneath the passage that it quotes.
// A comment starts a line with its quotation, as in [[first words ... last words @ 1.2]].
data Options {
  text: cli.File,              // the base text
  commentaries: Commentaries,  // the commentaries, earliest first
}

type Commentaries = List<cli.File> where it.size > 0

Options is cli.Cli { text as "TEXT", commentaries as "COMMENTARY" }

type Document { name: Text, text: Text }
type NameClash { name: Text }

// A file's name without its folder or extension.
fn short_name(path: Str) -> Str {
  name = path.cut_last('/').1 else path
  (stem, extension) = name.cut_last('.')
  if extension is none or stem.is_empty() { name } else { stem }
}

spec fn was_read(file: cli.File, text: Str) -> Bool {
  any io.read_text(path, _) returned contents { path == file.path() and contents == text }
}

// The edition tells files apart by their names, so no two may have the same one.
fn read_documents(files: [cli.File]) -> List<Document> {
  // Each document is exactly what its file held.
  claim if succeeds {
    result.size == files.size
      and every index in 0..files.size { was_read(files[index], result[index].text) }
  }

  var documents = List<Document>(), taken = Set<Text>()
  for file in files {
    name = short_name(file.text())
    if not taken.add(words.key(name)) { fail NameClash { name } }
    documents.push(Document { name, text: io.read_text(file.path()) })
  }

  documents
}

fn study_of(documents: [Document]) -> Study {
  from documents

  // The first document is the base text, and every comment of the others is there once.
  claim result.base == documents[0].text
  claim result.notes.map(note => note.comment)
    == documents[1..].flat_map(document => commentary.parse(document.text))

  var study = Study(documents[0].name, documents[0].text)
  for document in documents[1..] { study.add_commentary(document.name, document.text) }
  study
}

fn print_edition(study: Study) {
  claim if succeeds { io.printed() == edition.write(study) }

  io.with_stdout(print => print(edition.write(study)))
}

fn summary(study: Study) -> Text {
  total = study.notes.size
  attached = study.notes.count(note => note.outcome is :attached(_, _))
  "{total.with_noun("comment", "comments")}: {attached.with_commas()} attached, {(total - attached).with_commas()} unplaced"
}

fn report(exit_code: u8, message: Str) -> u8 {
  io.report(exit_code, "beside: {system.unquoted_line(message)}")
}

fn main() -> u8 {
  // The edition is made from the text that was read from TEXT.
  claim before print_edition(study) {
    any cli.read<Options>(_, _, _, _, _) returned options { was_read(options.text, study.base) }
  }

  // It has the comments of every COMMENTARY.
  claim before read_documents(files) {
    any cli.read<Options>(_, _, _, _, _) returned options {
      files == [options.text] + options.commentaries
    }
  }

  claim before print_edition(study) {
    any read_documents(_) returned documents {
      study.notes.map(note => note.comment)
        == documents[1..].flat_map(document => commentary.parse(document.text))
    }
  }

  // Unless it only gave help, a run that succeeds has printed that edition and nothing else.
  claim result != 0 or print_edition returned _ or cli.report called
  claim print_edition.calls.size <= 1
  claim never uses Stdout except [print_edition, cli.read, cli.report]

  options = cli.read<Options>("beside") catch e { return cli.report(e) }
  documents = read_documents([options.text] + options.commentaries) catch e {
    return match e {
      NameClash(clash) => report(2, "two files are named \"{clash.name}\", so rename one")
      io.Error(error) => report(2, "{error}")
    }
  }

  study = study_of(documents)
  print_edition(study) catch e { return report(3, "the edition is incomplete: {e.text()}") }

  report(0, summary(study))
}
