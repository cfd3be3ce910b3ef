// Writes the study edition: the base text, with each comment beneath its verse, and then the list
// of unplaced comments.
import unicode
import ./sources { Passage }
import ./study { Note, Study }
import ./weaving { Slot }

pub fn write(study: Study) -> List<u8> {
  slots = List.filled_by(study.notes.size, index => slot_for(study, index))
  var output = List<u8>(), has_heading = false
  for piece in weaving.weave(study.base.bytes, slots) {
    match piece {
      :base(bytes) => output.extend(bytes)
      :note(index) => {
        note = study.notes[index]
        if output.last() is some(byte) and byte != '\n' { output.push('\n') }
        if note.outcome is not :attached(_) and not has_heading {
          output.extend("\n══ Unplaced comments ══\n")
          has_heading = true
        }

        output.extend(entry(study, note))
      }
    }
  }

  output
}

// Within a verse, comments are in the order of their passages, with the longer of two first.
fn slot_for(study: Study, note: Size) -> Slot {
  :attached(passage) = study.notes[note].outcome
    else return Slot { note, address: [study.verses.size, note], offset: study.base.size }

  Slot {
    note,
    address: [passage.unit, passage.start, -passage.end, note],
    offset: study.verses[passage.unit].line_end,
  }
}

fn entry(study: Study, note: Note) -> Text {
  credit = "{note.commentary}, line {note.comment.line}"
  if note.outcome is :attached(passage) {
    return "  ┌ «{study.source.excerpt(passage)}» — {credit}\n{indented(note.comment.explanation)}"
  }

  var text = "\n  ┌ Unplaced — {credit}\n"
  for line in reason(study, note) { text.add("  ├ {line}\n") }
  text + indented(note.comment.typed)
}

fn indented(text: Str) -> Text {
  text.lines()
    .map(line => if unicode.trim(line).is_empty() { "  │\n" } else { "  │ {line}\n" })
    .join("")
}

// The lines that say why a comment is unplaced.
fn reason(study: Study, note: Note) -> List<Text> {
  match note.outcome {
    :attached(_) => []
    :tied(passages) => ["These {passages.size} locations are equally good:"]
      + passages.map(passage => "  {location(study, passage)}")
    :not_found(some(verse)) => ["The quotation isn't in verse {verse}."]
    :not_found(none) => ["The quotation isn't in the text."]
    :no_such_verse(verse) => ["The text has no verse {verse}."]
    :unreadable(defect) => [defect.message]
  }
}

fn location(study: Study, passage: Passage) -> Text {
  source = study.source
  verse = if source.units[passage.unit].number is some(number) { ", verse {number}" } else { "" }
  "line {source.line_of(passage)}{verse}: «{source.excerpt(passage)}»"
}
