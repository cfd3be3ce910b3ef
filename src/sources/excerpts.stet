// Words a passage for the edition, as its source spells it.
part of sources

// A longer excerpt is shown by this many of its first words, and as many of its last.
const excerpt_edge = 15

// A passage's words on one line, as the source spells them. A word that's cut is given whole.
pub fn Source.excerpt(self, passage: Passage) -> Text {
  first = @word_at(passage.start)
  last = @word_at(passage.end - 1)
  if last - first < 2 * excerpt_edge { return @spelling(first, last) }

  "{@spelling(first, first + excerpt_edge - 1)} … {@spelling(last - excerpt_edge + 1, last)}"
}

const context_words = 3

// A passage's excerpt in « », with a few of the words around it.
pub fn Source.in_context(self, passage: Passage) -> Text {
  first = @word_at(passage.start)
  last = @word_at(passage.end - 1)
  unit_start = @words.partition_point(word => word.unit < passage.unit)
  unit_end = @words.partition_point(word => word.unit <= passage.unit)

  var text = ""
  if first > unit_start {
    text.add("{@spelling(max(unit_start, first - context_words), first - 1)} ")
  }

  text.add("«{@excerpt(passage)}»")
  if last + 1 < unit_end {
    text.add(" {@spelling(last + 1, min(unit_end - 1, last + context_words))}")
  }

  text
}

fn Source.spelling(self, first: Int, last: Int) -> Text {
  text = @units[@words[first].unit].text
  text[@words[first].start..@words[last].end].words().list().join(" ")
}
