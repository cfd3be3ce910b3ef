// Makes small files from a few words, so that most quotations match in several places.
import random
import ./naming { FileName }
import ./study { Document }

pub const names: List<Text> = ["a", "b", "c", "d"]

// Makes documents of a base text and its commentaries, as if read from a.txt, b.txt and so on.
pub fn documents(texts: [Str]) -> List<Document> {
  List.filled_by(texts.size, index => {
    Document { name: FileName("{names[index]}.txt"), text: texts[index] }
  })
}

// A comment. `tag` is a word that no other has.
pub data Sample { quoted: Text, work: Text?, verse: Int?, explanation: Text, tag: Text }

const unlike_words: List<Text> = ["ca", "kāla", "जीव"]
const like_words: List<Text> = ["ca", "च", "ceti", "vacana", "jīvaḥ", "जीवो"]

// With `sandhi`, the words sound like each other or like parts of each other.
pub fn some_words(edit rng: random.Rng, sandhi: Bool = false) -> List<Text> {
  vocabulary = if sandhi { like_words } else { unlike_words }
  List.filled_by(1 + rng.below(4), _ => vocabulary[rng.below(vocabulary.size)])
}

// Each verse is one line. Some have no number, and some share one.
pub fn base(edit rng: random.Rng, sandhi: Bool = false) -> Text {
  var text = ""
  for _ in 0..1 + rng.below(4) {
    number = rng.below(4)
    line = some_words(edit rng, sandhi).join(" ")
    text.add(if number == 0 { "{line} \r\n\n" } else { "{line} ॥{number}॥\n" })
  }

  text
}

// The comments of the file that is called `names[work]`, in no particular order.
pub fn comments(edit rng: random.Rng, work: Int, sandhi: Bool = false) -> List<Sample> {
  List.filled_by(rng.below(5), index => {
    tag = "tag{work}{index}"
    Sample {
      quoted: some_words(edit rng, sandhi).first_items(1 + rng.below(2)).join(" … "),
      work: if rng.below(3) == 0 { none } else { names[rng.below(work)] },
      verse: if rng.below(3) == 0 { 1 + rng.below(3) } else { none },
      explanation: "{some_words(edit rng, sandhi).join(" ")} {tag}",
      tag,
    }
  })
}

pub fn Sample.typed(self) -> Text {
  verse = if @verse is some(number) { "{number}" } else { "" }
  "[[{@quoted} @ {@work else ""} {verse}]] {@explanation}\n"
}

pub fn file_of(samples: [Sample]) -> Text { samples.map(sample => sample.typed()).join("") }

// A base text, and the comments of each of three commentaries.
pub data Library { base: Text, commentaries: List<List<Sample>> }

pub fn draw(edit rng: random.Rng, sandhi: Bool) -> Library {
  Library {
    base: base(edit rng, sandhi),
    commentaries: List.filled_by(3, index => comments(edit rng, index + 1, sandhi)),
  }
}

pub fn Library.files(self) -> List<Text> { [@base] + @commentaries.map(each => file_of(each)) }

pub fn Library.samples(self) -> List<Sample> { @commentaries.flat_map(each => each) }
