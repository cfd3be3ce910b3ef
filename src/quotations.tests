// Reads a quotation that has no files to name.
pub fn parse_alone(marked: Str) -> Quotation { parse(marked, []) }

test "a gap parts the first words from the last" {
  gap = each("…", " ... ", "..", " . . . ", " ..... ")
  expect parse_alone("A, b{gap}c.").phrases == [Phrase { keys: "a b" }, Phrase { keys: "c" }]
}

test "every word, phrase and digit of a long quotation is kept" {
  keys = List.filled_by(100, index => "w{index}").join(" ")
  quotation = parse_alone("{"{keys} … ".repeat(20)} @ 12.345.678.90")
  expect quotation.phrases == List.filled(20, Phrase { keys })
  expect quotation.verse?.text() == "12.345.678.90"
}

test "a gap at either end adds nothing" { expect parse_alone("… a …") == parse_alone("a") }

test "a mark that touches a word says that it's cut" {
  mark = each("-", "°", "॰")
  expect parse_alone("a{mark} … {mark}b").phrases == [
    Phrase { keys: "a", ends_inside_word: true },
    Phrase { keys: "b", starts_inside_word: true },
  ]
  expect parse_alone("a b{mark} c {mark}d").phrases == [
    Phrase { keys: "a b", ends_inside_word: true },
    Phrase { keys: "c", adjoins: true },
    Phrase { keys: "d", starts_inside_word: true, adjoins: true },
  ]
  expect parse_alone("- a-b - c -").phrases == [Phrase { keys: "a b c" }]
}

test "each mark of a cut works just as a hyphen does, wherever it is" (picks: List<u8>) {
  pieces: List<Text> = ["a", "जीव", "-", "-", " ", " ", "…", ".", ",", "\u{200d}", "\n"]
  typed = "{picks.map(pick => pieces[pick % pieces.size][..]).join("")}-b"
  for mark in ["°", "॰", "\u{af0}", "\u{2da}", "\u{2013}", "\u{2010}", "\u{2011}"] {
    expect parse_alone(typed.replace("-", mark)) == parse_alone(typed)
  }
}

test "a file's name and a verse number follow an @" {
  expect parse_alone("a @ १.२").verse == numbers.parse("1.2")
  expect parse_alone("a 1.2").verse is none
  expect parse_alone("a @ old tika 3")
    == Quotation { ..parse_alone("a @ 3"), work: Name { typed: "old tika", file: none } }
  expect parse_alone("a @ 1-2")
    == Quotation { ..parse_alone("a"), work: Name { typed: "1-2", file: none } }
  expect parse_alone(" … @ 1") fails Defect.no_words
}

test "a number is part of a file's name if it has to be, but one that stands alone is a verse" {
  files = [FileName("tika 2"), FileName("2")]
  expect parse("a @ tika 2", files)
    == Quotation { ..parse_alone("a"), work: Name { typed: "tika 2", file: 0 } }
  expect parse("a @ tika 3", files)
    == Quotation { ..parse_alone("a @ 3"), work: Name { typed: "tika", file: none } }
  expect parse("a @ 2", files) == parse_alone("a @ 2")
  expect parse("a @ 2 3", files)
    == Quotation { ..parse_alone("a @ 3"), work: Name { typed: "2", file: 1 } }
}

test "an occurrence comes last, and counts from 1" {
  expect parse_alone(each("a @ b 3 #2", "a @b 3#२ "))
    == Quotation { ..parse_alone("a @ b 3"), occurrence: 2 }
  typed = each("#0", "#", "#1.2", "#99999999999999999999")
  expect parse_alone("a @ {typed}")
    == Quotation { ..parse_alone("a"), work: Name { typed: typed, file: none } }
}
