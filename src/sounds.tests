import ./quotations

// Each try, with a + where its sounds adjoin.
fn tried(quoted: Str) -> List<Text> {
  tries(quotations.parse_alone(quoted).phrases).map(sounds => {
    var text = ""
    for index, sound in sounds {
      if index > 0 {
        text.add(if sound.adjoins { " + " } else { " … " })
      }

      for letter in sound.letters { text.add("{letter.base}{letter.diacritics}") }
    }

    text
  })
}

test "a phrase's words are run together, and gaps and cuts part the phrases" {
  expect tried("Tan nisargād, a-b … तत्त्व॰ सम्यग्॰") == ["tannisargādab … tattva + samyag"]
}

test "a phrase of three letters or more loses one final" {
  final = each("ḥ", "s", "r", "m", "ṃ", "ṁ")
  expect tried("sa{final} … ca{final}") == ["sa … ca"]
  expect tried("sar{final}") == ["sar"]
  expect tried("a{final}") == ["a{final.replace("ṁ", "ṃ")}"]
}

test "other finals stay, and so do those inside a phrase" {
  word = each("san", "saṣ", "sar̥", "sam\u{310}", "saḥca")
  expect tried(word) == [word]
}

test "the third try is without the closing iti, and then the final" {
  closing = each("ti", "tyādi", "tyādinā")
  expect tried("tadi{closing}") == ["tadi{closing}", "tad"]
  expect tried("ce{closing}") == ["ce{closing}", "ce"]
  expect tried("gacchatī{closing}") == ["gacchatī{closing}", "gacchatī"]
  expect tried("iti … jīvaḥ i{closing}") == ["iti … jīvaḥi{closing}", "iti … jīva"]
  expect tried("te i{closing}") == ["tei{closing}", "te"]
}

test "there's no third try without an iti, or if it would leave under two letters" {
  quoted = each("bhavati", "ti", "iti", "eti", "aiti", "v … iti", "tadititi … ca", "tadiṭi")
  expect tried(quoted) == [quoted]
  expect tried("tadityādiḥ") == ["tadityādi"] and tried("v- iti") == ["v + iti"]
}

test "an iti that is a phrase of its own is left out of the third try, with its gap or cut" {
  iti = each("iti", "ityādi", "ityādinā")
  expect tried(each("ca … {iti}", "ca … ऽ … {iti} …")) == ["ca … {iti}", "ca"]
  expect tried(each("ca- {iti}", "ca -{iti}-")) == ["ca + {iti}", "ca"]
  expect tried("a … jīvaḥ॰ {iti}") == ["a … jīva + {iti}", "a … jīva"]
  expect tried("ceti … {iti}") == ["ceti … {iti}", "ceti"]
}

test "no other phrase is left out, and nor is an iti after a phrase of one letter" {
  quoted = each("ca … ti", "ca … eti", "ca … īti", "ca … aiti", "ca … iti … ca", "jīva … r̥ … iti")
  expect tried(quoted) == [quoted]
}

test "an avagraha by itself is no phrase" {
  expect tried("ऽ") == [] and tried("ऽ … ceti … ऽ") == ["ceti", "ce"]
  expect tried("a- ऽ- b") == ["a + b"]
  expect tried(each("a … ऽ- b", "a- ऽ … b")) == ["a … b"]
}

fn is_match(quoted: Str, text: Str) -> Bool {
  Sound { letters: letters.read(quoted).map(each => each.letter) }.matches(letters.read(text))
}

test "every pair of letters matches just as NOTES.md says, wherever it is" {
  alphabet = "a ā i ī u ū ṛ ṝ ḷ e o k g ṅ c j ñ ṭ ḍ ṇ t d n p b m y r l v ś ṣ s h ḥ ṃ r̥ m\u{310}"
  for one in alphabet.words() {
    for other in alphabet.words() {
      pair = [one, other]
      is_alike =
        one == other or (pair.has("ṃ") and pair.all(each => "ṅ ñ ṇ n m ṃ".words().has(each)))
      as_first = ["aāeo", "iīe", "uūo", "ṛr"].any(group => pair.all(each => group.contains(each)))
      as_last =
        ["aāeo", "iīy", "uūv", "kgṅ", "tdcjln"].any(group => pair.all(each => group.contains(each)))

      expect is_match(one, other) == is_alike
      expect is_match("x{one}x", "x{other}x") == is_alike
      expect is_match("{one}x", "{other}x") == (is_alike or as_first)
      expect is_match("x{one}", "x{other}") == (is_alike or as_last)
    }
  }
}

test "a match has as many letters as the sound" {
  expect not is_match("ka", each("k", "kal")) and is_match("at", "od")
}
