// What the files are called, and which of them a commentary means.
import unicode
import ./words

// Neither spelling has the file's folder.
pub data FileName {
  short: Text,  // It has no extension, and is what the edition prints.
  whole: Text,
}

pub fn FileName.new(path: Str) -> FileName {
  whole = path.cut_last('/').1 else path
  (stem, extension) = whole.cut_last('.')
  FileName { short: if extension is none or stem.is_empty() { whole } else { stem }, whole }
}

// A name in an "on:" line or after an @.
pub data Name {
  typed: Text,
  file: Size?,  // The index of the file that it means, among all those that the command was given.
}

pub fn Name.new(typed: Str, files: [FileName]) -> Name { choose([typed], files).1 }

// Takes one or more ways to read a name, and returns the first that means a file, with its index.
// An extension only counts if no way is a file's short name. If none means a file, it's the first.
pub fn choose(ways: [Str], files: [FileName]) -> (Size, Name) {
  // A name only means a file that is called that.
  claim if result.1.file is some(file) {
    file < files.size
      and (key(result.1.typed) == key(files[file].short)
        or key(result.1.typed) == key(files[file].whole))
  }

  for with_extension in [false, true] {
    for index, typed in ways {
      wanted = key(typed)
      file = files.find_where(
        each => key(if with_extension { each.whole } else { each.short }) == wanted
      )
      if file is not none { return (index, Name { typed, file }) }
    }
  }

  (0, Name { typed: ways[0], file: none })
}

pub fn are_same(name: Str, other: Str) -> Bool { key(name) == key(other) }

// The spelling by which a file's name is compared.
fn key(name: Str) -> Text { unicode.words(words.key(name)).join(" ") }

test "a file's name leaves out its folder, and the short one its last extension too" {
  expect FileName("a.d/b.c.txt") == FileName { short: "b.c", whole: "b.c.txt" }
  expect FileName("a.d/b").short == "b" and FileName(".a").short == ".a"
}

test "any way to read a short name comes before one with an extension" {
  files = [FileName("a.txt"), FileName("a.txt 2.md")]
  expect choose(["a.txt", "A.txt 2"], files) == (1, Name { typed: "A.txt 2", file: 1 })
  expect choose(["a.txt", "a.txt 3"], files) == (0, Name { typed: "a.txt", file: 0 })
  expect choose(["a.md", "a.md 2"], files) == (0, Name { typed: "a.md", file: none })
}
