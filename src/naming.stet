// What the files are called, and which of them a commentary means.
import unicode
import ./words

// A name in an "on:" line or after an @. `short` is that of the file that it means, if any.
pub data Name { typed: Text, short: Text }

// `files` are the names of all the files, with their extensions.
pub fn Name.new(typed: Str, files: [Str]) -> Name {
  Name { typed, short: if find(typed, files) is some(file) { short(files[file]) } else { typed } }
}

// The index of the file that a name means. It may have the extension, unless that's another's name.
pub fn find(typed: Str, files: [Str]) -> Size? {
  position(typed, files.map(file => short(file))) else position(typed, files)
}

// The index of the first of these names that is the same as the typed one.
pub fn position(typed: Str, names: [Str]) -> Size? {
  wanted = key(typed)
  names.find_where(name => key(name) == wanted)
}

// A file's name without its folder.
pub fn whole(path: Str) -> Str { path.cut_last('/').1 else path }

// A file's name without its folder or extension, as the edition prints it.
pub fn short(path: Str) -> Str {
  name = whole(path)
  (stem, extension) = name.cut_last('.')
  if extension is none or stem.is_empty() { name } else { stem }
}

// The spelling by which a file's name is compared.
pub fn key(name: Str) -> Text { unicode.words(words.key(name)).join(" ") }

expect short("a.d/b.c.txt") == "b.c" and short("a.d/b") == "b" and short(".a") == ".a"
