test "an occurrence is counted within the verse number, if there is one" {
  base = "1 a\n2 a\na"
  expect search(base, "a @ #2") == ["2:a"] and search(base, "a @ 2 #2") == ["3:a"]
  expect search(base, "a @ 1 #2") == []
}

test "every match in a long verse is found, and each can be asked for" {
  base = "1 {"a\n".repeat(60)}"
  lines = List.filled_by(60, index => "{index + 1}:a")
  expect search(base, "a") == lines and search(base, "a … a").size == 60 * 59 / 2
  for index, line in lines { expect search(base, "a @ 1 #{index + 1}") == [line] }
}

test "# counts what is found as typed first" {
  base = "1 jīvo jīvā\n\njīve\n\n1 jīvaḥ\n\njīvaḥ"
  expect [1, 2, 3, 4, 5, 6].flat_map(count => hear(base, "jīvaḥ @ #{count}"))
    == ["5:jīvaḥ", "7:jīvaḥ", "1≈jīvo", "1≈jīvā", "3≈jīve"]
  expect [1, 2, 3, 4].flat_map(count => hear(base, "jīvaḥ @ 1 #{count}"))
    == ["5:jīvaḥ", "1≈jīvo", "1≈jīvā"]

  source = source_of(base)
  expect source.occurrences(find_by_sound(source, quotations.parse_alone("jīvaḥ")))
    == [2, 3, 5, 1, 2]
}
