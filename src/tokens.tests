fn texts(line: Str) -> Text { split(line).map(token => token.text.utf8_lossy()).join("·") }

test "words are split at spacing and at punctuation" {
  expect texts("sshd[42]: user=ann, done.\n") == "sshd·[·42·]·:·user·=·ann·,·done·.·"
  expect texts("wait... status:200 on :8080") == "wait·...·status·:·200·on·:·8080·"
  expect texts("") == ""
}

test "a name is split from what follows its colon, however it's spelled" {
  name = each("nodejs", "libc-bin", "g++", "db1.example.com")
  expect texts("{name}:amd64") == "{name}·:·amd64·"
}

test "a value stays whole" {
  value = each(
    "10:30:00.5",
    "10.0.0.1:80",
    "10:30",
    "fe80::1",
    "aa:bb:cc:dd:ee:ff",
    `C:\logs\a.txt`,
    "/find?q=1&n=2",
    "https://example.com/?q=1",
    "größe",
  )

  expect texts("({value})") == "(·{value}·)·"
}

test "each token has the spacing before it, and the last has the line ending" {
  expect split("\ta  b= \r\n").map(token => token.gap.utf8_lossy()) == ["\t", "  ", "", " \r\n"]
}

test "marks aren't words" {
  expect split("a, - 1.5...\n").map(token => is_word(token.text))
    == [true, false, true, true, false, false]
}

test "only the last token is empty" (line: List<u8>) {
  tokens = split(line)
  expect tokens.find_where(token => token.text.is_empty()) == tokens.size - 1
}

test "only a line feed ends a line" {
  expect lines("a\r\n\nb\rc").map(line => line.utf8_lossy()) == ["a\r\n", "\n", "b\rc"]
  expect lines("a\n").size == 1
  expect lines("").is_empty()
}
