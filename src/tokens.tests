import ./samples { Scrap, line_of }

fn texts(line: Str) -> Text { split(line).map(token => token.text.utf8_lossy()).join("·") }

// kinds.tests lists the outcomes again, and checks that there are no others.
pub fn outcome_count() -> Size { outcomes.words().count() }

test "words are split at spacing and at punctuation" {
  expect texts("sshd[42]: user=ann, done.\n") == "sshd·[·42·]·:·user·=·ann·,·done·.·"
  expect texts("wait... status:200 on :8080") == "wait·...·status·:·200·on·:·8080·"
  expect texts("") == ""
}

test "a name is split from what follows its colon, however it's spelled" {
  name = each("nodejs", "libc-bin", "g++", "db1.example.com")
  expect texts("{name}:amd64") == "{name}·:·amd64·"
}

test "a value stays whole" {
  value = each(
    "10:30:00.5",
    "10.0.0.1:80",
    "10:30",
    "fe80::1",
    "aa:bb:cc:dd:ee:ff",
    `C:\logs\a.txt`,
    "/find?q=1&n=2",
    "https://example.com/?q=1",
    "größe",
  )

  expect texts("({value})") == "(·{value}·)·"
}

test "a severity is split from the start of a word, and the rest is split as if it stood alone" {
  severity = samples.severities[each(0..14)]
  joint = each(":", "/")
  rest =
    each("api:GET", "web:10.0.0.1", "/find?q=1", "a?q=1", "10:30:00", "WARN/x", "a.INFO", ":", "")
  expect texts("{severity}{joint}{rest}") == "{severity}·{joint}·{texts(rest)}"
}

test "a severity is split from the end of a word, and the rest is split as if it stood alone" {
  severity = samples.severities[each(0..14)]
  rest = each("shop", "a.b", "10:30:00", "a:b", "a:b:", "wait..", "logs/a", "a.INFO", "INFO", "")
  expect texts("{rest}.{severity}") == "{texts(rest)}.·{severity}·"
  expect texts("shop.{severity}:paid.") == "shop·.·{severity}·:·paid·.·"
}

test "a severity stays inside a path, a URL or a word that doesn't join it by : / or a dot" {
  word = each(
    "/var/log/app.ERROR",
    "./a.INFO",
    `C:\a.INFO`,
    "https://example.INFO",
    "/a?b=c.INFO",
    "daemon.err",
    "error/x",
    "Error:a:b",
    "ERRORS/x",
    "XERROR/x",
    "a.ERRORS",
    "a.INFO.log",
    "ERROR.log",
    "a-ERROR",
    "a:ERROR:b",
    "E0106",
  )

  expect texts(word) == "{word}·"
  expect texts("INFO:/a.ERROR to:./a.ERROR") == "INFO·:·/a.ERROR·to·:·./a.ERROR·"
}

test "a colour code is one mark, wherever it stands" {
  code = each("\u{1b}[m", "\u{1b}[0m", "\u{1b}[38;5;196m", "\u{1b}[;m")
  before = each("", "a", "a.", "a:b", "/a?b=1", "https://a", "(", "INFO/", "a.INFO", "\u{1b}")
  after = each("", "m", "12ms", ":a", "/a=1", "ERROR:a:b", "\u{1b}[1m")
  expect texts("{before}{code}{after}") == "{texts(before)}{code}·{texts(after)}"
  expect not Token.at_face_value(code).is_word()
}

test "an escape sequence that isn't a colour code is split as any text is" {
  expect texts("\u{1b}[2Ka \u{1b}[1;2") == "\u{1b}·[·2Ka·\u{1b}·[·1·;·2·"
}

test "a line with no severity or colour code is split as it always was" (scraps: List<Scrap>) {
  line = line_of(scraps).lower_ascii().replace("m", "n")
  expect split(line) == split(line, :former)
}

test "each token has the spacing before it, and the last has the line ending" {
  expect split("\ta  b= \r\n").map(token => token.gap.utf8_lossy()) == ["\t", "  ", "", " \r\n"]
}

test "marks aren't words" {
  expect split("a, - 1.5...\n").map(token => token.is_word())
    == [true, false, true, true, false, false]
}

test "only the last token is empty" (line: List<u8>) {
  tokens = split(line)
  expect tokens.find_where(token => token.text.is_empty()) == tokens.size - 1
}

test "only a line feed ends a line" {
  expect lines("a\r\n\nb\rc").map(line => line.utf8_lossy()) == ["a\r\n", "\n", "b\rc"]
  expect lines("a\n").size == 1
  expect lines("").is_empty()
}

test "only whole byte-order marks at the very start are left out of a message" {
  rest = each("", "\n", " \u{feff}a", "a\u{feff}", "\r\u{feff}", "\u{fefe}").bytes
  expect message(concat(["\u{feff}".repeat(each(0..4)), rest])) == rest
  expect message([0xef, 0xbb]) == [0xef, 0xbb]
}
