fn hidden_words(line: Str) -> List<Meaning> {
  tokens.split(line).map(token => token.meaning).filter(meaning => meaning.has_status)
}

test "JSON inside JSON hides a severity behind more backslashes" {
  expect hidden_words(each(`ERROR\\\"`, `ERROR\\n\"`, `ERROR\\r\\n`, `ERROR\n.\n`))
    == [Meaning.severity]
}

test "a backslash that escapes no quote, and an escape inside a word, disguise nothing" {
  line = each(`failed\`, `failed\ "`, `failed\'`, `failed\b`, `\nERROR`, `ERROR\tx`, `/a.ERROR\n`)
  expect hidden_words(line).is_empty()
}
