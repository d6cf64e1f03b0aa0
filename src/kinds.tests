fn kinds_of(text: [u8]) -> Kinds { Kinds.accepting(Token.at_face_value(text)) }

// Returns the kind of a slot that has held these words.
fn kind_for(words: Str) -> Kind? {
  var kinds = Kinds { bits: u32.max_value() }
  for word in words.words() { kinds = kinds.shared_with(kinds_of(word)) }
  kinds.narrowest()
}

test "a slot gets the narrowest kind that accepts all its values" {
  expect kind_for("0 -12 +0100 123456789012345678901234567890") == :int
  expect kind_for("12 0.5 -3.25") == :number
  expect kind_for("12ms 1.5s 80% 3GiB") == :quantity
  expect kind_for("0x1F deadbeef 12345678") == :hex
  expect kind_for("123e4567-e89b-12d3-a456-426614174000") == :uuid
  expect kind_for("10.0.0.1 10.0.0.1:443 fe80::1") == :ip
  expect kind_for("2027-01-06 2027/01/06 06/01/2027") == :date
  expect kind_for("10:30:00 10:30:00.125 10:30:00+01:00") == :time
  expect kind_for("2027-01-06T10:30:00Z 2027-01-06T10:30:00.5-05:00") == :timestamp
  expect kind_for("Jan December") == :month
  expect kind_for("Mon Sunday") == :weekday
  expect kind_for("https://example.com/a") == :url
  expect kind_for(`/ /var/log ./a C:\logs`) == :path
  expect kind_for("ann@example.com") == :email
  expect kind_for("blk_42 12 /tmp 1.2.3") == :value
  expect kind_for("ann 12") == :word
}

test "a near miss gets a wider kind" {
  expect kind_for(each("1.2.3.999", "2027-1-6", "10:30", "0x", "12ab", "10:30:00x")) == :value
  expect kind_for(each("face", "may", "and/or", "@ann", "-", "größe")) == :word
}

test "no slot accepts a mark or a status word" {
  expect kinds_of(each("", "=", "...", "ERROR", "Failed", "ok")).narrowest() is none
}

test "a wider slot accepts whatever a narrower one does" (text: List<u8>) {
  kinds = kinds_of(text)
  expect kinds.has(:word) == (kinds.narrowest() is not none)
  for kind in Kind.all.filter(kind => kinds.has(kind)) {
    expect kinds.shared_with(Kinds.covering(kind)) == Kinds.covering(kind)
  }
}

// A saved template's slots have to go on accepting the same words, or its lines would be reported
// as new. What follows says again which those are, and shares nothing with the code but `addr`.
// Don't change it to suit the code.

// Writes each of the given bytes as one that stands for them all.
fn masked(text: [u8], bytes: Str, mask: u8) -> List<u8> {
  text.map(byte => if bytes.bytes.has(byte) { mask } else { byte })
}

fn is_one_of(text: [u8], words: Str) -> Bool { words.words().any(word => word.bytes == text) }

// Writes each run of digits as one 9.
fn shape_of(text: [u8]) -> List<u8> {
  masked(text, "0123456789", '9')
    .chunks_by(byte => byte == '9')
    .flat_map(run => if run[0] == '9' { concat(["9"]) } else { copy run })
}

const plain_numbers = "9 -9 +9 9.9 -9.9 +9.9 9. -9. +9."
const plain_units = "% ns us µs ms s sec m min h d b k kb kib mb mib g gb gib tb tib"

const plain_months =
  "January February March April May June July August September October November December"

const plain_weekdays = "Monday Tuesday Wednesday Thursday Friday Saturday Sunday"
const plain_statuses = """
  trace debug info notice warn warning err error crit critical alert fatal panic severe ok success
  successful succeeded fail failed failure accepted rejected allowed denied refused started stopped
  finished completed aborted crashed killed timeout opened closed connected disconnected enabled
  disabled valid invalid not in out up down login logout
  """

fn is_name_in(text: [u8], names: Str) -> Bool {
  names.words().any(name => text == name.bytes or text == name.bytes[..3])
}

fn has_form(text: [u8], kind: Kind) -> Bool {
  nines = masked(text, "0123456789", '9')
  zeros = masked(text, "0123456789abcdefABCDEF", '0')
  has_digit = nines.has('9')
  match kind {
    :int => is_one_of(shape_of(text), "9 -9 +9")
    :number => is_one_of(shape_of(text), plain_numbers)
    :quantity => plain_numbers.words().any(number => {
      shape_of(text).strip_prefix(number) is some(unit)
        and is_one_of(unit.lower_ascii(), plain_units)
    })
    :hex => (text.size >= 7 and zeros.all(byte => byte == '0'))
      or (text.size >= 3 and text.starts_with("0x") and zeros[2..].all(byte => byte == '0'))
    :uuid => has_digit and zeros == "00000000-0000-0000-0000-000000000000".bytes
    :ip => has_digit and (addr.parse(text) is not none or addr.parse_endpoint(text) is not none)
    :date => is_one_of(nines, "9999-99-99 9999/99/99 99/99/9999")
    :time => nines.strip_prefix("99:99:99") is some(rest)
      and (rest.strip_prefix(".") else rest).all(byte => "9:+-Z".bytes.has(byte))
    :timestamp =>
      text.get(10) == 'T' and has_form(text[..10], :date) and has_form(text[11..], :time)
    :month => is_name_in(text, plain_months)
    :weekday => is_name_in(text, plain_weekdays)
    :url => text.contains("://")
    :path => text is ['/', ..] | ['.' | '~', '/', ..] | ['.', '.', '/', ..] | [_, ':', '\\', ..]
    :email => text.find('@') is some(at) and at > 0 and text[at..].has('.')
    :value => has_digit or Kind.all[..Int(Kind.value)].any(other => has_form(text, other))
    :word => true
  }
}

fn expect_typed_as_saved(text: [u8]) {
  is_refused = text.is_empty()
    or "=,;()[]\{}<>\"'|".bytes.has(text[0])
    or ".:!?".bytes.has(text[text.size - 1])
    or text.starts_with("\u{1b}[")
    or is_one_of(text.lower_ascii(), plain_statuses)

  kinds = kinds_of(text)
  expect (text.utf8_lossy(), Kind.all.filter(kind => kinds.has(kind)))
    == (text.utf8_lossy(), Kind.all.filter(kind => not is_refused and has_form(text, kind)))
}

test "the types of slot keep their names and their order" {
  expect Kind.all.map(kind => kind.name).join(" ")
    == "int number quantity hex uuid ip date time timestamp month weekday url path email value word"
}

test "each listed word is typed as it always was, and no other is listed" {
  for word in "{plain_months} {plain_weekdays} {plain_statuses}".words() {
    for text in [word, word.first_bytes(3), word.upper_ascii()[..]] { expect_typed_as_saved(text) }
  }

  for unit in plain_units.words() { expect_typed_as_saved("1.5{unit.upper_ascii()}") }
  expect [months.size, weekdays.size, units.size, tokens.outcome_count()] == [23, 14, 22, 49]
}

const typed_words: List<Text> = [
  "12",
  "-0.5",
  "+3ms",
  "0x1F",
  "abcdef1",
  "deadbeef",
  "123e4567-e89b-12d3-a456-426614174000",
  "10.0.0.1:80",
  "fe80::1",
  "2027-01-06",
  "2027/01/06",
  "06/01/2027",
  "10:30:00.1+01:00",
  "10:30:00",
  "2027-01-06T10:30:00Z",
  "May",
  "Mon",
  "a://b",
  "/",
  "./a",
  "../a",
  "~/a",
  `C:\a`,
  "a@b.c",
  "ok",
]

test "a word that's one byte off from data is typed as it always was" {
  word = typed_words[each(0..typed_words.size)].bytes
  for at in 0..=word.size {
    rest = word[min(at + 1, word.size)..]
    expect_typed_as_saved(word[..at] + rest)
    for byte in "09fgxXTZ.:-+/@_=".bytes {
      expect_typed_as_saved(word[..at] + [byte] + word[at..])
      expect_typed_as_saved(word[..at] + [byte] + rest)
    }
  }
}

test "any word is typed as it always was" (start: u8, kept: u8, middle: List<u8>, end: u8) {
  head = typed_words[Int(start) % typed_words.size].first_bytes(kept % 40)
  expect_typed_as_saved(concat([head, middle]))
  expect_typed_as_saved(concat([head, middle, typed_words[Int(end) % typed_words.size]]))
}

// The model above leaves these to the library, which may change too.
test "addresses are accepted as they always were" {
  expect kind_for("0.0.0.0 255.255.255.255 10.0.0.1:65535 ::1 1:2:3:4:5:6:7:8 ::ffff:1.2.3.4")
    == :ip
  expect kind_for(each("1.2.3", "1.2.3.256", "1.2.3.4:65536", "1.2.3.4/8", "01.2.3.4", "1::2::3"))
    == :value
}
