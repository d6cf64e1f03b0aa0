// The types of slot, and the words that each one accepts.
import addr
import ./tokens { Token }

// A slot gets the first of these that accepts all its values, so the narrow ones come first.
// Catalogs hold these names, so don't rename one.
pub type Kind =
  | int
  | number
  | quantity
  | hex
  | uuid
  | ip
  | date
  | time
  | timestamp
  | month
  | weekday
  | url
  | path
  | email
  | value  // any of those above, or another word that has a digit
  | word

// A set of kinds, with one bit for each.
pub type Kinds { bits: u32 = 0 }

// Returns the kinds of slot that accept a token. None accepts a mark, a severity or an outcome.
pub fn Kinds.accepting(token: Token) -> Kinds {
  claim if token.has_severity() {
    every kind: Kind { not result.has(kind) }
  }

  // Every type of data is a value, which the index relies on.
  claim every kind: Kind {
    if kind != :word and result.has(kind) { result.has(:value) }
  }

  var kinds = Kinds {}
  if not token.is_word() or token.meaning().has_status { return kinds }

  text = token.text
  kinds.add_if(:word, true)
  kinds.add_if(:hex, is_hex(text))
  kinds.add_if(:month, months.has(text))
  kinds.add_if(:weekday, weekdays.has(text))
  kinds.add_if(:url, tokens.is_url(text))
  kinds.add_if(:path, tokens.is_path(text))
  kinds.add_if(:email, is_email(text))

  has_digit = text.find_in(digits) is not none
  if has_digit {
    after_number = strip_number(text)
    kinds.add_if(:int, is_digits(strip_sign(text)))
    kinds.add_if(:number, after_number is some(rest) and rest.is_empty())
    kinds.add_if(:quantity, after_number is some(unit) and units.has(unit.lower_ascii()))
    kinds.add_if(:uuid, has_pattern(text, "xxxxxxxx-xxxx-xxxx-xxxx-xxxxxxxxxxxx"))
    kinds.add_if(:ip, addr.parse(text) is not none or addr.parse_endpoint(text) is not none)
    kinds.add_if(:date, is_date(text))
    kinds.add_if(:time, is_time(text))
    kinds.add_if(
      :timestamp,
      text.cut('T') is (date, some(time)) and is_date(date) and is_time(time),
    )
  }

  kinds.add_if(:value, has_digit or kinds.bits != bit(:word))
  kinds
}

// Returns the kinds that accept every word that this one does.
pub fn Kinds.covering(kind: Kind) -> Kinds {
  var kinds = Kinds { bits: bit(kind) | bit(:word) }
  kinds.add_if(:value, kind != :word)
  kinds.add_if(:number, kind == :int)
  kinds
}

pub fn Kinds.empty() -> Kinds { Kinds {} }
pub fn Kinds.has(self, kind: Kind) -> Bool { (@bits & bit(kind)) != 0 }
pub fn Kinds.shared_with(self, other: Kinds) -> Kinds { Kinds { bits: @bits & other.bits } }
pub fn Kinds.narrowest(self) -> Kind? { Kind.all.first_where(kind => @has(kind)) }

fn Kinds.add_if(edit self, kind: Kind, accepts: Bool) {
  if accepts { @bits |= bit(kind) }
}

fn bit(kind: Kind) -> u32 { u32(1) << Int(kind) }

const digits = ascii_set("0123456789")
const hex_digits = ascii_set("0123456789abcdefABCDEF")
const zone_bytes = ascii_set("0123456789:+-Z")

// This is the length of a short git hash. Shorter runs of hex digits are often English words.
const min_bare_hex_size = 7

const months = word_set("""
  Jan Feb Mar Apr May Jun Jul Aug Sep Oct Nov Dec
  January February March April June July August September October November December
  """)

const weekdays =
  word_set("Mon Tue Wed Thu Fri Sat Sun Monday Tuesday Wednesday Thursday Friday Saturday Sunday")

const units = word_set("% ns us µs ms s sec m min h d b k kb kib mb mib g gb gib tb tib")

fn word_set(words: Str) -> Set<List<u8>> { Set.of(words.words().map(word => copy word.bytes)) }

fn is_digits(text: [u8]) -> Bool { not text.is_empty() and text.skip(0, digits) == text.size }

fn strip_sign(text: [u8]) -> [u8] { text.strip_prefix("-") else text.strip_prefix("+") else text }

// Returns what follows a number such as 12 or -0.5, or none if the text doesn't begin with one.
fn strip_number(text: [u8]) -> [u8]? {
  unsigned = strip_sign(text)
  end = unsigned.skip(0, digits)
  if end == 0 { return none }
  if unsigned.get(end) == '.' {
    unsigned[unsigned.skip(end + 1, digits)..]
  } else {
    unsigned[end..]
  }
}

fn is_hex(text: [u8]) -> Bool {
  if text.starts_with("0x") {
    return text.size > 2 and text.skip(2, hex_digits) == text.size
  }

  text.size >= min_bare_hex_size and text.skip(0, hex_digits) == text.size
}

fn is_email(text: [u8]) -> Bool {
  text.cut('@') is (name, some(domain)) and not name.is_empty() and domain.has('.')
}

fn is_date(text: [u8]) -> Bool {
  ["9999-99-99", "9999/99/99", "99/99/9999"].any(pattern => has_pattern(text, pattern))
}

// A time may have a fraction of a second and a zone, as in 10:30:00.125+01:00.
fn is_time(text: [u8]) -> Bool {
  if not has_pattern(text.first_items(8), "99:99:99") { return false }
  zone_start = if text.get(8) == '.' { text.skip(9, digits) } else { 8 }
  text.skip(zone_start, zone_bytes) == text.size
}

// In a pattern, 9 stands for any digit and x for any hex digit.
fn has_pattern(text: [u8], pattern: [u8]) -> Bool {
  text.size == pattern.size and every at in 0..text.size {
    match pattern[at] {
      '9' => digits.has(text[at])
      'x' => hex_digits.has(text[at])
      else => text[at] == pattern[at]
    }
  }
}
