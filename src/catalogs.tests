import ./kinds { Kind }
import ./samples { Format, catalog_of }
import ./templates { Part, Piece }
import ./notation

test "the template with the most fixed text wins, wherever it stands" {
  line = "user root left\n"
  expect catalog_of(["user <word> left", "user root left"]).best(line) == 2
  expect catalog_of(["user root left", "user <word> left"]).best(line) == 1
}

test "one long word outweighs two short ones, and spacing weighs nothing" {
  catalog = catalog_of(["a      b <word>", "<word> <word> lengthy"])
  expect catalog.best("a b lengthy\n") == 2
}

test "a pound sign in Latin-1 counts as fixed text" {
  line = concat(["paid 5 ", [0xa3]])
  expect catalog_of(["paid <int> <word>", `paid <int> \xa3`]).best(line) == 2
}

test "a tie goes to the lower number" {
  expect catalog_of(["x", "got <word>", "got <int>", "got <word>"]).best("got 1") == 2
}

test "a line that nothing fits has no template" {
  expect catalog_of([]).best("a") is none
  expect catalog_of(["a <int>"]).best(each("a", "a b", "a 1 2", "")) is none
}

table Word | text: Str {
  short    | "a"
  long     | "bbb"
  digits   | "12"
  mark     | "="
}

type Choice = same | any_word | any_int | other(Word)

// Each template is made from the line, so that several of them often fit.
test "matches trying every template in turn" (words: [Word; 3], choices: List<[Choice; 3]>) {
  var texts = List<Text>(), expected: Size? = none, most_fixed = -1
  for at, row in choices {
    var parts = List<Str>(), fits = true, fixed = 0
    for column, choice in row {
      word = words[column]
      (part, accepts) = match choice {
        :same => (word.text, true)
        :any_word => ("<word>", word != :mark)
        :any_int => ("<int>", word == :digits)
        :other(other) => (other.text, other == word)
      }

      parts.push(part)
      fits = fits and accepts
      if not part.starts_with("<") { fixed += part.size }
    }

    texts.push(parts.join(" "))
    if fits and fixed > most_fixed { (expected, most_fixed) = (at + 1, fixed) }
  }

  line = words.map(word => word.text).join(" ")
  expect catalog_of(texts.map(text => text[..])).best(line) == expected
}

// How a rival template treats one token of the line. Most of these fit.
type Treatment = spelled | still_spelled | accepting_slot(u8) | any_slot(Kind)
data Rival { rules: Rules, treatments: List<Treatment> }
type Rivals = List<Rival> where it.size <= 6

// Returns the template's text, and how many characters of the line it spells out.
fn Rival.written_for(self, line: [u8]) -> (List<u8>, Int) {
  var pieces = List<Piece>(), fixed = 0
  for at, token in tokens.split(line, @rules) {
    accepting = Kind.all.filter(kind => Part.slot(kind).accepts(token))
    part: Part = match @treatments.get(at) else :spelled {
      :accepting_slot(pick) if not accepting.is_empty() => :slot(accepting[pick % accepting.size])
      :any_slot(kind) if not accepting.is_empty() => :slot(kind)
      else => Part.fixed_as(token)
    }

    // Only é and a byte-order mark take more than a byte, and each is one character.
    if part is not :slot(_) {
      fixed += token.text.replace("é", "e").replace("\u{feff}", "m").size
    }

    pieces.push(Piece { gap: token.gap, part })
  }

  (notation.write(Template { pieces }), fixed)
}

test "matches trying every template in turn, for any severity, slot and rules" (
  format: Format,
  rivals: Rivals,
) {
  line = format.line(10).replace([0xff, 0], "")  // The next test has words that aren't UTF-8.
  var catalog = Catalog.new(), expected: Size? = none, most_fixed = -1
  for rival in rivals {
    (text, fixed) = rival.written_for(line)
    catalog.add(notation.read(text))
    number = catalog.templates.size
    if catalog.fits(number, SplitLine.of(line)) and fixed > most_fixed {
      (expected, most_fixed) = (number, fixed)
    }
  }

  expect catalog.best(line) == expected
}

test "a word that's spelled out beats a slot, whatever its encoding" (word: List<u8>) {
  line = concat(["paid ", word, "\n"])
  [first, second, last] = tokens.split(line) else return
  if not Part.slot(:word).accepts(second) or last.gap != "\n".bytes { return }

  pieces = [first, second, last].map(token => Piece { gap: token.gap, part: Part.fixed_as(token) })
  catalog = Catalog.of([notation.read("paid <word>"), Template { pieces }])
  expect catalog.best(line) == 2
}

test "a slash that joins a severity is a mark, and one that stands alone is a path" {
  catalog = catalog_of(["INFO/<int>", "INFO <path> <int>"])
  expect catalog.best("INFO/5") == 1
  expect catalog.best("INFO / 5") == 2
  expect catalog_of(["INFO / <int>"]).best("INFO/5") is none
  expect catalog_of(["INFO <word> <int>"]).best("INFO/5") is none
}

test "a list holds words, with a comma between each two" {
  catalog = catalog_of(["sent to [<list>]"])
  held = each("4", "ann", "7, x9,ann", " /a ,  1.5 ")
  expect catalog.best("sent to [{held}]") == 1
  refused = each("", ",", "a,", ",a", "a,,b", "a b", "a;b", "a, failed", "ERROR", "a], [b", "[a]")
  expect catalog.best("sent to [{refused}]") is none
}

test "what a list holds isn't fixed text, though a comma between two slots is" {
  catalog = catalog_of(["to [<list>]", "to [<word>, <word>]", "to [<word>]"])
  expect catalog.best("to [ann, bob]") == 2
  expect catalog.best(each("to [ann]", "to [ann, bob, cy]")) == 1
}

test "text holds words and marks, but no severity, and no outcome as its only word" {
  catalog = catalog_of(["INFO said <text>"])
  held = each("a", "...", "sign in", "not ok", "disk error", "Jo \"JJ\" (x)", "\u{1b}[1ma")
  expect catalog.best("INFO said {held}") == 1
  refused = each("", "failed", "(in)!", "error", "a ERROR b", "a WARN:b:c", "a b.ERR", "ERR/a b")
  expect catalog.best("INFO said {refused}") is none
}

test "text never holds the quote or bracket that comes right after it" {
  marks = ["\"", "'", ")", "]", "}"]
  closer = marks[each(0..5)]
  inner = marks[each(0..5)]
  catalog = catalog_of(["a <text>{each("", " ")}{closer} b"])
  expect (catalog.best("a x{inner} y{closer} b") == 1) == (inner != closer)
  expect catalog_of(["a <text>> b"]).best("a x> y> b") == 1
}

test "ten slots against 2,000 words don't try each way to divide them" {
  catalog = catalog_of(["{"<text> a ".repeat(9)}<text> b"])
  expect catalog.best("{"a ".repeat(2000)}b") == 1
  expect not catalog.fits(1, SplitLine.of("{"a ".repeat(2000)}b c"))
}
