import ./samples { catalog_of }

// Returns the line with a slot in place of each stretch.
fn with_slots(line: Str) -> Text {
  var words = tokens.split(line)
  for span in reverse find(tokens.split(line)) {
    words.remove_range(span.start + 1, span.end)
    words[span.start].text = if span.stretch == :text { "<text>".bytes } else { "<list>".bytes }
  }

  tokens.join(words).utf8_lossy()
}

test "quoted text runs to the next of the same quote, with any brackets and other quotes" {
  expect with_slots(`for "[1] kid's bag" or 'a "b"' [c]`) == `for "<text>" or '<text>' [<list>]`
  expect with_slots(`for "a " b "c"`) == `for "<text> " b "<text>"`
  expect with_slots(`for "a [1]`) == `for "a [<list>]`
  expect with_slots(`"msg":"for \"a b\" took"`) == `"msg":"for \"<text>" took"`
}

test "an opening quote follows spacing and a plain word" {
  lead = each("for ", "for\t", "for \\", "failed ", "поиск ", "a-b ")
  expect with_slots("{lead}\"a b\"") == "{lead}\"<text>\""
}

test "a quote opens nothing unless it follows spacing and a plain word" {
  lead = each(
    "",
    " ",
    "for",
    "for\\",
    "for \\ ",
    "msg=",
    "msg: ",
    "- ",
    "→ ",
    "12 ",
    "ssh2 ",
    "Jan ",
    "INFO ",
    "INFO \\",
    `INFO\t `,
    `failed:a1:\n `,
    " \\",
    "\u{1b}[0m ",
  )
  expect with_slots("{lead}'a b'") == "{lead}'a b'"
}

test "a list is between square or round brackets of one kind" {
  expect with_slots("a[1] (b, c) [[d],[e,f]] msg=\"(g)\"")
    == "a[<list>] (<list>) [[<list>],[<list>]] msg=\"(<list>)\""
}

test "what no slot could hold isn't a stretch, and nor is what's within its quotes" {
  line =
    each(`a ""`, `a "failed"`, `a "ERROR [1] b 'c'"`, "[]", "[a b]", "[a,]", "[ok]", "[a)", "\{a}")
  expect with_slots(line) == line
}

// A plain statement of what slots hold. It asks the program nothing about these words.
table Item | text: Str | is_word: Bool | is_plain: Bool {
  name     | "ann"     | true          | true
  number   | "12"      | true          | true
  outcome  | "failed"  | true          | false
  severity | "ERROR"   | true          | false
  comma    | ","       | false         | false
  quote    | "\""      | false         | false
  bracket  | "]"       | false         | false
}

type Place = spelled(Item) | word_slot | text_slot | list_slot

fn Place.written(self) -> Str {
  match self {
    :spelled(item) => item.text
    :word_slot => "<word>"
    :text_slot => "<text>"
    :list_slot => "<list>"
  }
}

fn Place.holds(self, items: [Item], next: Place?) -> Bool {
  match self {
    :spelled(item) => items == [item]
    :word_slot => items is [item] and item.is_plain
    :text_slot => not items.has(:severity)
      and items.filter(item => item.is_word) != [Item.outcome]
      and not [Item.quote, :bracket].any(mark => next == :spelled(mark) and items.has(mark))
    :list_slot => items.size % 2 == 1 and every at in 0..items.size {
      if at % 2 == 0 { items[at].is_plain } else { items[at] == :comma }
    }
  }
}

fn spelled_out(items: [Item]) -> Text { items.map(item => item.text).join(" ") }

// Tries each way to divide the line, the shortest first, and returns what the slots hold.
fn plain_values(places: [Place], line: [Item]) -> List<Text>? {
  place = places.first() else return if line.is_empty() { [] } else { none }
  for size in 1..=line.size {
    if place.holds(line[..size], places.get(1))
        and plain_values(places[1..], line[size..]) is some(rest) {
      return if place is :spelled(_) { rest } else { [spelled_out(line[..size])] + rest }
    }
  }

  none
}

fn expect_as_stated(rivals: [List<Place>], line: [Item]) {
  texts = rivals.map(places => places.map(place => place.written()).join(" "))
  catalog = catalog_of(texts.map(text => text[..]))
  written = "{spelled_out(line)}\n"
  words = tokens.split(written)
  var best: Size? = none, most_fixed = -1
  for at, places in rivals {
    template = catalog.template(at + 1)
    expected = plain_values(places, line)
    expect template.fits(words) == (expected is not none)
    values = expected else continue

    variations = template.extract(words)
    expect variations.filter_map(variation => variation.value?.utf8_lossy()) == values
    expect template.fill(variations) is some(back) and back == written.bytes

    fixed = places.sum(place => if place is :spelled(item) { item.text.size } else { 0 })
    if fixed > most_fixed { (best, most_fixed) = (at + 1, fixed) }
  }

  expect catalog.best(written) == best
}

// How a template treats one token of its line. A slot goes on until the next place begins.
type Treatment = spelled | begins(Place) | continues
type Line = List<Item> where it.size <= 10
type Rivals = List<List<Treatment>> where it.size <= 5

test "templates fit, win and divide a drawn line as stated" (line: Line, rivals: Rivals) {
  expect_as_stated(
    rivals.map(treatments => {
      var places = List<Place>()
      for at, item in line {
        match treatments.get(at) else :continues {
          :spelled => places.push(:spelled(item))
          :begins(place) => places.push(place)
          :continues => if places.is_empty() { places.push(:text_slot) }
        }
      }

      places
    }),
    line,
  )
}

test "each short template fits and divides each short line as stated" {
  items: List<Item> = [:name, :outcome, :comma, :quote]
  places: List<Place> = [:text_slot, :list_slot, :word_slot, :spelled(:comma), :spelled(:quote)]
  first = places[each(0..5)]
  second = places[each(0..5)]
  rivals: List<List<Place>> =
    [[first], [first, second]] + places.map(third => [first, second] + [third])

  var lines: List<List<Item>> = [[]]
  for _ in 0..5 {
    lines = lines.flat_map(line => items.map(item => line + [item]))
    for line in lines { expect_as_stated(rivals, line) }
  }
}
