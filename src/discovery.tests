import ./notation
import ./samples { Scrap, line_of }

fn found(lines: [Str], saved: [Str] = []) -> List<Text> {
  propose(lines.map(line => line.bytes), saved.map(text => notation.read(text)))
    .map(template => notation.write(template).utf8_lossy())
}

test "data becomes a typed slot, even in a line that's seen once" {
  expect found(["Jan  6 10:00:00 sshd[42]: key from 10.0.0.1 took 3ms\n"])
    == ["<month>  <int> <time> sshd[<int>]: key from <ip> took <quantity>"]
}

test "a path or a URL is a slot, though its query ends in =" {
  expect found(["GET /a?t=YQ==", "GET /a?t=Yg==", "GET /b"]) == ["GET <path>"]
  expect found(["see https://example.com/?q=."]) == ["see <url>."]
}

test "a slot's type covers all its values" {
  expect found(["load is 1", "load is 0.5"]) == ["load is <number>"]
  expect found(["read 1", "read /tmp"]) == ["read <value>"]
  expect found(["load is 1", "load is unknown"]) == ["load is <word>"]
}

test "words that vary become slots" {
  expect found(["ann has arrived from paris", "bob has arrived from rome"])
    == ["<word> has arrived from <word>"]
}

test "different messages behind one header stay apart" {
  expect found(["web app[1]: cache warmed", "web app[2]: disk full", "web app[3]: cache warmed"])
    == ["web app[<int>]: cache warmed", "web app[<int>]: disk full"]
}

test "a change of outcome is another message" {
  expect found(["the nightly backup finished", "the nightly backup failed"]).size == 2
}

test "a template that's half slots needs more evidence" {
  expect found(["hello ann", "hello bob", "hello cy"]).size == 3
  expect found(["hello ann", "hello bob", "hello cy", "hello di"]) == ["hello <word>"]
  expect found(["ann", "bob", "cy", "di"]).size == 4
}

test "the position that varies most is the slot" {
  lines = ["ann", "bob", "cy"].flat_map(
    name => List.filled_by(2, i => "user {name} {["came", "left"][i]}")
  )
  expect found(lines.map(line => line[..])) == ["user <word> came", "user <word> left"]
}

test "a host's name becomes a slot, though it varies less than the message" {
  var lines = List<Text>()
  for host in ["east", "west"] {
    for message in ["cache warmed", "disk full", "queue drained"] {
      lines.push("{host}: {message}")
    }
  }

  expect found(lines.map(line => line[..]))
    == ["<word>: cache warmed", "<word>: disk full", "<word>: queue drained"]
}

test "proposals are in the order of their first lines, whatever their families" {
  expect found(["cache warmed", "a=1", "disk full"]) == ["cache warmed", "a=<int>", "disk full"]
}

test "saved templates show what varies, and aren't proposed again" {
  expect found(["user bob left"], saved: ["user ann left", "all done"]) == ["user <word> left"]
  expect found(["took 1.5"], saved: ["took <int>"]) == ["took <number>"]
}

test "a saved word that disguises an outcome is no evidence that words vary there" {
  expect found([`the job was queued\n`], saved: [`the job was failed\\n`])
    == [`the job was queued\\n`]
  expect found([`the job was queued\n`], saved: [`the job was moved\\n`]) == ["the job was <word>"]
}

test "a label that disguises a severity is another message than the same label that doesn't" {
  expect found([`the job said ERROR.:!\n`, "the job said ERROR.:x"]).size == 2
}

// Returns a line for each wording, which takes the place of the _.
fn with_each(frame: Str, wordings: [Str]) -> List<Text> {
  wordings.map(wording => frame.replace("_", wording))
}

fn found_in(lines: [Text], saved: [Str] = []) -> List<Text> {
  found(lines.map(line => line[..]), saved)
}

const phrases: [Str; 4] = ["red shoes", "bag", "set of six", "a, b"]
const lists: [Str; 4] = ["1", "1, 2", "1,2,3", "ann"]

test "a stretch becomes a slot once it has four wordings" {
  expect found_in(with_each(`search "_"`, phrases)) == [`search "<text>"`]
  expect found_in(with_each("sent (_)", lists)) == ["sent (<list>)"]
  expect found_in(with_each(`search "_"`, phrases[..3])).size == 3
}

test "spacing and data make no new wording" {
  expect found_in(with_each("retried jobs [_]", ["1", "2, 3", "4,5", "6, 7, 8", "/a, 0.5"])) == [
    "retried jobs [<int>]",
    "retried jobs [<value>, <number>]",
    "retried jobs [<int>, <int>, <int>]",
  ]
}

test "a stretch stays as it is if slots of one word already give one template" {
  expect found_in(with_each(`dropped the table "_"`, ["orders", "users", "items", "carts"]))
    == [`dropped the table "<word>"`]
  expect found_in(with_each("moved to (_)", ["1, 2", "3, 4", "5, 6", "7, 8"]))
    == ["moved to (<int>, <int>)"]
  expect found_in(with_each(`find "_"`, ["a b", "c d", "e f", "g h"])) == [`find "<text>"`]
}

test "a field such as msg never becomes one slot" {
  frame = each(`a b msg="_"`, `{"level":"a","msg":"_"}`, `a b msg: "_"`, `a b INFO "_"`)
  expect found_in(with_each(frame, phrases)).size == 4
}

test "wordings only add up among lines that would share a template" {
  expect found_in(
    with_each(`we sold "_"`, phrases[..2]) + with_each(`you lost "_"`, phrases[2..])
  ).size == 4
  expect found_in(
    with_each(`we sold "_"`, phrases[..2]) + with_each(`we lost it "_"`, phrases[2..])
  ).size == 4
  expect found_in(
    with_each(`ann looked for "_"`, phrases[..2]) + with_each(`bob looked for "_"`, phrases[2..])
  ) == [`<word> looked for "<text>"`]
}

test "wordings add up across hosts, though the lines are first divided by host" {
  var lines = List<Text>()
  for message in ["we sold", "you lost", "they kept"] {
    lines.append(with_each(`east: ` + message + ` "_"`, phrases[..2]))
    lines.append(with_each(`west: ` + message + ` "_"`, phrases[2..]))
  }

  expect found_in(lines)
    == [`<word>: we sold "<text>"`, `<word>: you lost "<text>"`, `<word>: they kept "<text>"`]
}

test "a stretch's slot counts as a word slot against the fixed words" {
  expect found_in(with_each("12 [_]", lists)).size == 4
  expect found_in(with_each(`ann said "_"`, phrases) + with_each(`bob said "_"`, phrases))
    == [`ann said "<text>"`, `bob said "<text>"`]
  expect found([`ann said "a b"`, `bob said "c"`, `cy said "d e f"`, `di said "g, h"`])
    == [`ann said "a b"`, `bob said "c"`, `cy said "d e f"`, `di said "g, h"`]
}

test "if two slots would be too many, the stretch that varies less stays fixed" {
  lines = ["a", "b", "c", "d"].flat_map(name => with_each("[{name}] said '_'", phrases + ["hat"]))
  expect found_in(lines) == with_each("[_] said '<text>'", ["a", "b", "c", "d"])
}

test "a line's other stretches are grouped like the rest of it" {
  lines = with_each(`app[7] (east) found "_" at [1]`, phrases)
    + [`app[8] (west) found "hat" at [2]`, `app[9] (east) found "cap" at [1, 2]`]
  expect found_in(lines) == [
    `app[<int>] (<word>) found "<text>" at [<int>]`,
    `app[<int>] (east) found "<text>" at [<int>, <int>]`,
  ]
}

test "saved templates count as wordings, and one that has the slot is enough" {
  expect found(["find 'a b'"], saved: ["find 'c d'", "find '<word>'", "find '<int> e'"])
    == ["find '<text>'"]
  expect found(["find '5 b'"], saved: ["find 'c d'", "find '<word>'", "find '<ip> b'"])
    == ["find '<value> b'"]
  expect found(["bob looked for 'hat'"], saved: ["ann looked for '<text>'"])
    == ["<word> looked for '<text>'"]
  expect found(["sent [1] in 1.5"], saved: ["sent [<list>] in <int>"])
    == ["sent [<list>] in <number>"]
  expect found([`user bob had msg="a b"`], saved: [`user ann had msg="<text>"`])
    == [`user bob had msg="a b"`]
}

test "every line fits a proposal" (scraps: List<List<Scrap>>, saved_scraps: List<List<Scrap>>) {
  lines = scraps.map(line => line_of(line))
  earlier = saved_scraps.map(line => line_of(line))
  proposals = propose(lines.map(line => line[..]), propose(earlier.map(line => line[..]), []))
  for line in lines {
    expect proposals.any(template => template.fits(tokens.split(line)))
  }
}

// The rules of NOTES.md, on drawn logs. Each word has its types written out, narrowest first, so
// that these tests don't ask the program what data is.
table Word  | text: Str      | kinds: Str {
  ann       | "ann"          | "word"
  bob       | "bob"          | "word"
  cy        | "cy"           | "word"
  di        | "di"           | "word"
  short_int | "12"           | "int number value word"
  long_int  | "12345678"     | "int number hex value word"
  fraction  | "0.5"          | "number value word"
  hash      | "deadbeef"     | "hex value word"
  month     | "Jan"          | "month value word"
  path      | "/a"           | "path value word"
  query     | "/a?t=YQ=="    | "path value word"
  link      | "http://a/?t=" | "url value word"
  name      | "ssh2"         | "value word"
  outcome   | "failed"       | ""
  comma     | ","            | ""
}

fn Word.is_data(self) -> Bool { @kinds.contains("value") }

// The lines of a drawn log are one line with a few words changed, so that they often merge.
type Base = List<Word> where 1 <= it.size <= 6
type Edits = List<(u8, Word)> where it.size <= 2

fn edited(base: Base, log: [Edits]) -> List<List<Word>> {
  log.map(edits => {
    var line: List<Word> = copy base
    for (at, word) in edits { line[Int(at) % line.size] = word }
    line
  })
}

fn proposed(lines: [List<Word>], saved: [Template] = []) -> List<Template> {
  texts = lines.map(line => line.map(word => word.text).join(" "))
  propose(texts.map(text => text.bytes), saved)
}

// What a line or a template has at one position: a fixed word, or else data or a slot.
data Seen { text: Text?, kinds: List<Text> }

fn evidence_in_line(line: [Word]) -> List<Seen> {
  line.map(word => Seen {
    text: if word.is_data() { none } else { word.text },
    kinds: word.kinds.words().map(name => copy name),
  })
}

fn evidence_in_template(template: Template) -> List<Seen> {
  template.pieces[..template.pieces.size - 1].map(piece => match piece.part {
    :slot(:word) => Seen { text: none, kinds: ["word"] }
    :slot(:value) => Seen { text: none, kinds: ["value", "word"] }
    :slot(:int) => Seen { text: none, kinds: ["int", "number", "value", "word"] }
    :slot(kind) => Seen { text: none, kinds: [kind.name, "value", "word"] }
    :fixed(text) => {
      word = Word.all.first_where(word => word.text.bytes == text) else panic("it was drawn")
      Seen { text: word.text, kinds: word.kinds.words().map(name => copy name) }
    }
    :joining_slash | :stretch(_) => panic("none was drawn")
  })
}

fn covers(template: [Seen], other: [Seen]) -> Bool {
  template.size == other.size and every at in 0..other.size {
    if template[at].text is none {
      other[at].kinds.has(template[at].kinds[0])
    } else {
      other[at].text == template[at].text
    }
  }
}

// Returns the one template for all of these, as it's written, if the rules allow one.
fn plain_template(group: [List<Seen>]) -> Text? {
  var parts = List<Text>()
  for at, first in group[0] {
    if first.text is some(text) and group.all(each => each[at].text == text) {
      parts.push(text)
    } else {
      kind = try first.kinds.first_where(kind => group.all(each => each[at].kinds.has(kind)))
      parts.push("<{kind}>")
    }
  }

  wordings = Set.of(group.map(each => each.map(seen => (seen.text, seen.kinds.has("value")))))
  word_slots = parts.count(part => part == "<word>")
  fixed_words = parts.count(part => part != "," and not part.starts_with("<"))
  has_enough = word_slots == 0
    or fixed_words > word_slots
    or (fixed_words == word_slots and wordings.size >= 4)

  written = parts.join(" ")
  if has_enough and not written.contains("<word> <word>") { written } else { none }
}

// So data is always a slot, a word is one only if it varies, a slot has the narrowest type, there
// are enough fixed words, and no two word slots are side by side.
fn expect_grouped_by_rules(lines: [List<Word>], saved: [Template] = []) {
  proposals = proposed(lines, saved)
  written = proposals.map(template => notation.write(template).utf8_lossy())
  evidence = lines.map(line => evidence_in_line(line))
    + saved.map(template => evidence_in_template(template))

  // Each proposal is what the rules make of all that it covers.
  for at, template in proposals {
    own = evidence_in_template(template)
    expect not own.any(seen => seen.text is not none and seen.kinds.has("value"))
    expect plain_template(evidence.filter(other => covers(own, other))) == written[at]
  }

  // Lines that may all share one template do.
  if not lines.is_empty() and plain_template(evidence) is some(whole) { expect written == [whole] }
}

test "a drawn log is grouped by the rules" (base: Base, log: List<Edits>) {
  expect_grouped_by_rules(edited(base, log))
}

test "a drawn log is grouped by the rules, with saved templates as evidence" (
  base: Base,
  earlier: List<Edits>,
  later: List<Edits>,
) {
  expect_grouped_by_rules(edited(base, later), proposed(edited(base, earlier)))
}

// Drawn logs seldom land just on a threshold, so this tries each set of eight lines.
test "every small log is grouped by the rules" {
  layout = each("1_2_3", "1_2_3_", "1_2,3", "_1_2_3_", "12___3", "_1,2_3")
  for picks in 1..256 {
    var lines = List<List<Word>>()
    for bits in 0..8 {
      if ((picks >> bits) & 1) == 0 { continue }
      lines.push(layout.bytes.map(place => match place {
        '1' => [Word.ann, :bob][bits % 2]
        '2' => [Word.ann, :bob][bits / 2 % 2]
        '3' => [Word.ann, :short_int][bits / 4]
        ',' => :comma
        else => :cy
      }))
    }

    expect_grouped_by_rules(lines)
  }
}

// What stands between the quotes or brackets of a drawn line.
type Inside = List<Word> where it.size <= 3

fn could_hold(is_quoted: Bool, inside: [Word]) -> Bool {
  if is_quoted {
    return not inside.is_empty() and inside.filter(word => word != :comma) != [Word.outcome]
  }

  inside.size % 2 == 1 and every at in 0..inside.size {
    if at % 2 == 0 { inside[at].kinds != "" } else { inside[at] == :comma }
  }
}

test "a drawn stretch becomes a slot just when the rules say" (
  is_quoted: Bool,
  insides: List<Inside>,
) {
  (open, slot, close) = if is_quoted { (`cy "`, "<text>", `"`) } else { ("cy [", "<list>", "]") }
  lines = insides.map(inside => open + inside.map(word => word.text).join(" ") + close)
  held = insides.filter(inside => could_hold(is_quoted, inside))
  wordings =
    Set.of(held.map(inside => inside.map(word => if word.is_data() { "" } else { word.text })))

  // Commas stand in for the quotes or brackets.
  evidence = held.map(inside => evidence_in_line([Word.cy, :comma] + inside + [:comma]))
  is_slot = wordings.size >= 4
    and (held.any(inside => inside.size != held[0].size) or plain_template(evidence) is none)

  written = found_in(lines)
  expect written.filter(text => text.contains(slot))
    == if is_slot { [open + slot + close] } else { [] }
  if is_slot and held.size == insides.size { expect written.size == 1 }
}
