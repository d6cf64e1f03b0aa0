import ./learning
import ./samples { Scrap, catalog_of, log_of }

const log = "ann took 12 s\n  bob took\t3 s \r\n\nC\\d took 007 s"

fn catalog() -> Catalog { catalog_of(["<word> took <int> s", ""]) }
fn sample() -> List<u8> { write(catalog(), log, [1, 1, 2, 1]) }

test "a record has its template's number, its values and any unusual spacing" {
  expect sample().utf8_lossy().lines()[..5] == [
    "logtemplates records 1",
    "1\tann\t12",
    "1\t[0]\\s\\s\tbob\t[2]\\t\t3\t[4]\\s\\r\\n",
    "2",
    "1\tC\\\\d\t007\t[4]",
  ]
  expect rebuild(catalog(), sample()) == log.bytes
}

fn expect_round_trip(original: [u8]) {
  var learned = Catalog.new()
  numbers = learning.learn(edit learned, tokens.messages(original))
  expect rebuild(learned, write(learned, original, numbers)) == original
}

test "any bytes are rebuilt exactly" (bytes: List<u8>) { expect_round_trip(bytes) }

test "awkward lines are rebuilt exactly" (lines: List<List<Scrap>>, has_last_line_feed: Bool) {
  var original = log_of(lines)
  if not has_last_line_feed { _ = original.pop() }
  expect_round_trip(original)
}

test "records are refused with the wrong catalog" {
  expect rebuild(catalog_of(["<word> used <int> s", ""]), sample()) fails Damage {
    line_number: 6,
    ..,
  }

  expect rebuild(catalog_of(["<word> took <int> s"]), sample()) fails Damage { line_number: 4, .. }
  other = each("<word> took", "<word> took <int> <word>")
  expect rebuild(catalog_of([other, ""]), sample()) fails Damage { line_number: 2, .. }
}

test "records that were cut short are refused" {
  expect rebuild(catalog(), sample()[..each(0..sample().size - 1)]) fails Damage { .. }
}

test "a changed byte never gives a wrong log" (position: u16, byte: u8) {
  var file = sample()
  file[Int(position) % file.size] = byte
  rebuilt = rebuild(catalog(), file) catch Damage(_) { return }
  expect rebuilt == log.bytes
}

test "curly brackets count the pieces of a template that the former rules split otherwise" {
  templates = catalog_of(["shop.INFO: paid", "INFO:web:<ip> left"])
  file = write(templates, "shop. INFO:  paid\nINFO:web:10.0.0.1  left\n", [1, 2])
  expect file.utf8_lossy().lines()[1..3] == ["1\t\{2}\\s\t\{4}\\s\\s", "2\t10.0.0.1\t[5]\\s\\s"]
}

test "one file can count pieces by both rules, and its checksum covers the templates' words" {
  file = """
    logtemplates records 1
    1\t\{5}\\s\\s\t7
    2\t33m\t[5]\\s\\s\t4ms
    end\tedca45b6e02910d2

    """
  ping = `\x1b[<quantity> WARN ping <quantity>`
  expect rebuild(catalog_of(["shop.INFO: paid <int> today", ping]), file)
    == "shop.INFO: paid  7 today\n\u{1b}[33m WARN ping  4ms\n".bytes

  expect rebuild(catalog_of(["shop.INFO: owed <int> today", ping]), file) fails Damage {
    problem: "the checksum differs, so the records are damaged or belong to another catalog",
    ..,
  }
}

test "byte-order marks that begin a line are kept with the spacing before its first word" {
  templates = catalog_of(["<word> left", "", "shop.INFO: paid", `\x1b[<quantity> INFO up`])
  marked = """
    \u{feff}ann left
    \u{feff}\u{feff} \u{feff}bob left
    \u{feff}shop.INFO: paid
    \u{feff}\u{1b}[32m INFO up
    \u{feff}
    """
  expect write(templates, marked, [1, 1, 3, 4, 2]).utf8_lossy().lines()[1..6] == [
    "1\t[0]\u{feff}\tann",
    "1\t[0]\u{feff}\u{feff}\\s\t\u{feff}bob",
    "3\t\{0}\u{feff}",
    "4\t[0]\u{feff}\t32m",
    "2\t[0]\u{feff}",
  ]
}

test "a list is one field, with its inner spacing, and each takes as little as it can" {
  templates = catalog_of(["to <list>, <list> sent"])
  file = write(templates, "to  a, b,\tc ,d  sent\n", [1])
  expect file.utf8_lossy().lines()[1] == "1\t[1]\\s\\s\ta\tb,\\tc\\s,d\t[4]\\s\\s"
}

test "text that looks like a field of spacing is still a value" {
  templates = catalog_of(["<text>", "a.INFO <text>"])
  file = write(templates, "[0] a [1]\na.INFO \{3}\t\\\n", [1, 2])
  expect file.utf8_lossy().lines()[1..3] == ["1\t\\x5b0]\\sa\\s[1]", "2\t\\x7b3}\\t\\\\"]
}

test "awkward lines are rebuilt exactly from slots of several words" (lines: List<List<Scrap>>) {
  var learned = catalog_of(["<text>", "<text> <list>", "<text>.ERR <text>", "INFO <text>"])
  original = log_of(lines)
  numbers = learning.learn(edit learned, tokens.messages(original))
  expect rebuild(learned, write(learned, original, numbers)) == original
}
