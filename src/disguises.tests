import server/scenarios
import ./main { expect_compared, expect_first_report }
import ./notation
import ./samples { Code, Scrap, catalog_of, file_of, line_of }
import ./stretches
import ./templates { Part, Piece, Template }
import ./tokens { Meaning, Token }

fn disguised_statuses(line: Str) -> List<Meaning> {
  tokens.split(line).filter_map(token => token.disguised).filter(meaning => meaning.has_status)
}

// Gives every word of the line a slot, unless it's a bare severity or outcome.
fn widest_template(line: Str, slot: Part) -> Template {
  pieces = tokens.split(line).map(token => {
    can_vary = token.is_word() and not Token.at_face_value(token.text).meaning().has_status
    Piece { gap: token.gap, part: if can_vary { copy slot } else { Part.fixed_as(token) } }
  })

  Template { pieces }
}

fn statuses_spelled_out(template: Template) -> Int {
  written = notation.write(template).utf8_lossy()
  written.count("ERR") + written.count("failed")
}

// `plain` says the same as `line`, with nothing stuck to its words. The line's words may all fall
// in slots, unless that would take a severity or an outcome that's fixed text in the plain one.
fn expect_slots_to_refuse_as_in(plain: Str, line: Str, slot: Part, may_refuse_more: Bool = false) {
  template = widest_template(line, slot)
  hides_none = statuses_spelled_out(template) >= statuses_spelled_out(widest_template(plain, slot))
  if hides_none and may_refuse_more { return }
  expect "{line}: {template.fits(tokens.split(line))}" == "{line}: {hides_none}"
}

// Ways to put terminal codes around a phrase, which takes the place of the _.
const code_frames: List<Text> = [
  "_\u{1b}(B",
  "_\u{1b}[K",
  "\u{1b}(B_",
  "\u{1b}[K_",
  "\u{1b}[K\u{1b}[K_\\n\u{1b}(B\u{1b}[m",
  "\u{1b}[K_\\n",
]

// Returns the line with a colour code for each of those, and without its JSON escapes.
fn with_colour_codes(line: Str) -> Text {
  var plain = line.replace(`\n`, "")
  for code in Code.all { plain = plain.replace(code.text, "\u{1b}[m") }
  plain
}

// A code's last letter makes a name of a number or a path. So B1:ERR and K/a.ERR are split, and a
// slot may refuse them, though 1:ERR and /a.ERR stay whole.
fn may_split_after_code(phrase: Str) -> Bool {
  (phrase.starts_with("1") and phrase.has(':'))
    or ((phrase.starts_with("/") or phrase.starts_with("./")) and phrase.contains(".ERR"))
}

// JSON escapes, in slots of one word and in lists.

test "a severity or an outcome before a JSON escape is fixed text" with scenarios {
  log = file_of([
    `{"log":"backup job started\n"}`,
    `{"log":"backup job finished\n"}`,
    `{"log":"backup job failed\n"}`,
    `{"log":"{\"level\":\"INFO\",\"msg\":\"sync is done\"}\n"}`,
    `{"log":"{\"level\":\"DEBUG\",\"msg\":\"sync is done\"}\n"}`,
    `{"log":"{\"level\":\"ERROR\",\"msg\":\"sync is done\"}\n"}`,
    `{"log":"{\"level\":\"INFO\",\"msg\":\"sync is done\"}\n"}`,
  ])
  report = file_of([
    `new 1 (1 line): {"log":"backup job started\\n"}`,
    `    line 1: {"log":"backup job started\\n"}`,
    `new 2 (1 line): {"log":"backup job finished\\n"}`,
    `    line 2: {"log":"backup job finished\\n"}`,
    `new 3 (1 line): {"log":"backup job failed\\n"}`,
    `    line 3: {"log":"backup job failed\\n"}`,
    `new 4 (2 lines): {"log":"{\\"level\\":\\"INFO\\",\\"msg\\":\\"sync is done\\"}\\n"}`,
    `    line 4: {"log":"{\\"level\\":\\"INFO\\",\\"msg\\":\\"sync is done\\"}\\n"}`,
    `new 5 (1 line): {"log":"{\\"level\\":\\"DEBUG\\",\\"msg\\":\\"sync is done\\"}\\n"}`,
    `    line 5: {"log":"{\\"level\\":\\"DEBUG\\",\\"msg\\":\\"sync is done\\"}\\n"}`,
    `new 6 (1 line): {"log":"{\\"level\\":\\"ERROR\\",\\"msg\\":\\"sync is done\\"}\\n"}`,
    `    line 6: {"log":"{\\"level\\":\\"ERROR\\",\\"msg\\":\\"sync is done\\"}\\n"}`,
    `7 lines. Templates: 6 new, 0 seen again, 0 gone.`,
  ])
  expect_first_report(log, report)
}

test "a saved slot refuses a severity or an outcome before a JSON escape, but not other words"
    with scenarios {
  templates = [
    `{"log":"backup job <word>"}`,
    `{"log":"{\\"level\\":\\"<word>",\\"msg\\":\\"sync is done\\"}\\n"}`,
  ]
  log = file_of([
    `{"log":"backup job queued\n"}`,
    `{"log":"backup job failed\n"}`,
    `{"log":"backup job failed.\r\n"}`,
    `{"log":"{\"level\":\"shop.ERROR\",\"msg\":\"sync is done\"}\n"}`,
  ])
  report = file_of([
    `new 3 (1 line): {"log":"backup job failed\\n"}`,
    `    line 2: {"log":"backup job failed\\n"}`,
    `new 4 (1 line): {"log":"backup job failed.\\r\\n"}`,
    `    line 3: {"log":"backup job failed.\\r\\n"}`,
    `new 5 (1 line): {"log":"{\\"level\\":\\"shop.ERROR\\",\\"msg\\":\\"sync is done\\"}\\n"}`,
    `    line 4: {"log":"{\\"level\\":\\"shop.ERROR\\",\\"msg\\":\\"sync is done\\"}\\n"}`,
    `gone 2: {"log":"{\\"level\\":\\"<word>",\\"msg\\":\\"sync is done\\"}\\n"}`,
    `4 lines. Templates: 3 new, 1 seen again, 1 gone.`,
  ])
  expect_compared(templates, log, report)
}

test "slots refuse a severity in escaped single quotes, and an outcome before a doubled escape"
    with scenarios {
  log = file_of([
    `said \'all good\'`,
    `said \'ERROR\'`,
    `state is failed\\n`,
    `state is Kerr`,
    `state is queued\\n`,
  ])
  report = file_of([
    `new 3 (1 line): said \\'ERROR\\'`,
    `    line 2: said \\'ERROR\\'`,
    `new 4 (1 line): state is failed\\\\n`,
    `    line 3: state is failed\\\\n`,
    `5 lines. Templates: 2 new, 2 seen again, 0 gone.`,
  ])
  expect_compared([`said \\'<text>'`, "state is <word>"], log, report)
}

test "a saved template whose outcome is disguised isn't widened to a slot" with scenarios {
  templates = [`the job was failed\\n`, `the task got moved\\n`]
  report = file_of([
    `new 3 (1 line): the job was queued\\n`,
    `    line 1: the job was queued\\n`,
    `new 4 (1 line): the task got <word>`,
    `    line 2: the task got queued\\n`,
    `gone 1: the job was failed\\n`,
    `gone 2: the task got moved\\n`,
    `2 lines. Templates: 2 new, 0 seen again, 2 gone.`,
  ])
  expect_compared(templates, file_of([`the job was queued\n`, `the task got queued\n`]), report)
}

test "a slot refuses a word before JSON escapes just if it would without them" {
  (ending, plain_ending) =
    each((`\n`, ""), (`\r\n"`, `"`), (`\t a`, " a"), (`\"`, `"`), (`\n\"`, `"`))
  slot = each(Part.slot(:word), Part.stretch(:list))
  for phrase in samples.short_phrases() {
    expect_slots_to_refuse_as_in(phrase + plain_ending, phrase + ending, slot)
  }
}

test "JSON inside JSON disguises a severity behind more backslashes" {
  expect disguised_statuses(each(`ERROR\\\"`, `ERROR\\n\"`, `ERROR\\r\\n`, `ERROR\n.\n`))
    == [Meaning.severity]
}

test "a backslash that escapes no quote, and an escape inside a word, disguise nothing" {
  line = each(`failed\`, `failed\ "`, `failed\'`, `failed\b`, `\nERROR`, `ERROR\tx`, `/a.ERROR\n`)
  expect disguised_statuses(line).is_empty()
}

// JSON escapes, in <text>.

test "quoted text inside JSON takes no severity or lone outcome, whatever is around it"
    with scenarios {
  templates = [`{"msg":"worker said \\"<text>""}`]
  log = file_of([
    `{"msg":"worker said \"disk ERROR.\""}`,
    `{"msg":"worker said \"PANIC!\""}`,
    `{"msg":"worker said \"shop.ERROR\""}`,
    `{"msg":"worker said \"Failed.\""}`,
    `{"msg":"worker said \"[FAILED]\""}`,
    `{"msg":"worker said \"(timeout)\""}`,
    `{"msg":"worker said \"'denied'\""}`,
    `{"msg":"worker said \"failed \""}`,
    `{"msg":"worker said \"all good\""}`,
    `{"msg":"worker said \"sign in\""}`,
    `{"msg":"worker said \"\""}`,
  ])
  report = file_of([
    `new 2 (1 line): {"msg":"worker said \\"disk ERROR.\\""}`,
    `    line 1: {"msg":"worker said \\"disk ERROR.\\""}`,
    `new 3 (1 line): {"msg":"worker said \\"PANIC!\\""}`,
    `    line 2: {"msg":"worker said \\"PANIC!\\""}`,
    `new 4 (1 line): {"msg":"worker said \\"shop.ERROR\\""}`,
    `    line 3: {"msg":"worker said \\"shop.ERROR\\""}`,
    `new 5 (1 line): {"msg":"worker said \\"Failed.\\""}`,
    `    line 4: {"msg":"worker said \\"Failed.\\""}`,
    `new 6 (1 line): {"msg":"worker said \\"[FAILED]\\""}`,
    `    line 5: {"msg":"worker said \\"[FAILED]\\""}`,
    `new 7 (1 line): {"msg":"worker said \\"(timeout)\\""}`,
    `    line 6: {"msg":"worker said \\"(timeout)\\""}`,
    `new 8 (1 line): {"msg":"worker said \\"'denied'\\""}`,
    `    line 7: {"msg":"worker said \\"'denied'\\""}`,
    `new 9 (1 line): {"msg":"worker said \\"failed \\""}`,
    `    line 8: {"msg":"worker said \\"failed \\""}`,
    `11 lines. Templates: 8 new, 1 seen again, 0 gone.`,
  ])
  expect_compared(templates, log, report)
}

test "inside JSON, the closing backslash disguises no severity and no lone outcome" {
  catalog = catalog_of([`for \\"<text>"`])
  line = `for \"` + each("ERROR", "disk ERROR", "failed") + `\"`
  expect stretches.find(tokens.split(line)).is_empty()
  expect catalog.best(line) is none
  expect catalog.best(`for \"sign in\"`) == 1
}

test "a backslash that's no JSON escape only disguises a word in text that a quote closes" {
  catalog = catalog_of(["a '<text>'", "b (<text>)", "c '<word>'"])
  word = each(`ERROR\`, `ERROR\\`, `failed\`)
  expect catalog.best("a '{word}'") is none
  expect catalog.best("b ({word})") == 2
  expect catalog.best("c '{word}'") == 3
  expect catalog.best(each(`a 'disk ERROR.\'`, `a 'ERROR.:x'`, `a 'job failed\'`)) == 1
}

test "text holds a phrase that JSON escapes end just if it would without them" {
  plain = catalog_of([`for "<text>"`, `to <text>`])
  escaped = catalog_of([`for \\"<text>"`, `for "<text>"`, `to <text>`])
  (plain_frame, frame) = each(
    (`for "_"`, `for \"_\"`),
    (`for "_"`, `for \"_\n\"`),
    (`for "_"`, `for "_\r\n"`),
    ("to _", `to _\t`),
  )

  for phrase in samples.short_phrases() {
    line = frame.replace("_", phrase)

    // The escapes are something to hold, even where the phrase is nothing.
    is_held = phrase.is_blank() or plain.best(plain_frame.replace("_", phrase)) is not none
    expect "{line}: {escaped.best(line) is not none}" == "{line}: {is_held}"
  }
}

test "inside JSON, text refuses whatever it does between plain quotes" (scraps: List<Scrap>) {
  phrase = line_of(scraps).trim_end_chars("\n")
  if phrase.trim().is_empty() { return }
  catalog = catalog_of([`for "<text>"`, `for \\"<text>"`])

  // A slot needn't refuse what it only does because of a code's last letter.
  var coloured = copy phrase
  for code in Code.all { coloured = coloured.replace(code.text, "\u{1b}[m") }
  if [phrase, coloured[..]].all(each => catalog.best(concat([`for "`, each, `"`])) is none) {
    expect catalog.best(concat([`for \"`, phrase, `\"`])) is none
  }
}

test "a path that ends in a severity is split after a code's last letter, but not inside JSON" {
  catalog = catalog_of([`for "<text>"`, `for \\"<text>"`])
  expect catalog.best("for \"\u{1b}[m/.ERR\"") == 1
  expect catalog.best("for \"\u{1b}(B/.ERR\"") is none
  expect catalog.best("for \\\"\u{1b}(B/.ERR\\\"") == 2
}

// Terminal codes.

test "a severity beside a code from tput or grep is fixed text" with scenarios {
  log = file_of([
    "\u{1b}[1mINFO\u{1b}(B\u{1b}[m sync is done",
    "\u{1b}[1mWARN\u{1b}(B\u{1b}[m sync is done",
    "\u{1b}[1mERROR\u{1b}(B\u{1b}[m sync is done",
    "\u{1b}[01;31m\u{1b}[KINFO\u{1b}[m\u{1b}[K sync is done",
    "\u{1b}[01;31m\u{1b}[KERROR\u{1b}[m\u{1b}[K sync is done",
  ])
  report = file_of([
    `new 1 (1 line): \x1b[1mINFO\x1b(B\x1b[m sync is done`,
    `    line 1: \x1b[1mINFO\x1b(B\x1b[m sync is done`,
    `new 2 (1 line): \x1b[1mWARN\x1b(B\x1b[m sync is done`,
    `    line 2: \x1b[1mWARN\x1b(B\x1b[m sync is done`,
    `new 3 (1 line): \x1b[1mERROR\x1b(B\x1b[m sync is done`,
    `    line 3: \x1b[1mERROR\x1b(B\x1b[m sync is done`,
    `new 4 (1 line): \x1b[01;31m\x1b[KINFO\x1b[m\x1b[K sync is done`,
    `    line 4: \x1b[01;31m\x1b[KINFO\x1b[m\x1b[K sync is done`,
    `new 5 (1 line): \x1b[01;31m\x1b[KERROR\x1b[m\x1b[K sync is done`,
    `    line 5: \x1b[01;31m\x1b[KERROR\x1b[m\x1b[K sync is done`,
    `5 lines. Templates: 5 new, 0 seen again, 0 gone.`,
  ])
  expect_first_report(log, report)
}

test "a word whose severity is disguised is fixed as a whole, even its data" with scenarios {
  log = file_of([
    "\u{1b}[KINFO:web:10.0.0.1 sent 5 bytes",
    "\u{1b}[KINFO:web:10.0.0.2 sent 6 bytes",
    "\u{1b}[KINFO:web:10.0.0.1 sent 7 bytes",
  ])
  report = file_of([
    `new 1 (2 lines): \x1b[KINFO:web:10.0.0.1 sent <int> bytes`,
    `    line 1: \x1b[KINFO:web:10.0.0.1 sent 5 bytes`,
    `new 2 (1 line): \x1b[KINFO:web:10.0.0.2 sent <int> bytes`,
    `    line 2: \x1b[KINFO:web:10.0.0.2 sent 6 bytes`,
    `3 lines. Templates: 2 new, 0 seen again, 0 gone.`,
  ])
  expect_first_report(log, report)
}

test "a saved slot refuses a severity or an outcome beside a terminal code, but not other words"
    with scenarios {
  templates = [
    `\x1b[1m<word>(B\x1b[m sync is done`,
    `\x1b[01;31m\x1b[<word>\x1b[m\x1b[K sync is done`,
  ]
  log = file_of([
    "\u{1b}[1mmail\u{1b}(B\u{1b}[m sync is done",
    "\u{1b}[01;31m\u{1b}[Kmail\u{1b}[m\u{1b}[K sync is done",
    "\u{1b}[1mERROR\u{1b}(B\u{1b}[m sync is done",
    "\u{1b}[01;31m\u{1b}[Kfailed\u{1b}[m\u{1b}[K sync is done",
  ])
  report = file_of([
    `new 3 (1 line): \x1b[1mERROR\x1b(B\x1b[m sync is done`,
    `    line 3: \x1b[1mERROR\x1b(B\x1b[m sync is done`,
    `new 4 (1 line): \x1b[01;31m\x1b[Kfailed\x1b[m\x1b[K sync is done`,
    `    line 4: \x1b[01;31m\x1b[Kfailed\x1b[m\x1b[K sync is done`,
    `4 lines. Templates: 2 new, 2 seen again, 0 gone.`,
  ])
  expect_compared(templates, log, report)
}

test "a slot refuses a word beside a code from tput or grep just if it would beside a colour code" {
  frame = code_frames[each(0..code_frames.size)]
  for phrase in samples.short_phrases() {
    line = frame.replace("_", phrase)
    expect_slots_to_refuse_as_in(
      with_colour_codes(line),
      line,
      :slot(:word),
      may_refuse_more: may_split_after_code(phrase),
    )
  }
}

test "text holds a phrase beside codes from tput or grep just if it would beside colour codes" {
  frame = code_frames[each(0..code_frames.size)]
  catalog = catalog_of([`for "<text>"`])
  for phrase in samples.short_phrases() {
    line = "for \"{frame.replace("_", phrase)}\""
    is_held = catalog.best(with_colour_codes(line)) == 1
    if is_held and may_split_after_code(phrase) { continue }
    expect "{line}: {catalog.best(line) == 1}" == "{line}: {is_held}"
  }
}

test "a word that only looks like part of a code from tput or grep fills a slot" {
  (template, line) = each(
    ("a <word>", "a Kerr"),
    ("a (<word>)", "a (Bin)"),
    ("a [<word>]", "a [KERROR]"),
    (`\x1b[<word>`, "\u{1b}[BERROR"),
    (`\x1b[<word>`, "\u{1b}[ KERROR"),
    (`\x1b[<word>`, "\u{1b} [KERROR"),
    ("<word>(A", "ERROR\u{1b}(A"),
    ("<word>(B", "ERROR\u{1b}( B"),
  )
  expect catalog_of([template]).best(line) == 1
}
