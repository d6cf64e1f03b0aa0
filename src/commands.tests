import ./samples {
  Chatter, Format, Scrap, Severity, catalog_file_of, chatter_log, file_of, line_of, log_of,
}

// The program saved these files before it split off severities and colour codes. Never update them.
const old_log = """
  INFO:api:queue holds  5 jobs
  INFO:api:queue holds 6\tjobs \r
  ERROR:/users?id=5 gave up
  ERROR:/users?id=6  gave up
  \u{1b}[m/a=5 b
  \u{1b}[m/a=6  b
  \u{1b}[32m INFO\u{1b}[0m ping 3ms
  \u{1b}[32m INFO\u{1b}[0m  ping 4ms
  shop.WARN:... slow
  shop.WARN :...  slow
  [INFO/main] up
  [INFO/main]  up
  """

const old_catalog = """
  logtemplates catalog 1
  1\tINFO:api:queue holds  <int> jobs
  2\tERROR:/users?id=<int> gave up
  3\t\\x1b[m/a=<int> b
  4\t\\x1b[<quantity> INFO\\x1b[<quantity> ping <quantity>
  5\tshop.WARN:... slow
  6\t[INFO/main] up
  end

  """

const old_records = """
  logtemplates records 1
  1\t5
  1\t[2]\\s\t6\t[3]\\t\t[4]\\s\\r\\n
  2\t5
  2\t6\t[3]\\s\\s
  3\t5
  3\t6\t[5]\\s\\s
  4\t32m\t0m\t3ms
  4\t32m\t0m\t[6]\\s\\s\t4ms
  5
  5\t[1]\\s\t[2]\\s\\s
  6
  6\t[3]\\s\\s\t[4]
  end\tca6059c04cbfb28e

  """

test "an old template that spells out its severity still gets its lines" {
  expect compare(old_log, old_catalog).utf8_lossy() == """
    new 7 (2 lines): \\x1b[m<path> b
        line 5: \\x1b[m/a=5 b
    gone 3: \\x1b[m/a=<int> b
    12 lines. Templates: 1 new, 5 seen again, 1 gone.

    """
}

test "old records rebuild their log, however the catalog has grown" (lines: List<List<Scrap>>) {
  expect rebuild(old_catalog, old_records) == old_log.bytes

  later = log_of(lines) + old_log.bytes
  learned = learn(later, old_catalog.bytes)
  expect learned.catalog.starts_with(old_catalog.trim_suffix("end\n"))
  expect rebuild(learned.catalog, old_records) == old_log.bytes
  expect rebuild(learned.catalog, learned.records) == later
}

// One log with every mark, type of slot and way to write a severity, and the files that were saved
// for it under each of the rules. Each message comes twice, the second time with other spacing, so
// that the records count its pieces. Users have files like these, so never update them.
const saved_log: [u8] = embed "saved/log"
const former_catalog: [u8] = embed "saved/former.catalog"
const former_records: [u8] = embed "saved/former.records"
const current_catalog: [u8] = embed "saved/current.catalog"
const current_records: [u8] = embed "saved/current.records"

test "files that were saved under either rules rebuild their log, however the catalog has grown" (
  lines: List<List<Scrap>>,
  is_former: Bool,
) {
  catalog = if is_former { former_catalog } else { current_catalog }
  record_file = if is_former { former_records } else { current_records }
  grown = learn(log_of(lines), catalog).catalog
  expect grown.starts_with(catalog[..catalog.size - "end\n".size])
  expect rebuild(catalog, record_file) == saved_log
  expect rebuild(grown, record_file) == saved_log
}

test "a catalog of the current rules gives its log the same records again" {
  learned = learn(saved_log, current_catalog)
  expect learned.catalog == current_catalog
  expect learned.records.utf8_lossy() == current_records.utf8_lossy()
}

fn numbers_in(record_file: [u8]) -> List<Int> {
  record_file.lines().filter_map(record => record.cut('\t').0.parse_digits(10))
}

test "a catalog of the former rules keeps its lines, but for those whose severity it hid" {
  hiding = [15, 17, 18, 19, 25, 27]
  before = numbers_in(former_records)
  learned = learn(saved_log, former_catalog)
  after = numbers_in(learned.records)
  expect before.size == 59 and after.size == 59
  for at, number in before {
    expect if hiding.has(number) { after[at] > 29 } else { after[at] == number }
  }

  expect rebuild(learned.catalog, learned.records) == saved_log
}

// Works out the report from the files that were saved. It leaves out the example lines' text.
fn plain_report(saved: [u8], learned: Learned) -> List<Text> {
  saved_count = saved.lines().size - 2
  rows = learned.catalog.utf8_lossy().lines().map(row => copy row)
  numbers = numbers_in(learned.records)
  var new = List<Text>(), gone = List<Text>()
  for number in 1..rows.size - 1 {
    text = rows[number].trim_prefix("{number}\t")
    count = numbers.count(each => each == number)
    if number > saved_count {
      new.push("new {number} ({count} line{if count == 1 { "" } else { "s" }}): {text}")
      new.push("    line {(numbers.find(number) else panic("it has no line")) + 1}")
    } else if count == 0 {
      gone.push("gone {number}: {text}")
    }
  }

  lines = "{numbers.size} line{if numbers.size == 1 { "" } else { "s" }}"
  seen = saved_count - gone.size
  new + gone + ["{lines}. Templates: {new.size / 2} new, {seen} seen again, {gone.size} gone."]
}

test "the report prints each template that was added, and each that the records don't use" (
  earlier: List<List<Scrap>>,
  later: List<List<Scrap>>,
  repeated: u8,
  is_former: Bool,
) {
  saved = learn(log_of(earlier), if is_former { former_catalog } else { none }).catalog
  log = log_of(later + earlier.first_items(Int(repeated)) + later.first_items(1))
  learned = learn(log, saved)
  printed = learned.report.utf8_lossy().lines().map(row => {
    copy if row.starts_with("    line ") { row.cut(':').0 } else { row }
  })

  expect printed == plain_report(saved, learned)
  expect compare(log, saved) == learned.report
}

type Drawn = scraps(List<Scrap>) | with_severity(Format, Severity)
type MarkCount = Int where 0 <= it <= 3

fn Drawn.line(self) -> List<u8> {
  match self {
    :scraps(scraps) => line_of(scraps)
    :with_severity(format, severity) => format.line(severity)
  }
}

test "byte-order marks at the start of any lines change nothing but what's rebuilt" (
  lines: List<(MarkCount, Drawn)>,
  earlier: List<List<Scrap>>,
  is_former: Bool,
  has_last_line_feed: Bool,
) {
  saved = learn(log_of(earlier), if is_former { former_catalog } else { none }).catalog
  var log = List<u8>(), marked = List<u8>()
  for (count, drawn) in lines {
    log.append(drawn.line())
    marked.append(concat(["\u{feff}".repeat(count), drawn.line()]))
  }

  // A blank line is no line at all without its line feed, unless it has marks.
  if not has_last_line_feed {
    _ = log.pop()
    _ = marked.pop()
    if log.lines().size < marked.lines().size { log.push('\n') }
  }

  expected = learn(log, saved)
  learned = learn(marked, saved)
  expect learned.report == expected.report and learned.catalog == expected.catalog
  expect numbers_in(learned.records) == numbers_in(expected.records)
  expect not learned.catalog.contains("\t\u{feff}")
  expect rebuild(learned.catalog, learned.records) == marked
}

// These files were saved with the first slots of several words. Never update them.
const wide_log = """
  search for "red  shoes" in [1]
  search for "[2] a\\b" in [1, 2]
  search for  "\{3}" in [ a,b ]
  search for "sign\tin " in [c]
  a.INFO \{2} x  b

  """

const wide_catalog = """
  logtemplates catalog 1
  1\ta.INFO <text> b
  2\tsearch for "<text>" in [<list>]
  end

  """

const wide_records = """
  logtemplates records 1
  2\tred\\s\\sshoes\t1
  2\t\\x5b2]\\sa\\\\b\t1,\\s2
  2\t[2]\\s\\s\t\\x7b3}\t[7]\\s\ta,b\t[8]\\s
  2\tsign\\tin\t[4]\\s\tc
  1\t\\x7b2}\\sx\t\{4}\\s\\s
  end\tc9cab226b7c600c5

  """

test "saved records with slots of several words rebuild their log, and are written the same way" {
  expect rebuild(wide_catalog, wide_records) == wide_log.bytes
  expect learn(wide_log, wide_catalog.bytes).records == wide_records.bytes
}

// Lines of one message, with awkward text in its quotes and awkward items in its list.
data Filling { is_ann: Bool, quoted: List<Scrap>, items: List<Scrap>, severity: Severity? }

fn filled_log(fillings: [Filling], quote: Str) -> List<u8> {
  fillings.flat_map(filling => concat([
    "a.INFO: user {if filling.is_ann { "ann" } else { "bob" }} asked for {quote}",
    line_of(filling.quoted).trim_end_chars("\n"),
    if filling.severity is some(severity) { " {samples.severities[severity]} " } else { "" },
    "{quote} from [1",
    filling.items.flat_map(scrap => concat([",", scrap.bytes])),
    "]\n",
  ]))
}

test "logs rebuild and keep their severities apart, whatever is in their stretches" (
  logs: [List<Filling>; 2],
  is_json: Bool,
) {
  [earlier, later] =
    logs.map(fillings => filled_log(fillings, if is_json { `\"` } else { "'" })) else return
  first = learn(earlier, none)
  second = learn(later, first.catalog)
  expect rebuild(second.catalog, first.records) == earlier
  expect rebuild(second.catalog, second.records) == later

  var severity_of = Map<Int, Severity?>()
  fillings = logs[0] + logs[1]
  for at, number in numbers_in(first.records) + numbers_in(second.records) {
    expect severity_of.get_or_insert(number, fillings[at].severity) == fillings[at].severity
  }
}

test "a forgotten template's line goes to the best of the others, or else is new" {
  saved = catalog_file_of(
    ["user ann left", "<word> <word> left", "user <word> left", "never again", "backup started"],
    forgotten: [1, 4, 5],
  )
  expect compare("user ann left\nbackup started\n", saved).utf8_lossy() == """
    new 6 (1 line): backup started
        line 2: backup started
    gone 2: <word> <word> left
    2 lines. Templates: 1 new, 1 seen again, 1 gone.

    """
}

test "a forgotten template is no evidence of what varies, and no wording" {
  (templates, line) = each(
    (["user ann left", "a", "b"], "user bob left"),
    (["hi ann", "hi cy", "hi di"], "hi bob"),
    (["asked for 'a b'", "asked for 'c'", "asked for 'd'"], "asked for 'e f g'"),
    (["asked for '<text>'", "a", "b"], "asked for 'e f g'"),
  )
  saved = catalog_file_of(templates, forgotten: [1])
  expect compare(line, saved).starts_with("new 4 (1 line): {line}\n")
}

// Marks the templates that are picked, as a user could by hand.
fn with_forgotten(saved: [u8], is_picked: fn(Int) -> Bool) -> List<u8> {
  saved.lines().flat_map(row => {
    is_marked = row.cut('\t').0.parse_digits(10) is some(number) and is_picked(number)
    concat([if is_marked { "forgotten " } else { "" }, row, "\n"])
  })
}

fn is_picked(picks: u16, number: Int) -> Bool { ((picks >> (number % 16)) & 1) == 1 }

// But for the numbers, a log is learned as if the forgotten templates had never been saved.
fn expect_as_if_removed(log: [u8], saved: [u8], picks: u16) {
  marked = with_forgotten(saved, number => is_picked(picks, number))
  templates = catalog_file.read(saved)
  var kept = List<Int>()
  for number in 1..=templates.size {
    if not is_picked(picks, number) { kept.push(number) }
  }

  learned = learn(log, marked)
  expected = learn(log, catalog_file.write(kept.map(number => copy templates[number - 1])))
  added = copy catalog_file.read(expected.catalog)[kept.size..]
  for at in 0..added.size { kept.push(templates.size + at + 1) }

  expect catalog_file.read(learned.catalog) == catalog_file.read(marked) + added
  expect numbers_in(learned.records) == numbers_in(expected.records).map(at => kept[at - 1])
  renumbered = expected.report.utf8_lossy().lines().map(row => {
    [verb, label, ..] = row.split_in(ascii_set(" :")).list() else panic("a row has words")
    if verb is not "new" | "gone" { return copy row }
    number = label.to_int() else panic("a number comes next")
    "{verb} {kept[number - 1]}{row.trim_prefix("{verb} {number}")}"
  })

  expect learned.report.utf8_lossy() == renumbered.join("\n") + "\n"
}

test "forgotten templates might as well not be there, for lines that many templates compete for" (
  logs: [Chatter; 2],
  picks: u16,
) {
  saved = learn(chatter_log(logs[0]), none).catalog
  expect_as_if_removed(chatter_log(logs[1] + logs[0]), saved, picks)
}

test "forgotten templates might as well not be there, for lines with stretches" (
  logs: [List<Filling>; 2],
  picks: u16,
) {
  saved = learn(filled_log(logs[0], "'"), none).catalog
  expect_as_if_removed(filled_log(logs[1] + logs[0].first_items(2), "'"), saved, picks)
}

test "forgotten templates of either rules get no lines, but still rebuild their records" (
  picks: u16,
  is_former: Bool,
) {
  catalog = if is_former { former_catalog } else { current_catalog }
  record_file = if is_former { former_records } else { current_records }
  expect_as_if_removed(saved_log, catalog, picks)

  marked = with_forgotten(catalog, number => is_picked(picks, number))
  expect rebuild(marked, record_file) == saved_log
  expect rebuild(learn(saved_log, marked).catalog, record_file) == saved_log
}

test "forget prints templates as the gone lines have them, and marks just those" (
  lines: List<List<Scrap>>,
  picks: u16,
) {
  saved = learn(log_of(lines), former_catalog).catalog
  var words = List<Text>(), expected = ""
  for at, row in compare("", saved).utf8_lossy().lines() {
    if is_picked(picks, at + 1) and row.strip_prefix("gone ") is some(rest) {
      words.insert(0, "{at + 1}")
      expected.add("forgot {rest}\n")
    }
  }

  forgotten = forget(words + words.first_items(2).map(word => "0{word}"), saved)
  expect forgotten.report.utf8_lossy() == expected
  expect forgotten.catalog == with_forgotten(saved, number => is_picked(picks, number))
}

test "old records rebuild, though their slots hold what is now refused" {
  catalog = file_of([
    `logtemplates catalog 1`,
    "1\t\{\"log\":\"backup job <word>\"}",
    "2\t\{\"log\":\"\{\\\\\"level\\\\\":\\\\\"<word>\",\\\\\"msg\\\\\":\\\\\"sync is done\\\\\"}\\\\n\"}",
    "3\t\\x1b[1m<word>(B\\x1b[m sync is done",
    "4\t\\x1b[01;31m\\x1b[<word>\\x1b[m\\x1b[K sync is done",
    "5\t\{\"msg\":\"worker said \\\\\"<text>\"\"}",
    "6\t<time> 処理終了\u{3000}\u{3000}",
    `end`,
  ])
  record_file = file_of([
    `logtemplates records 1`,
    "1\tstarted\\\\n",
    "1\tfinished\\\\n",
    "1\t[7]\\s\\s\t[8]\\s\\s\\s\tfailed\\\\n\t[10]\\s",
    "2\tINFO\\\\",
    "2\tERROR\\\\",
    "3\tINFO\\x1b",
    "3\tERROR\\x1b\t[6]\\s\\s\\s",
    "4\tKINFO",
    "4\tKERROR\t[10]\\t",
    "5\tall\\sgood\\\\",
    "5\tcache\\sis\\swarm\\\\",
    "5\tready\\\\",
    "5\tqueue\\sdrained\\snow\\\\",
    "5\tdisk\\sERROR.\\\\",
    "5\t\\x5bFAILED]\\\\",
    "6\t10:00:00",
    "end\t58e9e393412a6a90",
  ])
  log = file_of([
    `{"log":"backup job started\n"}`,
    `{"log":"backup job finished\n"}`,
    `{"log":"backup  job   failed\n" }`,
    `{"log":"{\"level\":\"INFO\",\"msg\":\"sync is done\"}\n"}`,
    `{"log":"{\"level\":\"ERROR\",\"msg\":\"sync is done\"}\n"}`,
    "\u{1b}[1mINFO\u{1b}(B\u{1b}[m sync is done",
    "\u{1b}[1mERROR\u{1b}(B\u{1b}[m sync   is done",
    "\u{1b}[01;31m\u{1b}[KINFO\u{1b}[m\u{1b}[K sync is done",
    "\u{1b}[01;31m\u{1b}[KERROR\u{1b}[m\u{1b}[K sync is\tdone",
    `{"msg":"worker said \"all good\""}`,
    `{"msg":"worker said \"cache is warm\""}`,
    `{"msg":"worker said \"ready\""}`,
    `{"msg":"worker said \"queue drained now\""}`,
    `{"msg":"worker said \"disk ERROR.\""}`,
    `{"msg":"worker said \"[FAILED]\""}`,
    "10:00:00 処理終了\u{3000}\u{3000}",
  ])
  expect rebuild(catalog, record_file) == log.bytes

  learned = learn(log, catalog.bytes)
  expect rebuild(learned.catalog, record_file) == log.bytes
  expect numbers_in(learned.records).filter(number => number <= 6) == [5, 5, 5, 5, 6]
}

test "records that were saved for a log in UTF-16 still rebuild it" {
  catalog = catalog_file_of([`<value> \x00I\x00N\x00F\x00O\x00 \x00o\x00k\x00\r\x00`, `\x00`])
  record_file = file_of([
    "logtemplates records 1",
    "1\t" + `\xff\xfe1\x000\x00:\x000\x000\x00:\x000\x000\x00`,
    "2\t[1]",
    "end\t58adf1f2d4a73375",
  ])
  log = "10:00:00 INFO ok\r\n".bytes.flat_map(byte => concat([[byte, 0]]))
  expect rebuild(catalog, record_file) == concat([[0xff, 0xfe], log])
}
