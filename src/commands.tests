import ./samples {
  Chatter, Format, Scrap, Severity, catalog_file_of, chatter_log, line_of, log_of, numbers_in,
}
import ./saved_files { Saved, current, former }

// Works out the report from the files that were saved. It leaves out the example lines' text.
fn plain_report(saved: [u8], learned: Learned) -> List<Text> {
  saved_count = saved.lines().size - 2
  rows = learned.catalog.utf8_lossy().lines().map(row => copy row)
  numbers = numbers_in(learned.records)
  var new = List<Text>(), gone = List<Text>()
  for number in 1..rows.size - 1 {
    text = rows[number].trim_prefix("{number}\t")
    count = numbers.count(each => each == number)
    if number > saved_count {
      new.push("new {number} ({count} line{if count == 1 { "" } else { "s" }}): {text}")
      new.push("    line {(numbers.find(number) else panic("it has no line")) + 1}")
    } else if count == 0 {
      gone.push("gone {number}: {text}")
    }
  }

  lines = "{numbers.size} line{if numbers.size == 1 { "" } else { "s" }}"
  seen = saved_count - gone.size
  new + gone + ["{lines}. Templates: {new.size / 2} new, {seen} seen again, {gone.size} gone."]
}

test "the report prints each template that was added, and each that the records don't use" (
  earlier: List<List<Scrap>>,
  later: List<List<Scrap>>,
  repeated: u8,
  is_former: Bool,
) {
  saved = learn(log_of(earlier), if is_former { former.catalog } else { none }).catalog
  log = log_of(later + earlier.first_items(Int(repeated)) + later.first_items(1))
  learned = learn(log, saved)
  printed = learned.report.utf8_lossy().lines().map(row => {
    copy if row.starts_with("    line ") { row.cut(':').0 } else { row }
  })

  expect printed == plain_report(saved, learned)
  expect compare(log, saved) == learned.report
}

type Drawn = scraps(List<Scrap>) | with_severity(Format, Severity)
type MarkCount = Int where 0 <= it <= 3

fn Drawn.line(self) -> List<u8> {
  match self {
    :scraps(scraps) => line_of(scraps)
    :with_severity(format, severity) => format.line(severity)
  }
}

test "byte-order marks at the start of any lines change nothing but what's rebuilt" (
  lines: List<(MarkCount, Drawn)>,
  earlier: List<List<Scrap>>,
  is_former: Bool,
  has_last_line_feed: Bool,
) {
  saved = learn(log_of(earlier), if is_former { former.catalog } else { none }).catalog
  var log = List<u8>(), marked = List<u8>()
  for (count, drawn) in lines {
    log.append(drawn.line())
    marked.append(concat(["\u{feff}".repeat(count), drawn.line()]))
  }

  // A blank line is no line at all without its line feed, unless it has marks.
  if not has_last_line_feed {
    _ = log.pop()
    _ = marked.pop()
    if log.lines().size < marked.lines().size { log.push('\n') }
  }

  expected = learn(log, saved)
  learned = learn(marked, saved)
  expect learned.report == expected.report and learned.catalog == expected.catalog
  expect numbers_in(learned.records) == numbers_in(expected.records)
  expect not learned.catalog.contains("\t\u{feff}")
  expect rebuild(learned.catalog, learned.records) == marked
}

// Lines of one message, with awkward text in its quotes and awkward items in its list.
data Filling { is_ann: Bool, quoted: List<Scrap>, items: List<Scrap>, severity: Severity? }

fn filled_log(fillings: [Filling], quote: Str) -> List<u8> {
  fillings.flat_map(filling => concat([
    "a.INFO: user {if filling.is_ann { "ann" } else { "bob" }} asked for {quote}",
    line_of(filling.quoted).trim_end_chars("\n"),
    if filling.severity is some(severity) { " {samples.severities[severity]} " } else { "" },
    "{quote} from [1",
    filling.items.flat_map(scrap => concat([",", scrap.bytes])),
    "]\n",
  ]))
}

test "logs rebuild and keep their severities apart, whatever is in their stretches" (
  logs: [List<Filling>; 2],
  is_json: Bool,
) {
  [earlier, later] =
    logs.map(fillings => filled_log(fillings, if is_json { `\"` } else { "'" })) else return
  first = learn(earlier, none)
  second = learn(later, first.catalog)
  expect rebuild(second.catalog, first.records) == earlier
  expect rebuild(second.catalog, second.records) == later

  var severity_of = Map<Int, Severity?>()
  fillings = logs[0] + logs[1]
  for at, number in numbers_in(first.records) + numbers_in(second.records) {
    expect severity_of.get_or_insert(number, fillings[at].severity) == fillings[at].severity
  }
}

test "a forgotten template's line goes to the best of the others, or else is new" {
  saved = catalog_file_of(
    ["user ann left", "<word> <word> left", "user <word> left", "never again", "backup started"],
    forgotten: [1, 4, 5],
  )
  expect compare("user ann left\nbackup started\n", saved).utf8_lossy() == """
    new 6 (1 line): backup started
        line 2: backup started
    gone 2: <word> <word> left
    2 lines. Templates: 1 new, 1 seen again, 1 gone.

    """
}

test "a forgotten template is no evidence of what varies, and no wording" {
  (templates, line) = each(
    (["user ann left", "a", "b"], "user bob left"),
    (["hi ann", "hi cy", "hi di"], "hi bob"),
    (["asked for 'a b'", "asked for 'c'", "asked for 'd'"], "asked for 'e f g'"),
    (["asked for '<text>'", "a", "b"], "asked for 'e f g'"),
  )
  saved = catalog_file_of(templates, forgotten: [1])
  expect compare(line, saved).starts_with("new 4 (1 line): {line}\n")
}

// Marks the templates that are picked, as a user could by hand.
fn with_forgotten(saved: [u8], is_picked: fn(Int) -> Bool) -> List<u8> {
  saved.lines().flat_map(row => {
    is_marked = row.cut('\t').0.parse_digits(10) is some(number) and is_picked(number)
    concat([if is_marked { "forgotten " } else { "" }, row, "\n"])
  })
}

fn is_picked(picks: u16, number: Int) -> Bool { ((picks >> (number % 16)) & 1) == 1 }

// But for the numbers, a log is learned as if the forgotten templates had never been saved.
fn expect_as_if_removed(log: [u8], saved: [u8], picks: u16) {
  marked = with_forgotten(saved, number => is_picked(picks, number))
  templates = catalog_file.read(saved)
  var kept = List<Int>()
  for number in 1..=templates.size {
    if not is_picked(picks, number) { kept.push(number) }
  }

  learned = learn(log, marked)
  expected = learn(log, catalog_file.write(kept.map(number => copy templates[number - 1])))
  added = copy catalog_file.read(expected.catalog)[kept.size..]
  for at in 0..added.size { kept.push(templates.size + at + 1) }

  expect catalog_file.read(learned.catalog) == catalog_file.read(marked) + added
  expect numbers_in(learned.records) == numbers_in(expected.records).map(at => kept[at - 1])
  renumbered = expected.report.utf8_lossy().lines().map(row => {
    [verb, label, ..] = row.split_in(ascii_set(" :")).list() else panic("a row has words")
    if verb is not "new" | "gone" { return copy row }
    number = label.to_int() else panic("a number comes next")
    "{verb} {kept[number - 1]}{row.trim_prefix("{verb} {number}")}"
  })

  expect learned.report.utf8_lossy() == renumbered.join("\n") + "\n"
}

test "forgotten templates might as well not be there, for lines that many templates compete for" (
  logs: [Chatter; 2],
  picks: u16,
) {
  saved = learn(chatter_log(logs[0]), none).catalog
  expect_as_if_removed(chatter_log(logs[1] + logs[0]), saved, picks)
}

test "forgotten templates might as well not be there, for lines with stretches" (
  logs: [List<Filling>; 2],
  picks: u16,
) {
  saved = learn(filled_log(logs[0], "'"), none).catalog
  expect_as_if_removed(filled_log(logs[1] + logs[0].first_items(2), "'"), saved, picks)
}

test "forgotten templates of either rules get no lines, but still rebuild their records" (
  picks: u16,
  is_former: Bool,
) {
  Saved { log, catalog, records: record_file } = if is_former { former } else { current }
  expect_as_if_removed(log, catalog, picks)

  marked = with_forgotten(catalog, number => is_picked(picks, number))
  expect rebuild(marked, record_file) == log
  expect rebuild(learn(log, marked).catalog, record_file) == log
}

test "forget prints templates as the gone lines have them, and marks just those" (
  lines: List<List<Scrap>>,
  picks: u16,
) {
  saved = learn(log_of(lines), former.catalog).catalog
  var words = List<Text>(), expected = ""
  for at, row in compare("", saved).utf8_lossy().lines() {
    if is_picked(picks, at + 1) and row.strip_prefix("gone ") is some(rest) {
      words.insert(0, "{at + 1}")
      expected.add("forgot {rest}\n")
    }
  }

  forgotten = forget(words + words.first_items(2).map(word => "0{word}"), saved)
  expect forgotten.report.utf8_lossy() == expected
  expect forgotten.catalog == with_forgotten(saved, number => is_picked(picks, number))
}
