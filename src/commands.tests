import ./samples { Filling, filled_log, Format, Scrap, Severity, line_of, log_of, numbers_in }
import ./saved_files { former }

// Works out the report from the files that were saved. It leaves out the example lines' text.
fn plain_report(saved: [u8], learned: Learned) -> List<Text> {
  saved_count = saved.lines().size - 2
  rows = learned.catalog.utf8_lossy().lines().map(row => copy row)
  numbers = numbers_in(learned.records)
  var new = List<Text>(), gone = List<Text>()
  for number in 1..rows.size - 1 {
    text = rows[number].trim_prefix("{number}\t")
    count = numbers.count(each => each == number)
    if number > saved_count {
      new.push("new {number} ({count} line{if count == 1 { "" } else { "s" }}): {text}")
      new.push("    line {(numbers.find(number) else panic("it has no line")) + 1}")
    } else if count == 0 {
      gone.push("gone {number}: {text}")
    }
  }

  lines = "{numbers.size} line{if numbers.size == 1 { "" } else { "s" }}"
  seen = saved_count - gone.size
  new + gone + ["{lines}. Templates: {new.size / 2} new, {seen} seen again, {gone.size} gone."]
}

test "the report prints each template that was added, and each that the records don't use" (
  earlier: List<List<Scrap>>,
  later: List<List<Scrap>>,
  repeated: u8,
  is_former: Bool,
) {
  saved = learn(log_of(earlier), if is_former { former.catalog } else { none }).catalog
  log = log_of(later + earlier.first_items(Int(repeated)) + later.first_items(1))
  learned = learn(log, saved)
  printed = learned.report.utf8_lossy().lines().map(row => {
    copy if row.starts_with("    line ") { row.cut(':').0 } else { row }
  })

  expect printed == plain_report(saved, learned)
  expect compare(log, saved) == learned.report
}

type Drawn = scraps(List<Scrap>) | with_severity(Format, Severity)
type MarkCount = Int where 0 <= it <= 3

fn Drawn.line(self) -> List<u8> {
  match self {
    :scraps(scraps) => line_of(scraps)
    :with_severity(format, severity) => format.line(severity)
  }
}

test "byte-order marks at the start of any lines change nothing but what's rebuilt" (
  lines: List<(MarkCount, Drawn)>,
  earlier: List<List<Scrap>>,
  is_former: Bool,
  has_last_line_feed: Bool,
) {
  saved = learn(log_of(earlier), if is_former { former.catalog } else { none }).catalog
  var log = List<u8>(), marked = List<u8>()
  for (count, drawn) in lines {
    log.append(drawn.line())
    marked.append(concat(["\u{feff}".repeat(count), drawn.line()]))
  }

  // A blank line is no line at all without its line feed, unless it has marks.
  if not has_last_line_feed {
    _ = log.pop()
    _ = marked.pop()
    if log.lines().size < marked.lines().size { log.push('\n') }
  }

  expected = learn(log, saved)
  learned = learn(marked, saved)
  expect learned.report == expected.report and learned.catalog == expected.catalog
  expect numbers_in(learned.records) == numbers_in(expected.records)
  expect not learned.catalog.contains("\t\u{feff}")
  expect rebuild(learned.catalog, learned.records) == marked
}

test "logs rebuild and keep their severities apart, whatever is in their stretches" (
  logs: [List<Filling>; 2],
  is_json: Bool,
) {
  [earlier, later] =
    logs.map(fillings => filled_log(fillings, if is_json { `\"` } else { "'" })) else return
  first = learn(earlier, none)
  second = learn(later, first.catalog)
  expect rebuild(second.catalog, first.records) == earlier
  expect rebuild(second.catalog, second.records) == later

  var severity_of = Map<Int, Severity?>()
  fillings = logs[0] + logs[1]
  for at, number in numbers_in(first.records) + numbers_in(second.records) {
    expect severity_of.get_or_insert(number, fillings[at].severity) == fillings[at].severity
  }
}
