import ./samples { Scrap, log_of, numbers_in }
import ./saved_files { former }

// Works out the report from the files that were saved. It leaves out the example lines' text.
fn plain_report(saved: [u8], learned: Learned) -> List<Text> {
  saved_count = saved.lines().size - 2
  rows = learned.catalog.utf8_lossy().lines().map(row => copy row)
  numbers = numbers_in(learned.records)
  var new = List<Text>(), gone = List<Text>()
  for number in 1..rows.size - 1 {
    text = rows[number].trim_prefix("{number}\t")
    count = numbers.count(each => each == number)
    if number > saved_count {
      new.push("new {number} ({count} line{if count == 1 { "" } else { "s" }}): {text}")
      new.push("    line {(numbers.find(number) else panic("it has no line")) + 1}")
    } else if count == 0 {
      gone.push("gone {number}: {text}")
    }
  }

  lines = "{numbers.size} line{if numbers.size == 1 { "" } else { "s" }}"
  seen = saved_count - gone.size
  new + gone + ["{lines}. Templates: {new.size / 2} new, {seen} seen again, {gone.size} gone."]
}

test "the report prints each template that was added, and each that the records don't use" (
  earlier: List<List<Scrap>>,
  later: List<List<Scrap>>,
  repeated: u8,
  is_former: Bool,
) {
  saved = learn(log_of(earlier), if is_former { former.catalog } else { none }).catalog
  log = log_of(later + earlier.first_items(Int(repeated)) + later.first_items(1))
  learned = learn(log, saved)
  printed = learned.report.utf8_lossy().lines().map(row => {
    copy if row.starts_with("    line ") { row.cut(':').0 } else { row }
  })

  expect printed == plain_report(saved, learned)
  expect compare(log, saved) == learned.report
}
