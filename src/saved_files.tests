// Users have files like those in saved/, which this version or an earlier one wrote, so never
// update them. They have to go on rebuilding their logs.
import server/scenarios { CommandResult, read_file_bytes, run_command, write_file }
import ./commands { compare, learn, rebuild }
import ./main { learn_input, rebuild_input, with_logs }
import ./samples { Scrap, log_of, numbers_in }

const files = embed "saved/"

// A log, and the files that were saved for it.
pub data Saved { log: List<u8>, catalog: List<u8>, records: List<u8> }

fn Saved.named(name: Str, log_name: Str? = none) -> Saved {
  Saved {
    log: if log_name is some(other) { contents(other) } else { contents("{name}.log") },
    catalog: contents("{name}.catalog"),
    records: contents("{name}.records"),
  }
}

fn contents(name: Str) -> List<u8> {
  (_, bytes) = files.first_where(file => file.0 == name) else panic("it's in saved/")
  bytes
}

// These two have one log, with every mark, type of slot and way to write a severity, under each of
// the rules for splitting. Each message comes twice, the second time with other spacing, so that
// the records count its pieces.
pub const former = Saved.named("former", log_name: "log")
pub const current = Saved.named("current", log_name: "log")

// By the former rules, with unusual spacing in templates that the current ones split otherwise.
const former_spacing = Saved.named("former_spacing")

// By the former rules, with an ERROR in a slot.
const former_hidden_error = Saved.named("former_hidden_error")

// From before leading byte-order marks were left out of a message.
const byte_order_marks = Saved.named("byte_order_marks")

// With the first slots of several words.
const wide_slots = Saved.named("wide_slots")

// From before slots refused disguised words, and before a template's last spaces were escaped.
const disguises_in_slots = Saved.named("disguises_in_slots")

// From before UTF-16 was refused.
const utf16 = Saved.named("utf16")

const rebuild_old = "rebuild --catalog catalog --records old.rec"

fn write_saved(saved: Saved) {
  write_file("catalog", saved.catalog)
  write_file("old.rec", saved.records)
}

test "files that were saved under either rules rebuild their log, however the catalog has grown" (
  lines: List<List<Scrap>>,
  is_former: Bool,
) {
  Saved { log, catalog, records: record_file } = if is_former { former } else { current }
  grown = learn(log_of(lines), catalog).catalog
  expect grown.starts_with(catalog[..catalog.size - "end\n".size])
  expect rebuild(catalog, record_file) == log
  expect rebuild(grown, record_file) == log
}

test "a catalog of the current rules gives its log the same records again" {
  learned = learn(current.log, current.catalog)
  expect learned.catalog == current.catalog
  expect learned.records.utf8_lossy() == current.records.utf8_lossy()
}

test "a catalog of the former rules keeps its lines, but for those whose severity it hid" {
  hiding = [15, 17, 18, 19, 25, 27]
  before = numbers_in(former.records)
  learned = learn(former.log, former.catalog)
  after = numbers_in(learned.records)
  expect before.size == 59 and after.size == 59
  for at, number in before {
    expect if hiding.has(number) { after[at] > 29 } else { after[at] == number }
  }

  expect rebuild(learned.catalog, learned.records) == former.log
}

test "an old template that spells out its severity still gets its lines" {
  saved = former_spacing
  expect compare(saved.log, saved.catalog).utf8_lossy() == """
    new 7 (2 lines): \\x1b[m<path> b
        line 5: \\x1b[m/a=5 b
    gone 3: \\x1b[m/a=<int> b
    12 lines. Templates: 1 new, 5 seen again, 1 gone.

    """
}

test "old records rebuild their log, however the catalog has grown" (lines: List<List<Scrap>>) {
  saved = former_spacing
  expect rebuild(saved.catalog, saved.records) == saved.log

  later = log_of(lines) + saved.log
  learned = learn(later, saved.catalog)
  expect learned.catalog.starts_with(saved.catalog[..saved.catalog.size - "end\n".size])
  expect rebuild(learned.catalog, saved.records) == saved.log
  expect rebuild(learned.catalog, learned.records) == later
}

test "files from before severities were split off still work" with scenarios {
  later = """
    INFO:api:queue holds  7 jobs
    \u{1b}[31mERROR\u{1b}[0m ping took 800ms
    shop.INFO: charge for order 9
    """
  old_log = CommandResult { stdout: former_hidden_error.log.utf8_lossy() }
  with_logs(() => {
    write_saved(former_hidden_error)
    expect run_command(rebuild_old) == old_log
    expect run_command(learn_input, input: later) == CommandResult {
      stdout: """
        new 4 (1 line): \\x1b[31mERROR\\x1b[0m ping took <quantity>
            line 2: \\x1b[31mERROR\\x1b[0m ping took 800ms
        gone 2: \\x1b[<value>[<quantity> ping took <quantity>
        3 lines. Templates: 1 new, 2 seen again, 1 gone.

        """,
    }

    expect run_command(rebuild_old) == old_log
    expect run_command(rebuild_input) == CommandResult { stdout: later }
  })
}

test "a saved template with a leading byte-order mark is gone, but still rebuilds" with scenarios {
  later = "\u{feff}INFO charge for order 9\n\u{feff}2027-01-07 export done\n"
  with_logs(() => {
    write_saved(byte_order_marks)
    expect run_command(learn_input, input: later) == CommandResult {
      stdout: """
        gone 1: \u{feff}INFO charge for order <int>
        2 lines. Templates: 0 new, 2 seen again, 1 gone.

        """,
    }

    expect read_file_bytes("catalog") == byte_order_marks.catalog
    expect run_command(rebuild_input) == CommandResult { stdout: later }
    expect run_command(rebuild_old) == CommandResult { stdout: byte_order_marks.log.utf8_lossy() }
  })
}

test "saved records with slots of several words rebuild their log, and are written the same way" {
  expect rebuild(wide_slots.catalog, wide_slots.records) == wide_slots.log
  expect learn(wide_slots.log, wide_slots.catalog).records == wide_slots.records
}

test "old records rebuild, though their slots hold what is now refused" {
  saved = disguises_in_slots
  expect rebuild(saved.catalog, saved.records) == saved.log

  learned = learn(saved.log, saved.catalog)
  expect rebuild(learned.catalog, saved.records) == saved.log
  expect numbers_in(learned.records).filter(number => number <= 6) == [5, 5, 5, 5, 6]
}

test "records that were saved for a log in UTF-16 still rebuild it" {
  expect rebuild(utf16.catalog, utf16.records) == utf16.log
}
