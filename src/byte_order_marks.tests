// Byte-order marks that begin a line are no part of its message, but are rebuilt.
import server/scenarios { CommandResult, run_command, write_file }
import ./commands { learn, rebuild }
import ./main { compare_input, learn_input, rebuild_input, with_logs }
import ./samples { Format, Scrap, Severity, catalog_file_of, line_of, log_of, numbers_in }
import ./saved_files { former }

test "a byte-order mark makes no false change, and is rebuilt" with scenarios {
  log = """
    \u{feff}[2027-01-06 10:00:00] cache warmed in 120ms\r
    [2027-01-06 10:00:01] queue depth is 4\r
    [2027-01-06 10:00:02] cache warmed in 90ms\r

    """
  later = """
    \u{feff}[2027-01-07 09:00:00] queue depth is 9\r
    \u{feff}\u{feff}[2027-01-08 09:00:00] cache warmed in 75ms\r

    """
  with_logs(() => {
    expect run_command(learn_input, input: log) == CommandResult {
      stdout: """
        new 1 (2 lines): [<date> <time>] cache warmed in <quantity>\\r
            line 1: [2027-01-06 10:00:00] cache warmed in 120ms
        new 2 (1 line): [<date> <time>] queue depth is <int>\\r
            line 2: [2027-01-06 10:00:01] queue depth is 4
        3 lines. Templates: 2 new, 0 seen again, 0 gone.

        """,
    }

    expect run_command(compare_input, input: later)
      == CommandResult { stdout: "2 lines. Templates: 0 new, 2 seen again, 0 gone.\n" }
    expect run_command(rebuild_input) == CommandResult { stdout: log }
  })
}

test "a byte-order mark doesn't hide an error" with scenarios {
  log = "\u{feff}ERROR charge for order 7\nvisa charge for order 8\n"
  with_logs(() => {
    write_file("catalog", catalog_file_of(["<word> charge for order <int>"]))
    expect run_command(compare_input, input: log) == CommandResult {
      stdout: """
        new 2 (1 line): ERROR charge for order <int>
            line 1: ERROR charge for order 7
        2 lines. Templates: 1 new, 1 seen again, 0 gone.

        """,
    }
  })
}

test "a last line of only byte-order marks is a blank line" with scenarios {
  log = each("\u{feff}", "\u{feff}\u{feff}")
  with_logs(() => {
    expect run_command(learn_input, input: log).stdout
      == "new 1 (1 line): \n    line 1: \n1 line. Templates: 1 new, 0 seen again, 0 gone.\n"
    expect run_command(rebuild_input) == CommandResult { stdout: log }
    expect run_command(compare_input, input: "\n{log}").stdout
      == "2 lines. Templates: 0 new, 1 seen again, 0 gone.\n"
  })
}

type Drawn = scraps(List<Scrap>) | with_severity(Format, Severity)
type MarkCount = Int where 0 <= it <= 3

fn Drawn.line(self) -> List<u8> {
  match self {
    :scraps(scraps) => line_of(scraps)
    :with_severity(format, severity) => format.line(severity)
  }
}

test "byte-order marks at the start of any lines change nothing but what's rebuilt" (
  lines: List<(MarkCount, Drawn)>,
  earlier: List<List<Scrap>>,
  is_former: Bool,
  has_last_line_feed: Bool,
) {
  saved = learn(log_of(earlier), if is_former { former.catalog } else { none }).catalog
  var log = List<u8>(), marked = List<u8>()
  for (count, drawn) in lines {
    log.append(drawn.line())
    marked.append(concat(["\u{feff}".repeat(count), drawn.line()]))
  }

  // A blank line is no line at all without its line feed, unless it has marks.
  if not has_last_line_feed {
    _ = log.pop()
    _ = marked.pop()
    if log.lines().size < marked.lines().size { log.push('\n') }
  }

  expected = learn(log, saved)
  learned = learn(marked, saved)
  expect learned.report == expected.report and learned.catalog == expected.catalog
  expect numbers_in(learned.records) == numbers_in(expected.records)
  expect not learned.catalog.contains("\t\u{feff}")
  expect rebuild(learned.catalog, learned.records) == marked
}
