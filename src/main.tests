// These tests run the real main on a simulated machine. Other test files do too, by the helpers
// that are `pub` here.
import file_details
import unicode
import server/scenarios { CommandResult, main_host, read_file, run_command, write_file }
import ./samples { Scrap, catalog_file_of, file_of, log_of }

pub const monday = """
  Jan  4 09:00:01 sshd[311]: user ann logged in from 10.0.0.7
  Jan  4 09:00:05 cache warmed in 120ms
  Jan  4 09:02:44 sshd[340]: user bob logged in from 10.0.0.9

  """

pub const tuesday = """
  Feb 16 11:30:00 disk /var is 97% full
  Feb 16 11:30:09 sshd[77]: user cy logged in from fe80::1
  Feb 16 11:31:00 disk /tmp is 99% full

  """

pub const tuesday_report = """
  new 3 (2 lines): <month> <int> <time> disk <path> is <quantity> full
      line 1: Feb 16 11:30:00 disk /var is 97% full
  gone 2: <month>  <int> <time> cache warmed in <quantity>
  3 lines. Templates: 1 new, 1 seen again, 1 gone.

  """

pub const learn_monday = "learn monday --catalog catalog --records monday.rec"
pub const learn_tuesday = "learn tuesday --catalog catalog --records tuesday.rec"
pub const rebuild_monday = "rebuild --catalog catalog --records monday.rec"
pub const rebuild_tuesday = "rebuild --catalog catalog --records tuesday.rec"

// These take their log from standard input.
pub const learn_input = "learn - --catalog catalog --records records"
pub const compare_input = "compare - --catalog catalog"
pub const rebuild_input = "rebuild --catalog catalog --records records"

pub fn with_logs(scene: fn()) {
  scenarios.run(main, autostart: false, files: [("monday", monday), ("tuesday", tuesday)], scene)
}

pub fn succeed(arguments: Str) { expect run_command(arguments).exit_code == 0 }

pub fn refusal(exit_code: Int, message: Str) -> CommandResult {
  CommandResult { exit_code, stderr: "logtemplates: {message}\n" }
}

pub fn expect_first_report(log: Str, report: Str) {
  with_logs(() => {
    expect run_command(learn_input, input: log) == CommandResult { stdout: report }
  })
}

pub fn expect_compared(templates: [Str], log: Str, report: Str) {
  with_logs(() => {
    write_file("catalog", catalog_file_of(templates))
    expect run_command(compare_input, input: log) == CommandResult { stdout: report }
  })
}

// Returns the mode of each file in the working folder, hidden or not, that a run has made.
pub fn saved_modes() -> Map<Text, Int> {
  main_host().run_function(() => {
    var modes = Map<Text, Int>()
    for name in io.list_names(".") {
      if name is "monday" | "tuesday" | "data" { continue }  // The machine starts with these.
      if file_details.metadata("./{name}", follow: false) is some(file) { modes[name] = file.mode }
    }

    modes
  })
}

test "a later log adds to the catalog, and both logs rebuild from it" with scenarios {
  with_logs(() => {
    succeed(learn_monday)
    succeed(learn_tuesday)
    expect read_file("catalog") == """
      logtemplates catalog 1
      1\t<month>  <int> <time> sshd[<int>]: user <word> logged in from <ip>
      2\t<month>  <int> <time> cache warmed in <quantity>
      3\t<month> <int> <time> disk <path> is <quantity> full
      end

      """
    expect run_command(rebuild_monday) == CommandResult { stdout: monday }
    expect run_command(rebuild_tuesday) == CommandResult { stdout: tuesday }
  })
}

test "a later log's report says what's new and what's gone" with scenarios {
  with_logs(() => {
    expect run_command(learn_monday).stdout.ends_with("2 new, 0 seen again, 0 gone.\n")
    expect run_command(learn_monday).stdout == "3 lines. Templates: 0 new, 2 seen again, 0 gone.\n"
    expect run_command(learn_tuesday) == CommandResult { stdout: tuesday_report }
  })
}

test "compare gives the same report, and leaves the catalog alone" with scenarios {
  compare_tuesday = "compare tuesday --catalog catalog"
  with_logs(() => {
    expect run_command(compare_tuesday) == refusal(2, "\"catalog\": no such file or folder")
    succeed(learn_monday)
    catalog = read_file("catalog")
    expect run_command(compare_tuesday) == CommandResult { stdout: tuesday_report }
    expect read_file("catalog") == catalog
  })
}

test "compare prints what learn then does, for any logs" (logs: [List<List<Scrap>>; 2])
    with scenarios {
  with_logs(() => {
    write_file("monday", log_of(logs[0]))
    write_file("tuesday", log_of(logs[1]))
    succeed(learn_monday)
    compared = run_command("compare tuesday --catalog catalog")
    expect compared.exit_code == 0 and run_command(learn_tuesday) == compared
  })
}

test "a log can come from standard input" with scenarios {
  log = each("", "\n", " a\t1 \r\nno line feed")
  with_logs(() => {
    expect run_command("learn - --catalog c --records r", input: log).exit_code == 0
    expect run_command("rebuild --catalog c --records r") == CommandResult { stdout: log }
  })
}

test "the wrong catalog prints no log" with scenarios {
  with_logs(() => {
    succeed(learn_monday)
    succeed("learn tuesday --catalog other --records tuesday.rec")
    expect run_command(rebuild_tuesday)
      == refusal(1, "line 2 of the records: the record's fields don't suit its template")
  })
}

test "a missing file is named" with scenarios {
  with_logs(() => {
    expect run_command("learn x --catalog c --records r")
      == refusal(2, "\"x\": no such file or folder")
    expect run_command(rebuild_monday) == refusal(2, "\"monday.rec\": no such file or folder")
    expect read_file("c") is none
  })
}

test "an error is new, though its severity is joined to the logger's name" with scenarios {
  healthy = """
    INFO:api:GET /a returned 200 after 12ms
    INFO:api:POST /b returned 201 after 30ms

    """
  outage = "INFO:api:PUT /c returned 200 after 9ms\nERROR:api:GET /a returned 500 after 3ms\n"
  with_logs(() => {
    expect run_command(learn_input, input: healthy) == CommandResult {
      stdout: """
        new 1 (2 lines): INFO:api:<word> <path> returned <int> after <quantity>
            line 1: INFO:api:GET /a returned 200 after 12ms
        2 lines. Templates: 1 new, 0 seen again, 0 gone.

        """,
    }

    expect run_command("compare - --catalog catalog", input: outage) == CommandResult {
      stdout: """
        new 2 (1 line): ERROR:api:GET <path> returned <int> after <quantity>
            line 2: ERROR:api:GET /a returned 500 after 3ms
        2 lines. Templates: 1 new, 1 seen again, 0 gone.

        """,
    }
  })
}

test "a severity after a dot or before a slash is fixed text" with scenarios {
  log = """
    [2027-01-06 10:00:00] shop.INFO: charge for order 7
    [2027-01-06 10:00:01] shop.ERROR: charge for order 8
    [INFO/Worker-1] task 5 done
    [ERROR/Worker-2] task 6 done
    [INFO/Worker-3] task 7 done

    """
  expect_first_report(log, """
    new 1 (1 line): [<date> <time>] shop.INFO: charge for order <int>
        line 1: [2027-01-06 10:00:00] shop.INFO: charge for order 7
    new 2 (1 line): [<date> <time>] shop.ERROR: charge for order <int>
        line 2: [2027-01-06 10:00:01] shop.ERROR: charge for order 8
    new 3 (2 lines): [INFO/<value>] task <int> done
        line 3: [INFO/Worker-1] task 5 done
    new 4 (1 line): [ERROR/<value>] task <int> done
        line 4: [ERROR/Worker-2] task 6 done
    5 lines. Templates: 4 new, 0 seen again, 0 gone.

    """)
}

test "a red ERROR doesn't share a template with a green INFO" with scenarios {
  log = """
    \u{1b}[2m2027-01-06T10:00:00Z\u{1b}[0m \u{1b}[32mINFO\u{1b}[0m ping took 3ms
    \u{1b}[2m2027-01-06T10:00:01Z\u{1b}[0m \u{1b}[31mERROR\u{1b}[0m ping took 900ms

    """
  expect_first_report(log, """
    new 1 (1 line): \\x1b[2m<timestamp>\\x1b[0m \\x1b[32mINFO\\x1b[0m ping took <quantity>
        line 1: \\x1b[2m2027-01-06T10:00:00Z\\x1b[0m \\x1b[32mINFO\\x1b[0m ping took 3ms
    new 2 (1 line): \\x1b[2m<timestamp>\\x1b[0m \\x1b[31mERROR\\x1b[0m ping took <quantity>
        line 2: \\x1b[2m2027-01-06T10:00:01Z\\x1b[0m \\x1b[31mERROR\\x1b[0m ping took 900ms
    2 lines. Templates: 2 new, 0 seen again, 0 gone.

    """)
}

test "a path stays whole, and what's joined to a severity can still vary" with scenarios {
  log = """
    wrote /var/log/app.ERROR for www.example.info
    wrote /var/log/app.INFO for www.example.org
    INFO:web:10.0.0.1 sent 5 bytes
    INFO:web:10.0.0.2 sent 6 bytes

    """
  expect_first_report(log, """
    new 1 (2 lines): wrote <path> for <word>
        line 1: wrote /var/log/app.ERROR for www.example.info
    new 2 (2 lines): INFO:web:<ip> sent <int> bytes
        line 3: INFO:web:10.0.0.1 sent 5 bytes
    4 lines. Templates: 2 new, 0 seen again, 0 gone.

    """)
}

test "a byte-order mark makes no false change, and is rebuilt" with scenarios {
  log = """
    \u{feff}[2027-01-06 10:00:00] cache warmed in 120ms\r
    [2027-01-06 10:00:01] queue depth is 4\r
    [2027-01-06 10:00:02] cache warmed in 90ms\r

    """
  later = """
    \u{feff}[2027-01-07 09:00:00] queue depth is 9\r
    \u{feff}\u{feff}[2027-01-08 09:00:00] cache warmed in 75ms\r

    """
  with_logs(() => {
    expect run_command(learn_input, input: log) == CommandResult {
      stdout: """
        new 1 (2 lines): [<date> <time>] cache warmed in <quantity>\\r
            line 1: [2027-01-06 10:00:00] cache warmed in 120ms
        new 2 (1 line): [<date> <time>] queue depth is <int>\\r
            line 2: [2027-01-06 10:00:01] queue depth is 4
        3 lines. Templates: 2 new, 0 seen again, 0 gone.

        """,
    }

    expect run_command(compare_input, input: later)
      == CommandResult { stdout: "2 lines. Templates: 0 new, 2 seen again, 0 gone.\n" }
    expect run_command(rebuild_input) == CommandResult { stdout: log }
  })
}

test "a byte-order mark doesn't hide an error" with scenarios {
  log = "\u{feff}ERROR charge for order 7\nvisa charge for order 8\n"
  with_logs(() => {
    write_file("catalog", catalog_file_of(["<word> charge for order <int>"]))
    expect run_command(compare_input, input: log) == CommandResult {
      stdout: """
        new 2 (1 line): ERROR charge for order <int>
            line 1: ERROR charge for order 7
        2 lines. Templates: 1 new, 1 seen again, 0 gone.

        """,
    }
  })
}

test "a last line of only byte-order marks is a blank line" with scenarios {
  log = each("\u{feff}", "\u{feff}\u{feff}")
  with_logs(() => {
    expect run_command(learn_input, input: log).stdout
      == "new 1 (1 line): \n    line 1: \n1 line. Templates: 1 new, 0 seen again, 0 gone.\n"
    expect run_command(rebuild_input) == CommandResult { stdout: log }
    expect run_command(compare_input, input: "\n{log}").stdout
      == "2 lines. Templates: 0 new, 1 seen again, 0 gone.\n"
  })
}

test "every command takes a catalog whose blank line has lost its tab" with scenarios {
  log = "user ann left\n\ndisk /var is full\n\u{feff}"
  catalog = catalog_file_of(["user <word> left", "", "disk <path> is full"])
  trimmed = catalog.replace("2\t", "2").replace("\n", each("\n", "\r\n"))
  unchanged = CommandResult { stdout: "4 lines. Templates: 0 new, 3 seen again, 0 gone.\n" }
  with_logs(() => {
    write_file("catalog", catalog)
    expect run_command(learn_input, input: log) == unchanged

    write_file("catalog", trimmed)
    expect run_command(compare_input, input: log) == unchanged
    expect run_command(rebuild_input) == CommandResult { stdout: log }
    expect run_command(learn_input, input: log) == unchanged
    expect read_file("catalog") == catalog
  })
}

test "a catalog line with a wrong number, or with text and no tab, is refused" with scenarios {
  line = each("23", "3", "02", "", "2 ", " 2", "2 a", "2a", "23\t")
  with_logs(() => {
    write_file("catalog", "logtemplates catalog 1\n1\tuser <word> left\n{line}\nend\n")
    expect run_command(compare_input, input: "user ann left\n")
      == refusal(1, "line 3 of the catalog: expected the number 2 and a tab")
  })
}

test "slots of several words can be added by hand, and the most fixed text still wins"
    with scenarios {
  catalog = catalog_file_of([
    "payment <hex> failed: <text>",
    "payment <hex> failed: broken pipe",
    "Order <int> placed by <text>",
    "Order <int> placed by <word>",
    "sent to [<list>]",
    "sent to [<word>, <word>]",
  ])
  log = """
    payment 0x1f failed: broken pipe
    Order 7 placed by Ann
    Order 8 placed by Jo "JJ" O'Brien
    sent to [ann, bob]

    """
  report = """
    gone 1: payment <hex> failed: <text>
    gone 4: Order <int> placed by <word>
    gone 5: sent to [<list>]
    4 lines. Templates: 0 new, 3 seen again, 3 gone.

    """
  with_logs(() => {
    write_file("catalog", catalog)
    expect run_command(each(compare_input, learn_input), input: log)
      == CommandResult { stdout: report }
    expect read_file("catalog") == catalog
  })
}

test "a long line that almost fits ten slots gets its own template" with scenarios {
  template = "{"<text> a ".repeat(9)}<text> b"
  with_logs(() => {
    write_file("catalog", catalog_file_of([template, "<text> b c"]))
    expect run_command(compare_input, input: "{"a ".repeat(2000)}b c\n").stdout
      == "gone 1: {template}\n1 line. Templates: 0 new, 1 seen again, 1 gone.\n"
  })
}

test "quoted text and lists are learned as slots, which take no severity or lone outcome"
    with scenarios {
  log = """
    INFO search for "red shoes" found 3 results
    INFO search for "cheap  winter\tcoat, size 9 " found 0 results
    INFO search for "sign in" found 12 results
    INFO search for "[1] kid's bag" found 7 results
    INFO reindexed items [4]
    INFO reindexed items [4, 8]
    INFO reindexed items [15,16,23]
    INFO reindexed items [ 1, 2,  3, 42]

    """
  later = """
    INFO search for "garden chair (set of six)" found 1 results
    INFO search for "ERROR 404" found 2 results
    INFO search for "hat" or "cap" found 2 results
    INFO search for "failed" found 2 results
    INFO reindexed items []
    INFO reindexed items [7, x9, ann]

    """
  with_logs(() => {
    expect run_command(learn_input, input: log).stdout == """
      new 1 (4 lines): INFO search for "<text>" found <int> results
          line 1: INFO search for "red shoes" found 3 results
      new 2 (4 lines): INFO reindexed items [<list>]
          line 5: INFO reindexed items [4]
      8 lines. Templates: 2 new, 0 seen again, 0 gone.

      """
    expect run_command(rebuild_input) == CommandResult { stdout: log }
    expect run_command(compare_input, input: later).stdout == """
      new 3 (1 line): INFO search for "ERROR <int>" found <int> results
          line 2: INFO search for "ERROR 404" found 2 results
      new 4 (1 line): INFO search for "hat" or "cap" found <int> results
          line 3: INFO search for "hat" or "cap" found 2 results
      new 5 (1 line): INFO search for "failed" found <int> results
          line 4: INFO search for "failed" found 2 results
      new 6 (1 line): INFO reindexed items []
          line 5: INFO reindexed items []
      6 lines. Templates: 4 new, 2 seen again, 0 gone.

      """
  })
}

test "quoted text inside JSON becomes a slot, but the message doesn't" with scenarios {
  messages = [
    `search for \"red shoes\" took 3ms`,
    `search for \"cheap winter coat\" took 5ms`,
    `search for \"bag\" took 1ms`,
    `search for \"set of six chairs\" took 9ms`,
    "cache warmed",
    "queue is empty again",
    "nightly export wrote 5 rows",
    "ready",
  ]
  log = messages.map(message => "\{\"level\":\"info\",\"msg\":\"{message}\"}\n").join("")
  expect_first_report(log, """
    new 1 (4 lines): \{"level":"info","msg":"search for \\\\"<text>" took <quantity>"}
        line 1: \{"level":"info","msg":"search for \\\\"red shoes\\\\" took 3ms"}
    new 2 (1 line): \{"level":"info","msg":"cache warmed"}
        line 5: \{"level":"info","msg":"cache warmed"}
    new 3 (1 line): \{"level":"info","msg":"queue is empty again"}
        line 6: \{"level":"info","msg":"queue is empty again"}
    new 4 (1 line): \{"level":"info","msg":"nightly export wrote <int> rows"}
        line 7: \{"level":"info","msg":"nightly export wrote 5 rows"}
    new 5 (1 line): \{"level":"info","msg":"ready"}
        line 8: \{"level":"info","msg":"ready"}
    8 lines. Templates: 5 new, 0 seen again, 0 gone.

    """)
}

test "saved wordings lead to a slot, and still win their own lines" with scenarios {
  catalog = catalog_file_of([
    "user ann searched for 'red shoes'",
    "user ann searched for 'big winter coat'",
    "user ann searched for 'bag'",
  ])
  log = "user ann searched for 'red shoes'\nuser bob searched for 'set of six chairs'\n"
  with_logs(() => {
    write_file("catalog", catalog)
    expect run_command(learn_input, input: log).stdout == """
      new 4 (1 line): user <word> searched for '<text>'
          line 2: user bob searched for 'set of six chairs'
      gone 2: user ann searched for 'big winter coat'
      gone 3: user ann searched for 'bag'
      2 lines. Templates: 1 new, 1 seen again, 2 gone.

      """
  })
}

const utf16_refused = "the log is in UTF-16, so convert it to UTF-8 first"

test "a log that PowerShell saved as UTF-16 is refused" with scenarios {
  log = concat([
    [0xff, 0xfe],
    "10:00:00 ERROR backup failed\r\n".bytes.flat_map(byte => concat([[byte, 0]])),
  ])
  with_logs(() => {
    write_file("catalog", catalog_file_of(["<text>"]))
    expect run_command(each(learn_input, compare_input), input: log) == refusal(2, utf16_refused)
  })
}

type StartByte = u8 where it >= 0xfd
type Start = List<StartByte> where it.size <= 3

test "just the logs that begin with a UTF-16 mark are refused, and then no file is touched" (
  start: Start,
  rest: List<List<Scrap>>,
  is_piped: Bool,
  has_files: Bool,
) with scenarios {
  log = concat([start.map(byte => u8(byte)), log_of(rest), [0xff, 0xfe, '\n', 0xfe, 0xff]])
  is_utf16 = log is [0xff, 0xfe, ..] | [0xfe, 0xff, ..]
  name = if is_piped { "-" } else { "tuesday" }
  with_logs(() => {
    if has_files { succeed(learn_monday) }
    write_file("tuesday", log)
    before = saved_modes().keys().map(file => (copy file, read_file(file)))
    var runs = ["learn {name} --catalog catalog --records monday.rec"].map(run => copy run)
    if has_files { runs.insert(0, "compare {name} --catalog catalog") }
    for run in runs {
      result = run_command(run, input: log)
      expect if is_utf16 { result == refusal(2, utf16_refused) } else { result.exit_code == 0 }
    }

    if is_utf16 {
      expect saved_modes().keys().map(file => (copy file, read_file(file))) == before
    }
  })
}

test "a catalog still works after full-width spaces are trimmed from its lines" with scenarios {
  log = "10:00:00 処理終了\u{3000}\u{3000}\n"
  with_logs(() => {
    expect run_command(learn_input, input: log).exit_code == 0
    saved = read_file("catalog") else panic("learn saves it")
    write_file("catalog", file_of(saved.lines().map(line => unicode.trim(line))))
    expect run_command(rebuild_input) == CommandResult { stdout: log }
    expect run_command(compare_input, input: log).stdout
      == "1 line. Templates: 0 new, 1 seen again, 0 gone.\n"
  })
}

test "a catalog that was saved with such spaces at its lines' ends means what it did"
    with scenarios {
  templates = ["<time> 処理終了\u{3000}\u{3000}", "<time> job is idle\u{a0}"]
  log = file_of(["11:30:00 処理終了\u{3000}\u{3000}", "11:30:05 job is idle\u{a0}"])
  report = file_of([`2 lines. Templates: 0 new, 2 seen again, 0 gone.`])
  expect_compared(templates, log, report)
}
