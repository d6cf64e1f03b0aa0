// Slots of several words, through whole commands. stretches.tests has what each one may hold.
import server/scenarios { CommandResult, read_file, run_command, write_file }
import ./commands { learn, rebuild }
import ./main {
  compare_input, expect_compared, expect_first_report, learn_input, rebuild_input, with_logs,
}
import ./samples { Filling, Severity, catalog_file_of, file_of, filled_log, line_of, numbers_in }

test "slots of several words can be added by hand, and the most fixed text still wins"
    with scenarios {
  catalog = catalog_file_of([
    "payment <hex> failed: <text>",
    "payment <hex> failed: broken pipe",
    "Order <int> placed by <text>",
    "Order <int> placed by <word>",
    "sent to [<list>]",
    "sent to [<word>, <word>]",
  ])
  log = """
    payment 0x1f failed: broken pipe
    Order 7 placed by Ann
    Order 8 placed by Jo "JJ" O'Brien
    sent to [ann, bob]

    """
  report = """
    gone 1: payment <hex> failed: <text>
    gone 4: Order <int> placed by <word>
    gone 5: sent to [<list>]
    4 lines. Templates: 0 new, 3 seen again, 3 gone.

    """
  with_logs(() => {
    write_file("catalog", catalog)
    expect run_command(each(compare_input, learn_input), input: log)
      == CommandResult { stdout: report }
    expect read_file("catalog") == catalog
  })
}

test "a long line that almost fits ten slots gets another template" with scenarios {
  template = "{"<text> a ".repeat(9)}<text> b"
  with_logs(() => {
    write_file("catalog", catalog_file_of([template, "<text> b c"]))
    expect run_command(compare_input, input: "{"a ".repeat(2000)}b c\n").stdout
      == "gone 1: {template}\n1 line. Templates: 0 new, 1 seen again, 1 gone.\n"
  })
}

test "quoted text and lists are learned as slots, which take no severity or lone outcome"
    with scenarios {
  log = """
    INFO search for "red shoes" found 3 results
    INFO search for "cheap  winter\tcoat, size 9 " found 0 results
    INFO search for "sign in" found 12 results
    INFO search for "[1] kid's bag" found 7 results
    INFO reindexed items [4]
    INFO reindexed items [4, 8]
    INFO reindexed items [15,16,23]
    INFO reindexed items [ 1, 2,  3, 42]

    """
  later = """
    INFO search for "garden chair (set of six)" found 1 results
    INFO search for "ERROR 404" found 2 results
    INFO search for "hat" or "cap" found 2 results
    INFO search for "failed" found 2 results
    INFO reindexed items []
    INFO reindexed items [7, x9, ann]

    """
  with_logs(() => {
    expect run_command(learn_input, input: log).stdout == """
      new 1 (4 lines): INFO search for "<text>" found <int> results
          line 1: INFO search for "red shoes" found 3 results
      new 2 (4 lines): INFO reindexed items [<list>]
          line 5: INFO reindexed items [4]
      8 lines. Templates: 2 new, 0 seen again, 0 gone.

      """
    expect run_command(rebuild_input) == CommandResult { stdout: log }
    expect run_command(compare_input, input: later).stdout == """
      new 3 (1 line): INFO search for "ERROR <int>" found <int> results
          line 2: INFO search for "ERROR 404" found 2 results
      new 4 (1 line): INFO search for "hat" or "cap" found <int> results
          line 3: INFO search for "hat" or "cap" found 2 results
      new 5 (1 line): INFO search for "failed" found <int> results
          line 4: INFO search for "failed" found 2 results
      new 6 (1 line): INFO reindexed items []
          line 5: INFO reindexed items []
      6 lines. Templates: 4 new, 2 seen again, 0 gone.

      """
  })
}

test "quoted text inside JSON becomes a slot, but the message doesn't" with scenarios {
  messages = [
    `search for \"red shoes\" took 3ms`,
    `search for \"cheap winter coat\" took 5ms`,
    `search for \"bag\" took 1ms`,
    `search for \"set of six chairs\" took 9ms`,
    "cache warmed",
    "queue is empty again",
    "nightly export wrote 5 rows",
    "ready",
  ]
  log = messages.map(message => "\{\"level\":\"info\",\"msg\":\"{message}\"}\n").join("")
  expect_first_report(log, """
    new 1 (4 lines): \{"level":"info","msg":"search for \\\\"<text>" took <quantity>"}
        line 1: \{"level":"info","msg":"search for \\\\"red shoes\\\\" took 3ms"}
    new 2 (1 line): \{"level":"info","msg":"cache warmed"}
        line 5: \{"level":"info","msg":"cache warmed"}
    new 3 (1 line): \{"level":"info","msg":"queue is empty again"}
        line 6: \{"level":"info","msg":"queue is empty again"}
    new 4 (1 line): \{"level":"info","msg":"nightly export wrote <int> rows"}
        line 7: \{"level":"info","msg":"nightly export wrote 5 rows"}
    new 5 (1 line): \{"level":"info","msg":"ready"}
        line 8: \{"level":"info","msg":"ready"}
    8 lines. Templates: 5 new, 0 seen again, 0 gone.

    """)
}

test "saved wordings lead to a slot, and still win their own lines" with scenarios {
  catalog = catalog_file_of([
    "user ann searched for 'red shoes'",
    "user ann searched for 'big winter coat'",
    "user ann searched for 'bag'",
  ])
  log = "user ann searched for 'red shoes'\nuser bob searched for 'set of six chairs'\n"
  with_logs(() => {
    write_file("catalog", catalog)
    expect run_command(learn_input, input: log).stdout == """
      new 4 (1 line): user <word> searched for '<text>'
          line 2: user bob searched for 'set of six chairs'
      gone 2: user ann searched for 'big winter coat'
      gone 3: user ann searched for 'bag'
      2 lines. Templates: 1 new, 1 seen again, 2 gone.

      """
  })
}

test "a saved <word> slot can open quoted text, and one for data can't" with scenarios {
  templates = [
    `search by <word> "red shoes"`,
    `search by <word> "big winter coat"`,
    `search by <word> "bag"`,
    `saved query number <int> "red shoes"`,
    `saved query number <int> "big winter coat"`,
    `saved query number <int> "bag"`,
  ]
  log = file_of([`search by name "set of six chairs"`, `saved query number 7 "set of six chairs"`])
  expect_compared(templates, log, """
    new 7 (1 line): search by <word> "<text>"
        line 1: search by name "set of six chairs"
    new 8 (1 line): saved query number <int> "set of six chairs"
        line 2: saved query number 7 "set of six chairs"
    gone 1: search by <word> "red shoes"
    gone 2: search by <word> "big winter coat"
    gone 3: search by <word> "bag"
    gone 4: saved query number <int> "red shoes"
    gone 5: saved query number <int> "big winter coat"
    gone 6: saved query number <int> "bag"
    2 lines. Templates: 2 new, 0 seen again, 6 gone.

    """)
}

test "lines with too few fixed words for a slot are divided, and each part needs four wordings"
    with scenarios {
  log = """
    ann said "red shoes"
    ann said "big winter coat"
    ann said "bag"
    ann said "set of six chairs"
    bob said "red shoes"
    bob said "big winter coat"

    """
  expect_first_report(log, """
    new 1 (4 lines): ann said "<text>"
        line 1: ann said "red shoes"
    new 2 (1 line): bob said "red shoes"
        line 5: bob said "red shoes"
    new 3 (1 line): bob said "big winter coat"
        line 6: bob said "big winter coat"
    6 lines. Templates: 3 new, 0 seen again, 0 gone.

    """)
}

// A line that was given no severity may still have one in its quotes, since some scraps spell one.
fn has_quoted(filling: Filling, severity: Severity) -> Bool {
  if filling.severity is some(own) { return own == severity }
  line_of(filling.quoted).contains(samples.severities[severity])
}

test "logs rebuild and keep their severities apart, whatever is in their stretches" (
  logs: [List<Filling>; 2],
  is_json: Bool,
) {
  [earlier, later] =
    logs.map(fillings => filled_log(fillings, if is_json { `\"` } else { "'" })) else return
  first = learn(earlier, none)
  second = learn(later, first.catalog)
  expect rebuild(second.catalog, first.records) == earlier
  expect rebuild(second.catalog, second.records) == later

  fillings = logs[0] + logs[1]
  numbers = numbers_in(first.records) + numbers_in(second.records)
  for at, filling in fillings {
    severity = filling.severity else continue
    for other, number in numbers {
      if number == numbers[at] { expect has_quoted(fillings[other], severity) }
    }
  }
}

test "lines with the same severity in their quotes can share a template" {
  plain = file_of(["bob asked for ' INFO '", "bob asked for 'INFO'", "bob asked for 'WARN'"])
  expect numbers_in(learn(plain, none).records) == [1, 1, 2]

  json =
    file_of([`bob asked for \"INFO /\"`, `bob asked for \" INFO \"`, `bob asked for \" WARN \"`])
  expect numbers_in(learn(json, none).records) == [1, 1, 2]
}
