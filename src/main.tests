// These tests run the real main on a simulated machine. Other test files do too, by the helpers
// that are `pub` here.
import file_details
import server/scenarios { CommandResult, main_host, read_file, run_command, write_file }
import ./samples { Scrap, catalog_file_of, log_of }

pub const monday = """
  Jan  4 09:00:01 sshd[311]: user ann logged in from 10.0.0.7
  Jan  4 09:00:05 cache warmed in 120ms
  Jan  4 09:02:44 sshd[340]: user bob logged in from 10.0.0.9

  """

pub const tuesday = """
  Feb 16 11:30:00 disk /var is 97% full
  Feb 16 11:30:09 sshd[77]: user cy logged in from fe80::1
  Feb 16 11:31:00 disk /tmp is 99% full

  """

pub const tuesday_report = """
  new 3 (2 lines): <month> <int> <time> disk <path> is <quantity> full
      line 1: Feb 16 11:30:00 disk /var is 97% full
  gone 2: <month>  <int> <time> cache warmed in <quantity>
  3 lines. Templates: 1 new, 1 seen again, 1 gone.

  """

pub const learn_monday = "learn monday --catalog catalog --records monday.rec"
pub const learn_tuesday = "learn tuesday --catalog catalog --records tuesday.rec"
pub const rebuild_monday = "rebuild --catalog catalog --records monday.rec"
pub const rebuild_tuesday = "rebuild --catalog catalog --records tuesday.rec"

// These take their log from standard input.
pub const learn_input = "learn - --catalog catalog --records records"
pub const compare_input = "compare - --catalog catalog"
pub const rebuild_input = "rebuild --catalog catalog --records records"

pub fn with_logs(scene: fn()) {
  scenarios.run(main, autostart: false, files: [("monday", monday), ("tuesday", tuesday)], scene)
}

pub fn succeed(arguments: Str) { expect run_command(arguments).exit_code == 0 }

pub fn refusal(exit_code: Int, message: Str) -> CommandResult {
  CommandResult { exit_code, stderr: "logtemplates: {message}\n" }
}

pub fn expect_first_report(log: Str, report: Str) {
  with_logs(() => {
    expect run_command(learn_input, input: log) == CommandResult { stdout: report }
  })
}

pub fn expect_compared(templates: [Str], log: Str, report: Str) {
  with_logs(() => {
    write_file("catalog", catalog_file_of(templates))
    expect run_command(compare_input, input: log) == CommandResult { stdout: report }
  })
}

// Returns the mode of each file in the working folder, hidden or not, that a run has made.
pub fn saved_modes() -> Map<Text, Int> {
  main_host().run_function(() => {
    var modes = Map<Text, Int>()
    for name in io.list_names(".") {
      if name is "monday" | "tuesday" | "data" { continue }  // The machine starts with these.
      if file_details.metadata("./{name}", follow: false) is some(file) { modes[name] = file.mode }
    }

    modes
  })
}

test "a later log adds to the catalog, and both logs rebuild from it" with scenarios {
  with_logs(() => {
    succeed(learn_monday)
    succeed(learn_tuesday)
    expect read_file("catalog") == """
      logtemplates catalog 1
      1\t<month>  <int> <time> sshd[<int>]: user <word> logged in from <ip>
      2\t<month>  <int> <time> cache warmed in <quantity>
      3\t<month> <int> <time> disk <path> is <quantity> full
      end

      """
    expect run_command(rebuild_monday) == CommandResult { stdout: monday }
    expect run_command(rebuild_tuesday) == CommandResult { stdout: tuesday }
  })
}

test "a later log's report says what's new and what's gone" with scenarios {
  with_logs(() => {
    expect run_command(learn_monday).stdout.ends_with("2 new, 0 seen again, 0 gone.\n")
    expect run_command(learn_monday).stdout == "3 lines. Templates: 0 new, 2 seen again, 0 gone.\n"
    expect run_command(learn_tuesday) == CommandResult { stdout: tuesday_report }
  })
}

test "compare gives the report that learn would, and leaves the catalog alone" with scenarios {
  compare_tuesday = "compare tuesday --catalog catalog"
  with_logs(() => {
    expect run_command(compare_tuesday) == refusal(2, "\"catalog\": no such file or folder")
    succeed(learn_monday)
    catalog = read_file("catalog")
    expect run_command(compare_tuesday) == CommandResult { stdout: tuesday_report }
    expect read_file("catalog") == catalog
  })
}

test "compare prints what learn then does, for any logs" (logs: [List<List<Scrap>>; 2])
    with scenarios {
  with_logs(() => {
    write_file("monday", log_of(logs[0]))
    write_file("tuesday", log_of(logs[1]))
    succeed(learn_monday)
    compared = run_command("compare tuesday --catalog catalog")
    expect compared.exit_code == 0 and run_command(learn_tuesday) == compared
  })
}

test "a log can come from standard input" with scenarios {
  log = each("", "\n", " a\t1 \r\nno line feed")
  with_logs(() => {
    expect run_command("learn - --catalog c --records r", input: log).exit_code == 0
    expect run_command("rebuild --catalog c --records r") == CommandResult { stdout: log }
  })
}

test "the wrong catalog prints no log" with scenarios {
  with_logs(() => {
    succeed(learn_monday)
    succeed("learn tuesday --catalog other --records tuesday.rec")
    expect run_command(rebuild_tuesday)
      == refusal(1, "line 2 of the records: the record's fields don't suit its template")
  })
}

test "a missing file is named" with scenarios {
  with_logs(() => {
    expect run_command("learn x --catalog c --records r")
      == refusal(2, "\"x\": no such file or folder")
    expect run_command(rebuild_monday) == refusal(2, "\"monday.rec\": no such file or folder")
    expect read_file("c") is none
  })
}

const utf16_refused = "the log is in UTF-16, so convert it to UTF-8 first"

test "a log that PowerShell saved as UTF-16 is refused" with scenarios {
  log = concat([
    [0xff, 0xfe],
    "10:00:00 ERROR backup failed\r\n".bytes.flat_map(byte => concat([[byte, 0]])),
  ])
  with_logs(() => {
    write_file("catalog", catalog_file_of(["<text>"]))
    expect run_command(each(learn_input, compare_input), input: log) == refusal(2, utf16_refused)
  })
}

type StartByte = u8 where it >= 0xfd
type Start = List<StartByte> where it.size <= 3

test "just the logs that begin with a UTF-16 mark are refused, and then no file is touched" (
  start: Start,
  rest: List<List<Scrap>>,
  is_piped: Bool,
  has_files: Bool,
) with scenarios {
  log = concat([start.map(byte => u8(byte)), log_of(rest), [0xff, 0xfe, '\n', 0xfe, 0xff]])
  is_utf16 = log is [0xff, 0xfe, ..] | [0xfe, 0xff, ..]
  name = if is_piped { "-" } else { "tuesday" }
  with_logs(() => {
    if has_files { succeed(learn_monday) }
    write_file("tuesday", log)
    before = saved_modes().keys().map(file => (copy file, read_file(file)))
    var runs = ["learn {name} --catalog catalog --records monday.rec"].map(run => copy run)
    if has_files { runs.insert(0, "compare {name} --catalog catalog") }
    for run in runs {
      result = run_command(run, input: log)
      expect if is_utf16 { result == refusal(2, utf16_refused) } else { result.exit_code == 0 }
    }

    if is_utf16 {
      expect saved_modes().keys().map(file => (copy file, read_file(file))) == before
    }
  })
}
