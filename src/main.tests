// These tests run the real main on a simulated machine.
import server/scenarios {
  CommandResult, check_all_or_nothing, check_concurrent, read_file, run_command, start_command,
  write_file,
}

const monday = """
  Jan  4 09:00:01 sshd[311]: user ann logged in from 10.0.0.7
  Jan  4 09:00:05 cache warmed in 120ms
  Jan  4 09:02:44 sshd[340]: user bob logged in from 10.0.0.9

  """

const tuesday = """
  Feb 16 11:30:00 disk /var is 97% full
  Feb 16 11:30:09 sshd[77]: user cy logged in from fe80::1
  Feb 16 11:31:00 disk /tmp is 99% full

  """

const learn_monday = "learn monday --catalog catalog --records monday.rec"
const learn_tuesday = "learn tuesday --catalog catalog --records tuesday.rec"
const rebuild_monday = "rebuild --catalog catalog --records monday.rec"
const rebuild_tuesday = "rebuild --catalog catalog --records tuesday.rec"

fn with_logs(scene: fn()) {
  scenarios.run(main, autostart: false, files: [("monday", monday), ("tuesday", tuesday)], scene)
}

fn succeed(arguments: Str) { expect run_command(arguments).exit_code == 0 }

fn refusal(exit_code: Int, message: Str) -> CommandResult {
  CommandResult { exit_code, stderr: "logtemplates: {message}\n" }
}

test "a later log adds to the catalog, and both logs rebuild from it" with scenarios {
  with_logs(() => {
    succeed(learn_monday)
    succeed(learn_tuesday)
    expect read_file("catalog") == """
      logtemplates catalog 1
      1\t<month>  <int> <time> sshd[<int>]: user <word> logged in from <ip>
      2\t<month>  <int> <time> cache warmed in <quantity>
      3\t<month> <int> <time> disk <path> is <quantity> full
      end

      """
    expect run_command(rebuild_monday) == CommandResult { stdout: monday }
    expect run_command(rebuild_tuesday) == CommandResult { stdout: tuesday }
  })
}

const tuesday_report = """
  new 3 (2 lines): <month> <int> <time> disk <path> is <quantity> full
      line 1: Feb 16 11:30:00 disk /var is 97% full
  gone 2: <month>  <int> <time> cache warmed in <quantity>
  3 lines. Templates: 1 new, 1 seen again, 1 gone.

  """

test "a later log's report says what's new and what's gone" with scenarios {
  with_logs(() => {
    expect run_command(learn_monday).stdout.ends_with("2 new, 0 seen again, 0 gone.\n")
    expect run_command(learn_monday).stdout == "3 lines. Templates: 0 new, 2 seen again, 0 gone.\n"
    expect run_command(learn_tuesday) == CommandResult { stdout: tuesday_report }
  })
}

test "compare gives the same report, and leaves the catalog alone" with scenarios {
  compare_tuesday = "compare tuesday --catalog catalog"
  with_logs(() => {
    expect run_command(compare_tuesday) == refusal(2, "\"catalog\": no such file or folder")
    succeed(learn_monday)
    catalog = read_file("catalog")
    expect run_command(compare_tuesday) == CommandResult { stdout: tuesday_report }
    expect read_file("catalog") == catalog
  })
}

test "the files are saved even if nobody reads the report" with scenarios {
  with_logs(() => {
    process = start_command(learn_monday)
    process.close_output()
    expect process.wait_for_exit(1m) == 0
    expect run_command(rebuild_monday) == CommandResult { stdout: monday }
  })
}

test "the report is printed even if the records can't be saved" with scenarios {
  with_logs(() => {
    succeed(learn_monday)
    result = run_command("learn tuesday --catalog catalog --records nowhere/r")
    expect result.exit_code == 2 and result.stdout == tuesday_report
  })
}

test "a log can come from standard input" with scenarios {
  log = each("", "\n", " a\t1 \r\nno line feed")
  with_logs(() => {
    expect run_command("learn - --catalog c --records r", input: log).exit_code == 0
    expect run_command("rebuild --catalog c --records r") == CommandResult { stdout: log }
  })
}

test "a damaged catalog is left as it is" with scenarios {
  with_logs(() => {
    write_file("catalog", "my notes\n")
    expect run_command(learn_monday) == refusal(1, "line 1 of the catalog: this isn't a catalog")
    expect read_file("catalog") == "my notes\n" and read_file("monday.rec") is none
  })
}

const would_overwrite = "--records would overwrite another kind of file"

test "records never replace a log or a catalog" with scenarios {
  target = each("tuesday", "./monday", "catalog")
  with_logs(() => {
    succeed(learn_monday)
    catalog = read_file("catalog")
    expect run_command("learn tuesday --catalog catalog --records {target}")
      == refusal(2, would_overwrite)
    expect read_file("catalog") == catalog
    expect read_file("monday") == monday and read_file("tuesday") == tuesday
  })
}

test "records replace an empty file, unless it's the log" with scenarios {
  with_logs(() => {
    write_file("empty", "")
    expect run_command("learn empty --catalog c --records empty") == refusal(2, would_overwrite)
    succeed("learn monday --catalog c --records empty")
  })
}

test "records don't replace the catalog that the same run creates" with scenarios {
  with_logs(() => {
    expect run_command("learn monday --catalog c --records ./c").exit_code == 2
    expect read_file("c") is some(file) and file.starts_with("logtemplates catalog")
  })
}

test "the wrong catalog prints no log" with scenarios {
  with_logs(() => {
    succeed(learn_monday)
    succeed("learn tuesday --catalog other --records tuesday.rec")
    expect run_command(rebuild_tuesday)
      == refusal(1, "line 2 of the records: the record's fields don't suit its template")
  })
}

test "a missing file is named" with scenarios {
  with_logs(() => {
    expect run_command("learn x --catalog c --records r")
      == refusal(2, "\"x\": no such file or folder")
    expect run_command(rebuild_monday) == refusal(2, "\"monday.rec\": no such file or folder")
    expect read_file("c") is none
  })
}

test "whatever fails, the records rebuild the old log or the new one" with scenarios {
  with_logs(() => {
    succeed(learn_monday)
    check_all_or_nothing("learn tuesday --catalog catalog --records monday.rec", reads: [
      rebuild_monday,
    ])
  })
}

test "two runs that share a catalog act as if one came after the other" with scenarios {
  with_logs(() => check_concurrent(learn_monday, learn_tuesday))
}

test "a rebuild during a run gives the old log or the new one" with scenarios {
  with_logs(() => {
    succeed(learn_monday)
    check_concurrent(rebuild_monday, "learn tuesday --catalog catalog --records monday.rec")
  })
}
