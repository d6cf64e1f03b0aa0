// How `learn` saves its files: what it may replace, who can read them, and what happens when
// something fails or runs overlap.
import sim
import tasks
import server/scenarios {
  CommandResult, check_all_or_nothing, check_concurrent, read_file, read_file_bytes, run_command,
  set_disk_fault, start_command, write_file,
}
import ./main {
  learn_monday, learn_tuesday, monday, rebuild_monday, rebuild_tuesday, refusal, saved_modes,
  succeed, tuesday, tuesday_report, with_logs,
}
import ./samples { Scrap, line_of }

const would_overwrite = "--records would overwrite another kind of file"

test "a damaged catalog is left as it is" with scenarios {
  with_logs(() => {
    write_file("catalog", "my notes\n")
    expect run_command(learn_monday) == refusal(1, "line 1 of the catalog: this isn't a catalog")
    expect read_file("catalog") == "my notes\n" and read_file("monday.rec") is none
  })
}

test "a slip on the command line changes no file" with scenarios {
  (arguments, exit_code) = each(
    ("learn tuesday --catalog tuesday --records r", 1),
    ("learn tuesday --catalog monday.rec --records r", 1),
    ("learn tuesday --catalog monday.rec --records catalog", 2),
    ("learn tuesday --catalog catalog --records .", 2),
    ("learn tuesday --catalog catalog", 2),
    ("compare tuesday --catalog empty", 1),
    ("learn tuesday --catalog empty --records r", 1),
  )

  names = ["monday", "tuesday", "catalog", "monday.rec", "empty", "r"]
  with_logs(() => {
    succeed(learn_monday)
    write_file("empty", "")
    before = names.map(name => read_file(name))
    result = run_command(arguments)
    expect result.exit_code == exit_code and result.stdout == ""
    expect names.map(name => read_file(name)) == before
  })
}

test "records never replace a log or a catalog" with scenarios {
  target = each("tuesday", "./monday", "catalog")
  with_logs(() => {
    succeed(learn_monday)
    catalog = read_file("catalog")
    expect run_command("learn tuesday --catalog catalog --records {target}")
      == refusal(2, would_overwrite)
    expect read_file("catalog") == catalog
    expect read_file("monday") == monday and read_file("tuesday") == tuesday
  })
}

test "records replace an empty file, unless it's the log" with scenarios {
  with_logs(() => {
    write_file("empty", "")
    expect run_command("learn empty --catalog c --records empty") == refusal(2, would_overwrite)
    succeed("learn monday --catalog c --records empty")
  })
}

test "records don't replace a file that only begins with their header's words" with scenarios {
  notes = "logtemplates records 150,000 lines a second\n"
  with_logs(() => {
    write_file("notes", notes)
    expect run_command("learn monday --catalog c --records notes") == refusal(2, would_overwrite)
    expect read_file("notes") == notes
  })
}

test "records replace just the files that rebuild takes for records" (
  has_version: Bool,
  rest: List<Scrap>,
  has_line_feed: Bool,
) with scenarios {
  var file = concat(["logtemplates records ", if has_version { "1" } else { "" }, line_of(rest)])
  if not has_line_feed { _ = file.pop() }
  with_logs(() => {
    succeed(learn_monday)
    write_file("monday.rec", file)
    if run_command(rebuild_monday).stderr.contains("this isn't a record file") {
      expect run_command(learn_monday) == refusal(2, would_overwrite)
      expect read_file_bytes("monday.rec") == file
    } else {
      succeed(learn_monday)
    }
  })
}

test "records don't replace the catalog that the same run creates" with scenarios {
  with_logs(() => {
    expect run_command("learn monday --catalog c --records ./c").exit_code == 2
    expect read_file("c") is some(file) and file.starts_with("logtemplates catalog")
  })
}

test "the files are saved even if nobody reads the report" with scenarios {
  with_logs(() => {
    process = start_command(learn_monday)
    process.close_output()
    expect process.wait_for_exit(1m) == 0
    expect run_command(rebuild_monday) == CommandResult { stdout: monday }
  })
}

test "the report is printed even if the records can't be saved" with scenarios {
  with_logs(() => {
    succeed(learn_monday)
    result = run_command("learn tuesday --catalog catalog --records nowhere/r")
    expect result.exit_code == 2 and result.stdout == tuesday_report
  })
}

test "whatever fails, the records rebuild the old log or the new one" with scenarios {
  with_logs(() => {
    succeed(learn_monday)
    check_all_or_nothing("learn tuesday --catalog catalog --records monday.rec", reads: [
      rebuild_monday,
    ])
  })
}

test "two runs that share a catalog act as if one came after the other" with scenarios {
  with_logs(() => check_concurrent(learn_monday, learn_tuesday))
}

test "records don't replace the catalog that another run creates" with scenarios {
  with_logs(
    () => check_concurrent(
      "learn monday --catalog other --records catalog",
      learn_tuesday,
      reads: [rebuild_tuesday],
      busy: [would_overwrite],
    )
  )
}

test "a catalog that a run has saved is kept, whichever files another is given" with scenarios {
  (catalog, target) = (each("a", "b", "c"), each("a", "b", "c"))
  runs = [("monday --catalog a", "b"), ("tuesday --catalog {catalog}", target)]
  with_logs(() => {
    sim.set_max_delay(4s)
    results = simulate(only: [], () => {
      tasks.map(runs, ((inputs, output)) => run_command("learn {inputs} --records {output}"))
    })

    // A run prints its report once its catalog is saved, even if its records are then refused.
    expect results.any(result => result.stdout != "")
    for at, (inputs, _) in runs {
      has_catalog = run_command("compare {inputs}").stdout.contains("0 new, 2 seen again")
      expect has_catalog == (results[at].stdout != "")
    }
  })
}

test "a rebuild during a run gives the old log or the new one" with scenarios {
  with_logs(() => {
    succeed(learn_monday)
    check_concurrent(rebuild_monday, "learn tuesday --catalog catalog --records monday.rec")
  })
}

test "no other user can read a file that learn creates, even while it's being saved"
    with scenarios {
  with_logs(() => {
    set_disk_fault(:slow(1s))

    // The first run creates both files, and the second replaces them.
    for log in ["monday", "tuesday"] {
      process = start_command("learn {log} --catalog catalog --records records")
      var drafts = Set<Text>()
      while process.wait_for_exit(100ms) is none {
        for name, mode in saved_modes() {
          expect mode == 0o600
          if name is not "catalog" | "records" { drafts.add(name) }
        }
      }

      expect process.exit_code() == 0 and drafts.size >= 2
      expect saved_modes() == Map.of_pairs([("catalog", 0o600), ("records", 0o600)])
    }
  })
}
