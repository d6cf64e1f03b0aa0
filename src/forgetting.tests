// The `forget` command, and what becomes of a forgotten template.
import server/scenarios {
  CommandResult, check_all_or_nothing, check_concurrent, read_file, run_command, start_command,
  write_file,
}
import ./catalog_file
import ./commands { compare, forget, learn, rebuild }
import ./main {
  compare_input, learn_input, learn_monday, learn_tuesday, monday, rebuild_monday, rebuild_tuesday,
  refusal, saved_modes, succeed, tuesday, with_logs,
}
import ./samples {
  Chatter, Filling, Scrap, catalog_file_of, chatter_log, filled_log, log_of, numbers_in,
}
import ./saved_files { Saved, current, former }

const shop_catalog: Text = catalog_file_of([
  `search for "red shoes" done`,
  `search for "<text>" done`,
  `search for "blue bag" done`,
  "backup started",
  "user ann left",
  "cache warmed in <quantity>",
])

fn forget_numbers(numbers: Str) -> CommandResult {
  run_command("forget {numbers} --catalog catalog")
}

// Marks the templates that are picked, as a user could by hand.
fn with_forgotten(saved: [u8], is_picked: fn(Int) -> Bool) -> List<u8> {
  saved.lines().flat_map(row => {
    is_marked = row.cut('\t').0.parse_digits(10) is some(number) and is_picked(number)
    concat([if is_marked { "forgotten " } else { "" }, row, "\n"])
  })
}

fn is_picked(picks: u16, number: Int) -> Bool { ((picks >> (number % 16)) & 1) == 1 }

// But for the numbers, a log is learned as if the forgotten templates had never been saved.
fn expect_as_if_removed(log: [u8], saved: [u8], picks: u16) {
  marked = with_forgotten(saved, number => is_picked(picks, number))
  templates = catalog_file.read(saved)
  var kept = List<Int>()
  for number in 1..=templates.size {
    if not is_picked(picks, number) { kept.push(number) }
  }

  learned = learn(log, marked)
  expected = learn(log, catalog_file.write(kept.map(number => copy templates[number - 1])))
  added = copy catalog_file.read(expected.catalog)[kept.size..]
  for at in 0..added.size { kept.push(templates.size + at + 1) }

  expect catalog_file.read(learned.catalog) == catalog_file.read(marked) + added
  expect numbers_in(learned.records) == numbers_in(expected.records).map(at => kept[at - 1])
  renumbered = expected.report.utf8_lossy().lines().map(row => {
    [verb, label, ..] = row.split_in(ascii_set(" :")).list() else panic("a row has words")
    if verb is not "new" | "gone" { return copy row }
    number = label.to_int() else panic("a number comes next")
    "{verb} {kept[number - 1]}{row.trim_prefix("{verb} {number}")}"
  })

  expect learned.report.utf8_lossy() == renumbered.join("\n") + "\n"
}

test "forgotten templates get no lines, and aren't gone, counted or evidence" with scenarios {
  known = "search for \"red shoes\" done\nbackup started\nuser ann left\n"
  later = "backup started\nuser bob left\ncache warmed in 5ms\n"
  with_logs(() => {
    write_file("catalog", shop_catalog)
    expect forget_numbers("3 1 3") == CommandResult {
      stdout: """
        forgot 1: search for "red shoes" done
        forgot 3: search for "blue bag" done

        """,
    }

    expect run_command(compare_input, input: known) == CommandResult {
      stdout: """
        gone 6: cache warmed in <quantity>
        3 lines. Templates: 0 new, 3 seen again, 1 gone.

        """,
    }

    expect forget_numbers("4 17") == refusal(2, "the catalog has no template 17")
    expect forget_numbers("5 4")
      == CommandResult { stdout: "forgot 4: backup started\nforgot 5: user ann left\n" }
    expect run_command(learn_input, input: later) == CommandResult {
      stdout: """
        new 7 (1 line): backup started
            line 1: backup started
        new 8 (1 line): user bob left
            line 2: user bob left
        gone 2: search for "<text>" done
        3 lines. Templates: 2 new, 1 seen again, 1 gone.

        """,
    }

    expect forget_numbers("3") == refusal(2, "template 3 is already forgotten")
  })
}

test "forget prints a template's last spaces as the catalog has them, escaped" with scenarios {
  with_logs(() => {
    write_file("catalog", catalog_file_of(["job\u{3000}queue is idle\u{3000}"]))
    expect forget_numbers("1")
      == CommandResult { stdout: "forgot 1: job\u{3000}queue is idle\\xe3\\x80\\x80\n" }
  })
}

test "forget names each number that it refuses, and then forgets none" with scenarios {
  unknown = each("7", "0", "-1", "99999999999999999999", "1.5", "1,2", "ann")
  with_logs(() => {
    write_file("catalog", shop_catalog)
    expect forget_numbers("2").exit_code == 0
    catalog = read_file("catalog")
    expect forget_numbers("1 {unknown} 2 6 2 {unknown}") == CommandResult {
      exit_code: 2,
      stderr: """
        logtemplates: the catalog has no template {unknown}
        logtemplates: template 2 is already forgotten

        """,
    }

    expect read_file("catalog") == catalog
  })
}

test "forget needs a number and a whole catalog" with scenarios {
  cut_short = "logtemplates catalog 1\n1\tbackup started\n"
  with_logs(() => {
    expect forget_numbers("1") == refusal(2, "\"catalog\": no such file or folder")
    expect saved_modes().is_empty()

    write_file("catalog", shop_catalog)
    expect run_command("forget --catalog catalog")
      == refusal(2, "too few arguments for NUMBER...: expected at least 1 (see --help)")
    expect read_file("catalog") == shop_catalog

    write_file("catalog", cut_short)
    expect forget_numbers(each("1", "9"))
      == refusal(1, "line 2 of the catalog: the catalog's last line should be \"end\"")
    expect read_file("catalog") == cut_short
  })
}

test "after forget, old records rebuild, and a template can be added by hand" with scenarios {
  with_logs(() => {
    succeed(learn_monday)
    expect forget_numbers("2 1").exit_code == 0
    catalog = """
      logtemplates catalog 1
      forgotten 1\t<month>  <int> <time> sshd[<int>]: user <word> logged in from <ip>
      forgotten 2\t<month>  <int> <time> cache warmed in <quantity>
      end

      """
    expect read_file("catalog") == catalog

    write_file("catalog", catalog.replace("end\n", "3\t<month> <text>\nend\n"))
    expect run_command(learn_tuesday).stdout == "3 lines. Templates: 0 new, 1 seen again, 0 gone.\n"
    expect run_command(rebuild_monday) == CommandResult { stdout: monday }
    expect run_command(rebuild_tuesday) == CommandResult { stdout: tuesday }
  })
}

test "templates are forgotten even if nobody reads about it" with scenarios {
  with_logs(() => {
    write_file("catalog", shop_catalog)
    process = start_command("forget 4 --catalog catalog")
    process.close_output()
    expect process.wait_for_exit(1m) == 0
    expect read_file("catalog") == shop_catalog.replace("4\t", "forgotten 4\t")
  })
}

test "whatever fails, forget forgets all of its templates or none" with scenarios {
  with_logs(() => {
    write_file("catalog", shop_catalog)
    check_all_or_nothing("forget 1 3 6 --catalog catalog")
  })
}

test "forget and another run act as if one came after the other" with scenarios {
  other = each(learn_tuesday, "forget 2 --catalog catalog", "forget 2 1 --catalog catalog")
  is_forget_first = each(true, false)
  forget_one = "forget 1 --catalog catalog"
  with_logs(() => {
    succeed(learn_monday)
    if is_forget_first {
      check_concurrent(forget_one, other)
    } else {
      check_concurrent(other, forget_one)
    }
  })
}

test "a forgotten template's line goes to the best of the others, or else is new" {
  saved = catalog_file_of(
    ["user ann left", "<word> <word> left", "user <word> left", "never again", "backup started"],
    forgotten: [1, 4, 5],
  )
  expect compare("user ann left\nbackup started\n", saved).utf8_lossy() == """
    new 6 (1 line): backup started
        line 2: backup started
    gone 2: <word> <word> left
    2 lines. Templates: 1 new, 1 seen again, 1 gone.

    """
}

test "a forgotten template is no evidence of what varies, and no wording" {
  (templates, line) = each(
    (["user ann left", "a", "b"], "user bob left"),
    (["hi ann", "hi cy", "hi di"], "hi bob"),
    (["asked for 'a b'", "asked for 'c'", "asked for 'd'"], "asked for 'e f g'"),
    (["asked for '<text>'", "a", "b"], "asked for 'e f g'"),
  )
  saved = catalog_file_of(templates, forgotten: [1])
  expect compare(line, saved).starts_with("new 4 (1 line): {line}\n")
}

test "forgotten templates might as well not be there, for lines that many templates compete for" (
  logs: [Chatter; 2],
  picks: u16,
) {
  saved = learn(chatter_log(logs[0]), none).catalog
  expect_as_if_removed(chatter_log(logs[1] + logs[0]), saved, picks)
}

test "forgotten templates might as well not be there, for lines with stretches" (
  logs: [List<Filling>; 2],
  picks: u16,
) {
  saved = learn(filled_log(logs[0], "'"), none).catalog
  expect_as_if_removed(filled_log(logs[1] + logs[0].first_items(2), "'"), saved, picks)
}

test "forgotten templates of either rules get no lines, but still rebuild their records" (
  picks: u16,
  is_former: Bool,
) {
  Saved { log, catalog, records: record_file } = if is_former { former } else { current }
  expect_as_if_removed(log, catalog, picks)

  marked = with_forgotten(catalog, number => is_picked(picks, number))
  expect rebuild(marked, record_file) == log
  expect rebuild(learn(log, marked).catalog, record_file) == log
}

test "forget prints templates as the gone lines have them, and marks just those" (
  lines: List<List<Scrap>>,
  picks: u16,
) {
  saved = learn(log_of(lines), former.catalog).catalog
  var words = List<Text>(), expected = ""
  for at, row in compare("", saved).utf8_lossy().lines() {
    if is_picked(picks, at + 1) and row.strip_prefix("gone ") is some(rest) {
      words.insert(0, "{at + 1}")
      expected.add("forgot {rest}\n")
    }
  }

  forgotten = forget(words + words.first_items(2).map(word => "0{word}"), saved)
  expect forgotten.report.utf8_lossy() == expected
  expect forgotten.catalog == with_forgotten(saved, number => is_picked(picks, number))
}
