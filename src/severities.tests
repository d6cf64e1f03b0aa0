// Errors never hide in the templates of healthy lines. disguises.tests has more ways to write them.
import server/scenarios { CommandResult, run_command }
import ./main { expect_first_report, learn_input, with_logs }

test "an error is new, though its severity is joined to the logger's name" with scenarios {
  healthy = """
    INFO:api:GET /a returned 200 after 12ms
    INFO:api:POST /b returned 201 after 30ms

    """
  outage = "INFO:api:PUT /c returned 200 after 9ms\nERROR:api:GET /a returned 500 after 3ms\n"
  with_logs(() => {
    expect run_command(learn_input, input: healthy) == CommandResult {
      stdout: """
        new 1 (2 lines): INFO:api:<word> <path> returned <int> after <quantity>
            line 1: INFO:api:GET /a returned 200 after 12ms
        2 lines. Templates: 1 new, 0 seen again, 0 gone.

        """,
    }

    expect run_command("compare - --catalog catalog", input: outage) == CommandResult {
      stdout: """
        new 2 (1 line): ERROR:api:GET <path> returned <int> after <quantity>
            line 2: ERROR:api:GET /a returned 500 after 3ms
        2 lines. Templates: 1 new, 1 seen again, 0 gone.

        """,
    }
  })
}

test "a severity after a dot or before a slash is fixed text" with scenarios {
  log = """
    [2027-01-06 10:00:00] shop.INFO: charge for order 7
    [2027-01-06 10:00:01] shop.ERROR: charge for order 8
    [INFO/Worker-1] task 5 done
    [ERROR/Worker-2] task 6 done
    [INFO/Worker-3] task 7 done

    """
  expect_first_report(log, """
    new 1 (1 line): [<date> <time>] shop.INFO: charge for order <int>
        line 1: [2027-01-06 10:00:00] shop.INFO: charge for order 7
    new 2 (1 line): [<date> <time>] shop.ERROR: charge for order <int>
        line 2: [2027-01-06 10:00:01] shop.ERROR: charge for order 8
    new 3 (2 lines): [INFO/<value>] task <int> done
        line 3: [INFO/Worker-1] task 5 done
    new 4 (1 line): [ERROR/<value>] task <int> done
        line 4: [ERROR/Worker-2] task 6 done
    5 lines. Templates: 4 new, 0 seen again, 0 gone.

    """)
}

test "a red ERROR doesn't share a template with a green INFO" with scenarios {
  log = """
    \u{1b}[2m2027-01-06T10:00:00Z\u{1b}[0m \u{1b}[32mINFO\u{1b}[0m ping took 3ms
    \u{1b}[2m2027-01-06T10:00:01Z\u{1b}[0m \u{1b}[31mERROR\u{1b}[0m ping took 900ms

    """
  expect_first_report(log, """
    new 1 (1 line): \\x1b[2m<timestamp>\\x1b[0m \\x1b[32mINFO\\x1b[0m ping took <quantity>
        line 1: \\x1b[2m2027-01-06T10:00:00Z\\x1b[0m \\x1b[32mINFO\\x1b[0m ping took 3ms
    new 2 (1 line): \\x1b[2m<timestamp>\\x1b[0m \\x1b[31mERROR\\x1b[0m ping took <quantity>
        line 2: \\x1b[2m2027-01-06T10:00:01Z\\x1b[0m \\x1b[31mERROR\\x1b[0m ping took 900ms
    2 lines. Templates: 2 new, 0 seen again, 0 gone.

    """)
}

test "a path stays whole, and what's joined to a severity can still vary" with scenarios {
  log = """
    wrote /var/log/app.ERROR for www.example.info
    wrote /var/log/app.INFO for www.example.org
    INFO:web:10.0.0.1 sent 5 bytes
    INFO:web:10.0.0.2 sent 6 bytes

    """
  expect_first_report(log, """
    new 1 (2 lines): wrote <path> for <word>
        line 1: wrote /var/log/app.ERROR for www.example.info
    new 2 (2 lines): INFO:web:<ip> sent <int> bytes
        line 3: INFO:web:10.0.0.1 sent 5 bytes
    4 lines. Templates: 2 new, 0 seen again, 0 gone.

    """)
}
