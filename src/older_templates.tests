import ./samples { Scrap, catalog_of, line_of }

test "both rules split a line alike, unless `may_split_otherwise` says so" (scraps: List<Scrap>) {
  line = line_of(scraps)
  expect may_split_otherwise(tokens.split(line))
    or tokens.split(line) == tokens.split(line, :former)
}

test "both rules split every short line alike, unless `may_split_otherwise` says so" {
  for line in samples.short_lines() {
    expect may_split_otherwise(tokens.split(line))
      or tokens.split(line) == tokens.split(line, :former)
  }
}

test "an old template's slots may hold colour codes, but no severity or outcome" {
  catalog = catalog_of([`INFO job \x1b[<value>[<quantity>`, `job \x1b[<value>[<quantity>`])
  expect catalog.best("INFO job \u{1b}[1mnightly\u{1b}[0m") == 1
  hidden = each("ERROR", "error", "failed", "a.WARN", "WARN/a")
  expect catalog.best("INFO job \u{1b}[1m{hidden}\u{1b}[0m") is none
  expect catalog.best("job \u{1b}[1mnightly\u{1b}[0m") is none
}

test "an old template doesn't get a line whose only severity is disguised" {
  catalog = catalog_of([`\x1b[<quantity> ERROR\\n`, `\x1b[<quantity> ERROR`])
  expect catalog.best("\u{1b}[31m ERROR\\n") is none
  expect catalog.best("\u{1b}[31m ERROR") == 2
}

test "a slot doesn't tell a piece of a colour code from what only resembles one" {
  catalog = catalog_of([`INFO \x1b[<int>;mERROR`, `\x1b[<quantity> INFO done`])
  expect catalog.best("INFO \u{1b}[{each("1", "-1")};mERROR") == 1
  expect catalog.best("\u{1b}[{each("2K", "32m")} INFO done") == 2
}

test "text may stand in an old template, but hides no severity or colour code there" {
  catalog = catalog_of([`INFO:/a?b=<text>`, `\x1b[<quantity> WARN <text>`, "ERR <text> <quantity>"])
  expect catalog.best("INFO:/a?b=sign in") == 1
  expect catalog.best("\u{1b}[32m WARN sign in") == 2
  hidden = each("failed", "a ERROR:b:c", "a b.ERR", "\u{1b}[1mfailed")
  expect catalog.best("INFO:/a?b=, {hidden}") is none
  expect catalog.best("\u{1b}[32m WARN {hidden}") is none
  expect catalog.best("ERR a\u{1b}[0m") is none
}
