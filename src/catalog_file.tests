import unicode
import server/scenarios { CommandResult, read_file, run_command, write_file }
import ./commands
import ./main { compare_input, expect_compared, learn_input, rebuild_input, refusal, with_logs }
import ./samples { Scrap, catalog_file_of, file_of, line_of, log_of }

const sample = "logtemplates catalog 1\n1\tuser <word> left\n2\t\n3\t  took <int>\\r\nend\n"

test "a catalog is written as it was read" {
  expect read(sample).size == 3
  expect write(read(sample)) == sample.bytes
  expect read(write([])).is_empty()
}

test "a catalog that was given CR LF line endings means the same" {
  expect read(sample.replace("\n", "\r\n")) == read(sample)
}

test "any catalog means the same after an editor has trimmed its lines" (
  lines: List<List<Scrap>>,
  has_crlf: Bool,
) {
  file = commands.learn(log_of(lines), none).catalog
  ending = if has_crlf { "\r\n" } else { "\n" }
  expect read(file.lines().flat_map(line => concat([line.trim_end(), ending]))) == read(file)
}

test "a catalog that was cut short is refused" {
  expect read(sample.bytes[..each(0..sample.size - 1)]) fails Damage { .. }
}

test "damage is reported with its line" {
  expect read("Jan 6 hello\nend\n") fails Damage { line_number: 1, .. }
  expect read(sample.replace("2\t\n", "")) fails Damage { line_number: 3, .. }
  expect read(sample.replace("<int>", "<float>")) fails Damage { line_number: 4, .. }
}

test "whatever can be read can be saved again" (scraps: List<Scrap>) {
  templates = read(concat([header, "\n1\t", line_of(scraps), footer])) catch _ { return }
  expect read(write(templates)) == templates
}

const with_forgotten =
  "logtemplates catalog 1\nforgotten 1\ta <int>\nforgotten 2\t\n3\tforgotten 3\nend\n"

test "a forgotten template keeps its line, even a blank one that an editor has trimmed" {
  templates =
    read(with_forgotten.replace("2\t", each("2\t", "2")).replace("\n", each("\n", "\r\n")))
  expect templates.map(template => template.is_forgotten) == [true, true, false]
  expect write(templates) == with_forgotten.bytes
}

test "a forgotten template's line can be damaged like any other" {
  line = each("forgotten 2\ta", "forgotten\ta", "forgotten1\ta", "forgot 1\ta", "forgotten 1\t<a>")
  expect read("{header}\n{line}\n{footer}\n") fails Damage { line_number: 2, .. }
}

// All that Unicode calls white space, but for the line feed. This list is kept apart from the
// library's, which the program uses.
const white_space = "\t\u{b}\u{c}\r \u{85}\u{a0}\u{1680}\u{2000}\u{2001}\u{2002}\u{2003}\u{2004}"
  + "\u{2005}\u{2006}\u{2007}\u{2008}\u{2009}\u{200a}\u{2028}\u{2029}\u{202f}\u{205f}\u{3000}"

// Trimming can then take nothing but a blank line's tab, which means the same without it.
fn expect_nothing_to_trim(file: [u8]) {
  for line in file.split('\n') {
    if line.cut('\t').1 == "".bytes { continue }
    expect not white_space.char_list().any(space => line.ends_with("{space}"))
  }
}

fn expect_saved_with_nothing_to_trim(log: [u8]) {
  learned = commands.learn(log, none).catalog
  expect_nothing_to_trim(learned)
  expect_nothing_to_trim(commands.forget(["1"], learned).catalog)
}

test "no white space ends a saved line, whether it ended the log's or the old catalog's" {
  start = each("", "a", "a ", "a.", "1 ", `a\\`)
  for first in white_space.char_list() {
    for second in white_space.char_list() {
      text = "{start}{first}{second}"
      expect_saved_with_nothing_to_trim(text)

      by_hand = catalog_file_of([text, text])
      expect_nothing_to_trim(commands.learn("", by_hand.bytes).catalog)
      expect_nothing_to_trim(commands.forget(["1"], by_hand).catalog)
    }
  }
}

test "no white space ends a saved line, for any log" (lines: List<(List<Scrap>, List<u8>)>) {
  spaces = white_space.char_list()
  var log = concat(["a\n"])
  for (scraps, picks) in lines {
    log.extend(line_of(scraps).trim_end_chars("\n"))
    for pick in picks { log.extend("{spaces[Int(pick) % spaces.size]}") }
    log.push('\n')
  }

  expect_saved_with_nothing_to_trim(log)
}

test "every command takes a catalog whose blank line has lost its tab" with scenarios {
  log = "user ann left\n\ndisk /var is full\n\u{feff}"
  catalog = catalog_file_of(["user <word> left", "", "disk <path> is full"])
  trimmed = catalog.replace("2\t", "2").replace("\n", each("\n", "\r\n"))
  unchanged = CommandResult { stdout: "4 lines. Templates: 0 new, 3 seen again, 0 gone.\n" }
  with_logs(() => {
    write_file("catalog", catalog)
    expect run_command(learn_input, input: log) == unchanged

    write_file("catalog", trimmed)
    expect run_command(compare_input, input: log) == unchanged
    expect run_command(rebuild_input) == CommandResult { stdout: log }
    expect run_command(learn_input, input: log) == unchanged
    expect read_file("catalog") == catalog
  })
}

test "a catalog line with a wrong number, or with text and no tab, is refused" with scenarios {
  line = each("23", "3", "02", "", "2 ", " 2", "2 a", "2a", "23\t")
  with_logs(() => {
    write_file("catalog", "logtemplates catalog 1\n1\tuser <word> left\n{line}\nend\n")
    expect run_command(compare_input, input: "user ann left\n")
      == refusal(1, "line 3 of the catalog: expected the number 2 and a tab")
  })
}

test "a catalog still works after full-width spaces are trimmed from its lines" with scenarios {
  log = "10:00:00 処理終了\u{3000}\u{3000}\n"
  with_logs(() => {
    expect run_command(learn_input, input: log).exit_code == 0
    saved = read_file("catalog") else panic("learn saves it")
    write_file("catalog", file_of(saved.lines().map(line => unicode.trim(line))))
    expect run_command(rebuild_input) == CommandResult { stdout: log }
    expect run_command(compare_input, input: log).stdout
      == "1 line. Templates: 0 new, 1 seen again, 0 gone.\n"
  })
}

test "a catalog whose lines end in unescaped Unicode spaces means what it did" with scenarios {
  templates = ["<time> 処理終了\u{3000}\u{3000}", "<time> job is idle\u{a0}"]
  log = file_of(["11:30:00 処理終了\u{3000}\u{3000}", "11:30:05 job is idle\u{a0}"])
  report = file_of([`2 lines. Templates: 0 new, 2 seen again, 0 gone.`])
  expect_compared(templates, log, report)
}
