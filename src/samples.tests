// Helpers for tests.
import ./catalogs { Catalog }
import ./notation

// Generated lines are built from a few awkward scraps, so that they often resemble each other.
pub table Scrap   | bytes: [u8] {
  space           | " "
  tab             | "\t"
  carriage_return | "\r"
  user            | "user "
  ann             | "ann"
  bob             | "bob"
  letter          | "x"
  status          | "failed"
  number          | "12"
  colon           | ":"
  dot             | "."
  slash           | "/"
  equals          | "="
  bracket         | "["
  slot            | "<int>"
  backslash       | "\\"
  json_escape     | `\n`
  json_quote      | `\"`
  accent          | "é"
  not_utf8        | not_utf8_bytes
  severity        | "INFO"
  severity_before | "WARN/"
  severity_after  | ".ERR"
  colour          | "\u{1b}[1;31m"
  colour_reset    | "\u{1b}[m"
  escape          | "\u{1b}["
  from_tput       | "\u{1b}(B"
  from_grep       | "\u{1b}[K"
  byte_order_mark | "\u{feff}"
}

const not_utf8_bytes: [u8; 2] = [0xff, 0]

fn text_of(scraps: [Scrap]) -> List<u8> { scraps.flat_map(scrap => copy scrap.bytes) }

pub fn line_of(scraps: [Scrap]) -> List<u8> { text_of(scraps) + ['\n'] }

pub fn file_of(lines: [Str]) -> Text { lines.map(line => "{line}\n").join("") }

// Returns a catalog's file. It's written out here, so that a slip in the program's format shows.
pub fn catalog_file_of(templates: [Str], forgotten: [Int] = []) -> Text {
  var file = "logtemplates catalog 1\n"
  for at, template in templates {
    if forgotten.has(at + 1) { file.add("forgotten ") }
    file.add("{at + 1}\t{template}\n")
  }

  file + "end\n"
}

pub fn catalog_of(texts: [Str]) -> Catalog { Catalog.of(texts.map(text => notation.read(text))) }

pub fn log_of(lines: [List<Scrap>]) -> List<u8> { lines.flat_map(line => line_of(line)) }

// These lines have the same length and few words, so that many templates compete for them.
pub type Name = ann | bob | cy | di | n1
pub type Chatter = List<[Name; 4]>

pub fn chatter_log(chatter: Chatter) -> List<u8> {
  var log = List<u8>()
  for [a, b, c, d] in chatter { log.extend("{a.name} {b.name} {c.name}, {d.name}\n") }
  log
}

// This list is the owner's. It's kept apart from the program's, so that a slip in that one shows.
pub const severities: List<Text> = [
  "TRACE", "DEBUG", "INFO", "NOTICE", "WARN", "WARNING", "ERR", "ERROR", "CRIT", "CRITICAL",
  "ALERT", "FATAL", "PANIC", "SEVERE",
]

pub type Severity = Int where 0 <= it < 14

// Each way in which a severity may be written.
pub type Spelling =
  | alone
  | before_colon(rest: List<Scrap>)
  | before_slash(rest: List<Scrap>)
  | after_dot(name: List<Scrap>, has_colon: Bool)
  | coloured(code: List<u8>)

pub table Escape  | text: Str {
  line_feed       | `\n`
  carriage_return | `\r`
  tab             | `\t`
}

pub table Code | text: Str {
  from_tput    | "\u{1b}(B"
  from_grep    | "\u{1b}[K"
}

// What a log may put at the ends of a word, which is no part of what the word says.
pub data Wrapping {
  code_before: Code?,
  escapes: List<Escape>,
  code_after: Code?,
  has_escaped_quote: Bool,
}

fn Wrapping.around(self, word: [u8]) -> List<u8> {
  escapes = @escapes.map(escape => escape.text).join("")
  concat([
    @code_before?.text else "",
    word,
    escapes,
    @code_after?.text else "",
    if @has_escaped_quote { `\"` } else { "" },
  ])
}

// A line with a place for a severity.
pub data Format {
  before: List<Scrap>,
  spelling: Spelling,
  wrapping: Wrapping?,
  is_bracketed: Bool,
  after: List<Scrap>,
}

pub fn Format.line(self, severity: Severity) -> List<u8> { @text(severities[severity]) + ['\n'] }

// Puts any word in the severity's place, and leaves out the line feed.
pub fn Format.text(self, name: Str) -> List<u8> {
  written = match @spelling {
    :alone => concat([name])
    :before_colon(rest) => concat([name, ":", text_of(rest)])
    :before_slash(rest) => concat([name, "/", text_of(rest)])
    :after_dot(scraps, has_colon) => {
      // A path or a URL keeps its ending, and this is neither.
      logger = text_of(scraps).filter(byte => byte != '/' and byte != '\\')
      concat([logger, ".", name, if has_colon { ":" } else { "" }])
    }
    :coloured(code) => concat(["\u{1b}[", code.map(n => "{n}").join(";"), "m", name, "\u{1b}[0m"])
  }

  (open, close) = if @is_bracketed { ("[", "]") } else { (" ", " ") }
  wrapped = if @wrapping is some(wrapping) { wrapping.around(written) } else { written }
  concat([text_of(@before), open, wrapped, close, "the ping came back ", text_of(@after)])
}

// Lines of one message, with awkward text in its quotes and awkward items in its list.
pub data Filling { is_ann: Bool, quoted: List<Scrap>, items: List<Scrap>, severity: Severity? }

pub fn filled_log(fillings: [Filling], quote: Str) -> List<u8> {
  fillings.flat_map(filling => concat([
    "a.INFO: user {if filling.is_ann { "ann" } else { "bob" }} asked for {quote}",
    line_of(filling.quoted).trim_end_chars("\n"),
    if filling.severity is some(severity) { " {severities[severity]} " } else { "" },
    "{quote} from [1",
    filling.items.flat_map(scrap => concat([",", scrap.bytes])),
    "]\n",
  ]))
}

// Returns every run of up to four scraps. Drawn lines seldom have just the right four.
fn short_runs(scraps: [Str]) -> List<Text> {
  var runs: List<Text> = [""]
  for _ in 0..4 {
    runs = runs.flat_map(run => [copy run] + scraps.map(scrap => run + scrap))
  }

  runs
}

// These try how a line is split, at its start and after a word.
pub fn short_lines() -> List<Text> {
  runs = short_runs([" ", "a", "1", ":", ".", "/", "=", "ERR", "\u{1b}[1m"])
  ["", "a "].flat_map(start => runs.map(run => "{start}{run}\n"))
}

// These try what a slot refuses.
pub fn short_phrases() -> List<Text> {
  short_runs([" ", "a", "1", ":", ".", "/", "(", "ERR", "failed"])
}

// Returns the template's number from each record.
pub fn numbers_in(record_file: [u8]) -> List<Int> {
  record_file.lines().filter_map(record => record.cut('\t').0.parse_digits(10))
}
