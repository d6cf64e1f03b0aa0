// A record file has a header, a line for each line of the log, and a last line with the log's
// checksum. A record's fields are separated by tabs. They are the template's number and the slots'
// values, in order. Where the spacing isn't the template's, a field such as [3]\s\s comes between
// them, with the spacing that follows the third word, mark or slot. A bracket that begins a value
// is escaped, so that the value isn't taken for spacing.
// Byte-order marks that begin a line count as spacing, so they're in the field that begins [0].
//
// [3] counts a template's pieces by the former rules, as it does in the oldest records. If the
// template has a second reading, {3} counts them by the current ones. See older_templates.stet.
import xxh
import ./catalogs { Catalog }
import ./damage { Damage }
import ./escapes
import ./older_templates
import ./templates { Variation }
import ./tokens { Rules }

const header = "logtemplates records 1"
pub const header_line_size = header.size + "\r\n".size

data Brackets { open: Str, close: u8 }

table brackets_for(counted_by: Rules) -> Brackets {
  :former  => Brackets { open: "[", close: ']' }
  :current => Brackets { open: "\{", close: '}' }
}

const opening_brackets = ascii_set("[\{")

// `numbers` has the number of a template that fits, for each line of the log.
pub fn write(catalog: Catalog, log: [u8], numbers: [Size]) -> List<u8> {
  // This holds because it's checked below.
  claim rebuild(catalog, result) == log

  var file = concat([header, "\n"])
  for at, line in tokens.lines(log) {
    number = numbers[at]
    template = catalog.template(number)
    words = tokens.split_whole_line(line)
    if older_templates.needs_former_rules(template, words) {
      variations = catalog.reading(number, :former).extract(tokens.split_whole_line(line, :former))
      add_record(edit file, number, variations, counted_by: :former)
    } else {
      counted_by: Rules = if catalog.has_two_readings(number) { :current } else { :former }
      add_record(edit file, number, template.extract(words), counted_by)
    }
  }

  file.extend("{footer(log)}\n")

  rebuilt = rebuild(catalog, file) catch _ { panic("the records can't be read back") }
  if rebuilt != log { panic("the records rebuild another log") }
  file
}

// Returns the whole log or fails, so that nobody is left with one that only looks right.
pub fn rebuild(catalog: Catalog, file: [u8]) -> List<u8> {
  claim if succeeds { file.lines().last() == footer(result).bytes }

  if not has_header(file) {
    fail Damage { line_number: 1, problem: "this isn't a record file" }
  }

  lines = file.lines()
  last = lines[lines.size - 1]
  if not last.starts_with("end\t") {
    fail Damage { line_number: lines.size, problem: "the records are cut short" }
  }

  var log = List<u8>()
  for at in 1..lines.size - 1 {
    log.append(rebuild_line(catalog, lines[at]) catch flaw {
      fail Damage { line_number: at + 1, problem: flaw.message }
    })
  }

  if last != footer(log).bytes {
    problem = "the checksum differs, so the records are damaged or belong to another catalog"
    fail Damage { line_number: lines.size, problem }
  }

  log
}

// Says whether this is a record file, whole or damaged. Its first `header_line_size` bytes will do.
pub fn has_header(file: [u8]) -> Bool {
  file.first_items(header_line_size).lines().first() == header.bytes
}

fn footer(log: [u8]) -> Text { "end\t{xxh.xxh64(log).hex(16)}" }

fn add_record(edit file: List<u8>, number: Size, variations: [Variation], counted_by: Rules) {
  brackets = brackets_for(counted_by)
  file.extend("{number}")
  for at, variation in variations {
    if variation.gap is some(gap) {
      file.extend("\t{brackets.open}{at}{Char(brackets.close)}")
      escapes.add_escaped(edit file, gap, " ")
    }

    if variation.value is some(value) {
      file.push('\t')
      bracket_size = if opening_brackets.has(value[0]) { 1 } else { 0 }
      escapes.add_escaped(edit file, value[..bracket_size], opening_brackets)
      escapes.add_escaped(edit file, value[bracket_size..], " ")
    }
  }

  file.push('\n')
}

table Flaw     | message: Str {
  bad_escape   | "a backslash doesn't begin an escape"
  no_template  | "the record's template isn't in the catalog"
  wrong_fields | "the record's fields don't suit its template"
}

fn rebuild_line(catalog: Catalog, record: [u8]) -> List<u8> {
  written = record.split('\t').list()
  fields = written.map(field => escapes.unescape(field) else fail Flaw.bad_escape)
  number = fields[0].parse_digits(10) else fail Flaw.no_template
  if not catalog.has(number) { fail Flaw.no_template }
  counted_by = rules_that_count(written)
  template = catalog.reading(number, counted_by)
  brackets = brackets_for(counted_by)

  var variations = List<Variation>(), next = 1
  for at, piece in template.pieces {
    var variation = Variation {}
    if written.get(next) is some(field)
        and field.starts_with(brackets.open)
        and spacing_at(fields[next], at, brackets) is some(gap) {
      variation.gap = gap
      next += 1
    }

    if piece.part.is_slot() and next < fields.size {
      variation.value = fields[next]
      next += 1
    }

    variations.push(variation)
  }

  if next != fields.size { fail Flaw.wrong_fields }
  template.fill(variations) else fail Flaw.wrong_fields
}

// The fields have to be still escaped, so that no value begins with a bracket.
fn rules_that_count(fields: [[u8]]) -> Rules {
  if fields.any(field => field.starts_with(brackets_for(:current).open)) {
    :current
  } else {
    :former
  }
}

// Returns the spacing, if this field gives that of the token at `position`.
fn spacing_at(field: [u8], position: Size, brackets: Brackets) -> [u8]? {
  (digits, gap) = (try field.strip_prefix(brackets.open)).cut(brackets.close)
  if digits.parse_digits(10) == position { gap } else { none }
}
