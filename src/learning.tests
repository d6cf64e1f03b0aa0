import ./kinds { Kinds }
import ./notation
import ./templates { Piece, Template }
import ./tokens { Token }
import ./samples { Chatter, Format, Severity, catalog_of, chatter_log }

test "new templates are numbered after the saved ones, as they first appear" {
  var catalog = catalog_of(["gone for good", "took <int>"])
  expect learn(edit catalog, tokens.lines("b=1\ntook 5\na\nb=2")) == [3, 2, 4, 3]
}

test "a wider template doesn't take a saved template's lines" {
  var catalog = catalog_of(["user ann left"])
  expect learn(edit catalog, tokens.lines("user bob left\nuser ann left\n")) == [2, 1]
  expect catalog.templates == catalog_of(["user ann left", "user <word> left"]).templates
}

test "a new template with more fixed text takes a known line" {
  var catalog = catalog_of(["<word> <word> <int>"])
  expect learn(edit catalog, tokens.lines("added user 1\nadded user 1.5\n")) == [2, 2]
}

test "over several logs, each line gets its best template, and only new messages add one" (
  logs: [Chatter; 3],
) {
  var catalog = Catalog.new()
  for chatter in logs {
    log = chatter_log(chatter)
    lines = tokens.lines(log)
    saved = copy catalog.templates
    numbers = learn(edit catalog, lines)

    var newly_explained = Set<Size>()
    for at, line in lines {
      words = tokens.split(line)
      most = catalog.templates.filter(each => each.fits(words)).map(each => each.fixed_size()).max()
      expect catalog.templates.find_where(each => each.fits(words) and each.fixed_size() == most)
        == numbers[at] - 1
      if not saved.any(each => each.fits(words)) { newly_explained.add(numbers[at]) }
    }

    expect newly_explained.size == catalog.templates.size - saved.size

    // The same log again changes nothing.
    learned = copy catalog.templates
    expect learn(edit catalog, lines) == numbers and catalog.templates == learned
  }
}

test "lines that differ in a severity never share a template" (
  format: Format,
  logs: [List<Severity>; 2],
) {
  var catalog = Catalog.new(), severity_of = Map<Size, Severity>()
  for severities in logs {
    lines = severities.map(severity => format.line(severity))
    for at, number in learn(edit catalog, lines.map(line => line[..])) {
      expect severity_of.get_or_insert(number, severities[at]) == severities[at]
    }
  }
}

// Returns a template that the former rules could have given the line, with slots for its data and
// for the words that are picked.
fn old_template(line: [u8], picks: u16) -> List<u8> {
  var pieces = List<Piece>()
  for at, token in tokens.split(line, :former) {
    kinds = Kinds.accepting(Token.at_face_value(token.text))
    is_slot = kinds.has(:value) or (kinds.has(:word) and ((picks >> (at % 16)) & 1) == 1)
    pieces.push(Piece {
      gap: token.gap,
      part: if is_slot { :slot(:word) } else { :fixed(token.text) },
    })
  }

  notation.write(Template { pieces })
}

// What stands in one place of a line. There are few, so that lines often differ in just one.
table Filler | text: Str | is_severity: Bool {
  alert      | "ALERT"   | true
  fatal      | "FATAL"   | true
  notice     | "NOTICE"  | true
  name       | "ann"     | false
  near_miss  | "ALERTS"  | false
}

type Places = List<[Filler; 3]> where it.size <= 8

fn line_with(formats: [Format; 3], fillers: [Filler; 3]) -> List<u8> {
  [0, 1, 2].flat_map(at => formats[at].text(fillers[at].text)) + ['\n']
}

test "lines that differ in a severity at any place never share a template, old or new" (
  formats: [Format; 3],
  earlier: List<([Filler; 3], u16)>,
  logs: [Places; 2],
) {
  var catalog = Catalog.new(), severities_of = Map<Size, List<Filler?>>()
  for (fillers, picks) in earlier.first_items(3) {
    catalog.add(notation.read(old_template(line_with(formats, fillers), picks)))
  }

  for log in logs {
    rows = log + earlier.first_items(3).map(each => each.0)
    lines = rows.map(fillers => line_with(formats, fillers))
    for at, number in learn(edit catalog, lines.map(line => line[..])) {
      severities = rows[at].map(filler => if filler.is_severity { some(filler) } else { none })
      expect severities_of.get_or_insert(number, severities) == severities
    }
  }
}

test "an old template never gets a line whose severity it doesn't spell out" (
  format: Format,
  picks: u16,
  severity: Severity,
) {
  // No scrap has this severity, so it's in the template's text only if it's spelled out.
  alert = format.line(10)
  saved = old_template(alert, picks)
  var catalog = Catalog.of([notation.read(saved)])
  numbers = learn(edit catalog, [alert[..], format.line(severity)[..]])
  if not saved.contains("ALERT") { expect numbers[0] != 1 }
  if severity != 10 { expect numbers[1] != 1 }
}

test "an old template that spells out every severity and outcome of a line still gets it" (
  format: Format,
  picks: u16,
) {
  // The former rules only apply to a line whose severity the current ones split off.
  line = Format { ..format, wrapping: none }.line(10)
  saved = old_template(line, picks)
  for word in ["ALERT", "INFO", "WARN", "ERR", "failed"] {
    if saved.find_all_bytes(word).size != line.find_all_bytes(word).size { return }
  }

  expect Catalog.of([notation.read(saved)]).best(line) == 1
}
