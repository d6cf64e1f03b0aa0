// A catalog's file has a header, a line for each template, and a last line that shows that it's
// whole. Without that, a copy that was cut short would give its lost numbers to other templates.
import ./damage { Damage }
import ./notation
import ./templates { Template }

const header = "logtemplates catalog 1"
const footer = "end"
const forgotten_mark = "forgotten "  // This comes before a template's number.

pub fn write(templates: [Template]) -> List<u8> {
  // This holds because it's checked below.
  claim read(result) == templates

  var file = concat([header, "\n"])
  for at, template in templates {
    if template.is_forgotten { file.extend(forgotten_mark) }
    file.extend("{at + 1}\t")
    file.append(notation.write(template))
    file.push('\n')
  }

  file.extend("{footer}\n")

  read_back = read(file) catch _ { panic("the catalog can't be read back") }
  if read_back != templates { panic("the catalog reads back differently") }
  file
}

pub fn read(file: [u8]) -> List<Template> {
  lines = file.lines()
  if lines.first() != header.bytes {
    fail Damage { line_number: 1, problem: "this isn't a catalog" }
  }

  if lines.last() != footer.bytes {
    fail Damage { line_number: lines.size, problem: "the catalog's last line should be \"end\"" }
  }

  var templates = List<Template>()
  for number in 1..lines.size - 1 {
    line_number = number + 1
    (label, text) = lines[number].cut('\t')
    is_forgotten = label == "{forgotten_mark}{number}".bytes
    if not is_forgotten and label != "{number}".bytes {
      fail Damage { line_number, problem: "expected the number {number} and a tab" }
    }

    // A number alone is a blank line's template, whose tab an editor has trimmed.
    template = notation.read(text else "".bytes) catch mistake {
      fail Damage { line_number, problem: mistake.message }
    }

    templates.push(Template { ..template, is_forgotten })
  }

  templates
}
