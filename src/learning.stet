// Gives every line of a log a template, and adds the ones that the catalog lacks.
import ./catalogs { Catalog, extends, none_fits, wins }
import ./discovery
import ./older_templates { SplitLine }
import ./templates { Template }

// Returns the number of each line's template.
pub fn learn(edit catalog: Catalog, lines: [[u8]]) -> List<Size> {
  claim extends(catalog.templates, old catalog.templates)
  claim result.size == lines.size

  // Each line gets the best of all the templates, saved or new.
  claim every at, number in result { wins(number, catalog.templates, SplitLine.of(lines[at])) }

  // A line that no saved template fits gets a new one, and each new one has such a line.
  claim every at, number in result {
    if is_unknown(lines[at], old catalog.templates) { number > old catalog.templates.size }
  }

  claim every number in old catalog.templates.size + 1..catalog.templates.size + 1 {
    any at, line in lines {
      result[at] == number and is_unknown(line, old catalog.templates)
    }
  }

  spec saved = catalog.templates
  unknown_lines = lines.filter(line => is_unknown_to(catalog, line))
  add_templates(edit catalog, unknown_lines)

  // This comes last, since a new template may also be the best one for a line that was known.
  numbers = lines.map(line => number_for(catalog, line))
  spec all = catalog.templates

  // A new template wins some unknown line, so it's the one that this line has just got.
  prove every number in saved.size + 1..all.size + 1 {
    any at, line in lines { numbers[at] == number and is_unknown(line, saved) }
  } by {
    if unknown_lines.first_where(line => wins(number, all, SplitLine.of(line))) is some(line) {
      if lines.find(line) is some(at) {
        only_one_wins(number, numbers[at], all, SplitLine.of(line))
      }
    }
  }

  numbers
}

pub spec fn is_unknown(line: [u8], saved: [Template]) -> Bool {
  none_fits(saved, SplitLine.of(line))
}

fn is_unknown_to(catalog: Catalog, line: [u8]) -> Bool {
  claim result == is_unknown(line, catalog.templates)

  catalog.best(line) is none
}

// Adds only the proposals that one of these lines will get, so that each one stands for a message
// that's really new. They stay in order, so a tie among them ends the same way in the catalog.
fn add_templates(edit catalog: Catalog, unknown_lines: [[u8]]) {
  proved require every line in unknown_lines { is_unknown(line, catalog.templates) }
  claim extends(catalog.templates, old catalog.templates)
  claim every number in old catalog.templates.size + 1..catalog.templates.size + 1 {
    wins_some(number, catalog.templates, unknown_lines)
  }

  if unknown_lines.is_empty() { return }

  var proposals = Catalog.new(), winners = Set<Size>()
  for template in discovery.propose(unknown_lines, catalog.templates) { proposals.add(template) }
  for line in unknown_lines {
    invariant every number in winners { wins_some(number, proposals.templates, unknown_lines) }

    winners.add(number_for(proposals, line))
  }

  spec saved = catalog.templates
  spec var kept: [Int] = []
  for at, template in proposals.templates {
    // `kept` has the positions of the proposals that have been added.
    invariant adds_in_order(catalog.templates, saved, proposals.templates, kept)

    // Each of those wins one of the unknown lines.
    invariant every each in kept {
      each < at and wins_some(each + 1, proposals.templates, unknown_lines)
    }

    if winners.has(at + 1) {
      catalog.add(template)
      spec kept = kept + [at]
    }
  }

  prove every number in saved.size + 1..catalog.templates.size + 1 {
    wins_some(number, catalog.templates, unknown_lines)
  } by {
    keeps_its_line(
      catalog.templates,
      saved,
      proposals.templates,
      kept,
      number - saved.size - 1,
      unknown_lines,
    )
  }
}

fn number_for(catalog: Catalog, line: [u8]) -> Size {
  claim wins(result, catalog.templates, SplitLine.of(line))

  catalog.best(line) else panic("a template was proposed for every unknown line")
}

spec fn wins_some(number: Int, templates: [Template], lines: [[u8]]) -> Bool {
  any line in lines { wins(number, templates, SplitLine.of(line)) }
}

// `all` is the saved templates, and then the proposals at the positions in `kept`, which rise.
spec fn adds_in_order(
  all: [Template],
  saved: [Template],
  proposals: [Template],
  kept: [Int],
) -> Bool {
  all.size == saved.size + kept.size
    and extends(all, saved)
    and (every i, at in kept {
      0 <= at < proposals.size and all[saved.size + i] == proposals[at]
    })
    and every j in 0..kept.size {
      every i in 0..j { kept[i] < kept[j] }
    }
}

// A proposal that wins an unknown line still wins it in the catalog.
proof fn keeps_its_line(
  all: [Template],
  saved: [Template],
  proposals: [Template],
  kept: [Int],
  i: Int,
  lines: [[u8]],
) {
  require adds_in_order(all, saved, proposals, kept), 0 <= i < kept.size
  require every line in lines { is_unknown(line, saved) }
  require wins_some(kept[i] + 1, proposals, lines)
  claim wins_some(saved.size + i + 1, all, lines)
}

proof fn only_one_wins(a: Int, b: Int, templates: [Template], line: SplitLine) {
  require wins(a, templates, line), wins(b, templates, line)
  claim a == b
}
