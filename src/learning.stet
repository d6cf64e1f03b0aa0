// Gives every line of a log a template, and adds the ones that the catalog lacks.
import ./catalogs { Catalog }
import ./discovery
import ./tokens

// Returns the number of each line's template.
pub fn learn(edit catalog: Catalog, lines: [[u8]]) -> List<Size> {
  claim catalogs.extends(catalog.templates, old catalog.templates)
  claim result.size == lines.size

  // Each line gets the best of all the templates, saved or new.
  claim every at, number in result {
    catalogs.wins(number, catalog.templates, tokens.split(lines[at]))
  }

  add_templates(edit catalog, lines.filter(line => catalog.best(tokens.split(line)) is none))

  // This comes last, since a new template may also be the best one for a line that was known.
  lines.map(line => number_for(catalog, line))
}

// Adds only the proposals that one of these lines will get, so that each one stands for a message
// that's really new. They stay in order, so a tie among them ends the same way in the catalog.
fn add_templates(edit catalog: Catalog, unknown_lines: [[u8]]) {
  claim catalogs.extends(catalog.templates, old catalog.templates)

  if unknown_lines.is_empty() { return }

  var proposals = Catalog.new(), winners = Set<Size>()
  for template in discovery.propose(unknown_lines, catalog.templates) { proposals.add(template) }
  for line in unknown_lines { winners.add(number_for(proposals, line)) }
  for at, template in proposals.templates {
    if winners.has(at + 1) { catalog.add(template) }
  }
}

fn number_for(catalog: Catalog, line: [u8]) -> Size {
  claim catalogs.wins(result, catalog.templates, tokens.split(line))

  catalog.best(tokens.split(line)) else panic("a template was proposed for every unknown line")
}
