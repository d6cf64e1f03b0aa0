// The numbered templates, and the choice of one for a line.
import ./index { Index }
import ./notation
import ./templates { Template }
import ./tokens { Token }

// The first template has the number 1.
pub type Catalog {
  pub readonly templates: List<Template>,
  former_readings: Map<Int, Template>,  // These are by number, and only the ones that differ.
  index: Index,
}
  // A template never loses its number, and its text never changes.
  claim every method { extends(@templates, old @templates) }

pub spec fn extends(later: [Template], earlier: [Template]) -> Bool {
  earlier.size <= later.size and every at in 0..earlier.size { later[at] == earlier[at] }
}

pub fn Catalog.new() -> Catalog {
  Catalog { templates: [], former_readings: Map(), index: Index.new() }
}

pub fn Catalog.of(templates: [Template]) -> Catalog {
  claim result.templates == templates

  var catalog = Catalog.new()
  for template in templates { catalog.add(template) }
  catalog
}

pub fn Catalog.add(edit self, take template: Template) {
  claim @templates == old @templates + [old template]

  number = @templates.size + 1
  if notation.former_reading(template) is some(former) {
    @index.add(former, number)
    @former_readings[number] = former
  }

  @index.add(template, number)
  @templates.push(template)
}

pub fn Catalog.template(self, number: Int) -> read Template {
  require 1 <= number <= @templates.size

  @templates[number - 1]
}

// Returns a template as the former rules split it, or as it is if they couldn't have made it.
pub fn Catalog.former_reading(self, number: Int) -> read Template {
  @former_readings.get(number) else @template(number)
}

pub fn Catalog.has_two_readings(self, number: Int) -> Bool { @former_readings.has(number) }

pub fn Catalog.has(self, number: Int) -> Bool { 1 <= number <= @templates.size }

// A template that was saved under the former rules keeps its lines, if it spells out their
// severity.
pub fn Catalog.fits(self, number: Int, line: [Token]) -> Bool {
  @template(number).fits(line) or @former_reading(number).fits_by_former_rules(line)
}

// Returns the number of the line's template, or none if no template fits.
pub fn Catalog.best(self, line: [Token]) -> Size? {
  claim if result is some(number) { @has(number) and @fits(number, line) }

  var numbers = @index.find(line)
  if tokens.may_split_otherwise(line) {
    text = tokens.join(line)
    numbers.append(@index.find(tokens.split(text, :former)))
  }

  @best_among(numbers, line)
}

fn Catalog.best_among(self, numbers: [Size], line: [Token]) -> Size? {
  require every number in numbers { @has(number) }
  claim (result is none) == not numbers.any(number => @fits(number, line))
  claim if result is some(winner) { numbers.has(winner) and @fits(winner, line) }

  // The most fixed text wins, and then the lowest number.
  claim if result is some(winner) {
    every rival in numbers {
      if @fits(rival, line) {
        @template(rival).fixed_size() < @template(winner).fixed_size()
          or (@template(rival).fixed_size() == @template(winner).fixed_size() and winner <= rival)
      }
    }
  }

  numbers
    .filter(number => @fits(number, line))
    .min_by(number => (-@template(number).fixed_size(), number))
}
