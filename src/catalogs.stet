// The numbered templates, and the choice of one for a line.
import ./index { Index }
import ./notation
import ./templates { Template, fixed_text }
import ./tokens { Token }

// The first template has the number 1.
pub type Catalog {
  pub readonly templates: List<Template>,
  former_readings: Map<Int, Template>,  // These are by number, and only the ones that differ.
  index: Index,
}
  // A template never loses its number, and its text never changes.
  claim every method { extends(@templates, old @templates) }

  // The former readings are never stale, and the index has both readings of every template.
  claim every at, template in @templates {
    @former_readings.get(at + 1) == notation.former_reading(template)
      and @index.holds(template, at + 1)
  }
  claim every number, former in @former_readings {
    1 <= number <= @templates.size and @index.holds(former, number)
  }

pub spec fn extends(later: [Template], earlier: [Template]) -> Bool {
  earlier.size <= later.size and every at in 0..earlier.size { later[at] == earlier[at] }
}

// One of the templates has this number, and isn't forgotten.
pub spec fn is_remembered(number: Int, templates: [Template]) -> Bool {
  1 <= number <= templates.size and not templates[number - 1].is_forgotten
}

// A template that was saved under the former rules keeps its lines, if it spells out their
// severity. A forgotten one fits no line.
pub spec fn fits(template: Template, line: [Token]) -> Bool {
  opaque
  if template.is_forgotten { return false }
  former = notation.former_reading(template) else template
  (template.fits(line) returns _ and template.fits(line))
    or (former.fits_by_former_rules(line) returns _ and former.fits_by_former_rules(line))
}

pub spec fn none_fits(templates: [Template], line: [Token]) -> Bool {
  every template in templates { not fits(template, line) }
}

// Of all the templates that fit, the one with the most fixed text wins, and then the lowest number.
pub spec fn wins(number: Int, templates: [Template], line: [Token]) -> Bool {
  opaque
  1 <= number <= templates.size
    and fits(templates[number - 1], line)
    and every at, rival in templates {
      most = fixed_text(templates[number - 1])
      if fits(rival, line) {
        fixed_text(rival) < most or (fixed_text(rival) == most and number <= at + 1)
      }
    }
}

pub fn Catalog.new() -> Catalog {
  Catalog { templates: [], former_readings: Map(), index: Index.new() }
}

pub fn Catalog.of(templates: [Template]) -> Catalog {
  claim result.templates == templates

  var catalog = Catalog.new()
  for template in templates { catalog.add(template) }
  catalog
}

pub fn Catalog.add(edit self, take template: Template) {
  claim @templates == old @templates + [old template]

  number = @templates.size + 1
  if notation.former_reading(template) is some(former) {
    @index.add(former, number)
    @former_readings[number] = former
  }

  @index.add(template, number)
  @templates.push(template)
}

pub fn Catalog.template(self, number: Int) -> read Template {
  require 1 <= number <= @templates.size

  @templates[number - 1]
}

// Returns a template as the former rules split it, or as it is if they couldn't have made it.
pub fn Catalog.former_reading(self, number: Int) -> read Template {
  @former_readings.get(number) else @template(number)
}

pub fn Catalog.has_two_readings(self, number: Int) -> Bool { @former_readings.has(number) }

pub fn Catalog.has(self, number: Int) -> Bool { 1 <= number <= @templates.size }

pub fn Catalog.fits(self, number: Int, line: [Token]) -> Bool {
  require @has(number)
  claim result == fits(@templates[number - 1], line)

  if @template(number).is_forgotten { return false }
  @template(number).fits(line) or @former_reading(number).fits_by_former_rules(line)
}

// Returns the number of the line's template, or none if no template fits.
pub fn Catalog.best(self, line: [Token]) -> Size? {
  claim if result is some(number) {
    wins(number, @templates, line)
  } else {
    none_fits(@templates, line)
  }

  var numbers = @index.find(line)
  if tokens.may_split_otherwise(line) {
    text = tokens.join(line)
    numbers.append(@index.find(tokens.split(text, :former)))
  }

  @best_among(numbers, line)
}

fn Catalog.best_among(self, numbers: [Size], line: [Token]) -> Size? {
  require every number in numbers { @has(number) }
  proved require every at, template in @templates {
    if fits(template, line) { numbers.has(at + 1) }
  }

  claim if result is some(number) {
    wins(number, @templates, line)
  } else {
    none_fits(@templates, line)
  }

  fitting = numbers.filter(number => @fits(number, line))
  if fitting is [only] { return only }  // Most lines then need no text to be counted.
  fitting.min_by(number => (-@template(number).fixed_size(), number))
}
