// The numbered templates, and the choice of one for a line.
import ./index { Index }
import ./older_templates { SplitLine, second_reading }
import ./templates { Template, fixed_text }
import ./tokens { Rules }

// The first template has the number 1.
pub type Catalog {
  pub readonly templates: List<Template>,
  second_readings: Map<Int, Template>,  // These are by number. See older_templates.stet.
  index: Index,
}
  // A template never loses its number, and its text never changes.
  claim every method { extends(@templates, old @templates) }

  // The second readings are never stale, and the index has both readings of every template.
  claim every at, template in @templates {
    @second_readings.get(at + 1) == second_reading(template) and @index.holds(template, at + 1)
  }
  claim every number, former in @second_readings {
    1 <= number <= @templates.size and @index.holds(former, number)
  }

pub spec fn extends(later: [Template], earlier: [Template]) -> Bool {
  earlier.size <= later.size and every at in 0..earlier.size { later[at] == earlier[at] }
}

// One of the templates has this number, and isn't forgotten.
pub spec fn is_remembered(number: Int, templates: [Template]) -> Bool {
  1 <= number <= templates.size and not templates[number - 1].is_forgotten
}

// A template that was saved under the former rules keeps its lines, if it spells out their
// severity. A forgotten one fits no line.
pub spec fn fits(template: Template, line: SplitLine) -> Bool {
  opaque
  if template.is_forgotten { return false }
  former = second_reading(template) else template
  (template.fits(line.current) returns _ and template.fits(line.current))
    or (older_templates.fits(former, line) returns _ and older_templates.fits(former, line))
}

pub spec fn none_fits(templates: [Template], line: SplitLine) -> Bool {
  every template in templates { not fits(template, line) }
}

// Of all the templates that fit, the one with the most fixed text wins, and then the lowest number.
pub spec fn wins(number: Int, templates: [Template], line: SplitLine) -> Bool {
  opaque
  1 <= number <= templates.size
    and fits(templates[number - 1], line)
    and every at, rival in templates {
      most = fixed_text(templates[number - 1])
      if fits(rival, line) {
        fixed_text(rival) < most or (fixed_text(rival) == most and number <= at + 1)
      }
    }
}

pub fn Catalog.new() -> Catalog {
  Catalog { templates: [], second_readings: Map(), index: Index.new() }
}

pub fn Catalog.of(take templates: List<Template>) -> Catalog {
  claim result.templates == old templates

  var catalog = Catalog.new()
  for template in take templates { catalog.add(template) }
  catalog
}

pub fn Catalog.add(edit self, take template: Template) {
  claim @templates == old @templates + [old template]

  number = @templates.size + 1
  if second_reading(template) is some(former) {
    @index.add(former, number)
    @second_readings[number] = former
  }

  @index.add(template, number)
  @templates.push(template)
}

pub fn Catalog.template(self, number: Int) -> read Template {
  require 1 <= number <= @templates.size

  @templates[number - 1]
}

// Returns a template as these rules split it.
pub fn Catalog.reading(self, number: Int, rules: Rules) -> read Template {
  if rules == :former and @second_readings.get(number) is some(second) { return second }
  @template(number)
}

pub fn Catalog.has_two_readings(self, number: Int) -> Bool { @second_readings.has(number) }

pub fn Catalog.has(self, number: Int) -> Bool { 1 <= number <= @templates.size }

pub fn Catalog.fits(self, number: Int, line: SplitLine) -> Bool {
  require @has(number)
  claim result == fits(@templates[number - 1], line)

  if @template(number).is_forgotten { return false }
  @template(number).fits(line.current) or older_templates.fits(@reading(number, :former), line)
}

// Returns the number of the line's template, or none if no template fits.
pub fn Catalog.best(self, text: [u8]) -> Size? {
  claim if result is some(number) {
    wins(number, @templates, SplitLine.of(text))
  } else {
    none_fits(@templates, SplitLine.of(text))
  }

  line = SplitLine.of(text)
  var numbers = @index.find(line.current)
  if line.former is some(former) { numbers.append(@index.find(former)) }
  @best_among(numbers, line)
}

fn Catalog.best_among(self, numbers: [Size], line: SplitLine) -> Size? {
  require every number in numbers { @has(number) }
  proved require every at, template in @templates {
    if fits(template, line) { numbers.has(at + 1) }
  }

  claim if result is some(number) {
    wins(number, @templates, line)
  } else {
    none_fits(@templates, line)
  }

  fitting = numbers.filter(number => @fits(number, line))
  if fitting is [only] { return only }  // Most lines then need no text to be counted.
  fitting.min_by(number => (-@template(number).fixed_size(), number))
}
