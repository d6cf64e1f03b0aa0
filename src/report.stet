// Says which kinds of message are new, and which have disappeared.
import ./catalogs { Catalog, is_remembered }
import ./escapes
import ./notation
import ./templates { Template }

// What a log showed of the templates, by their numbers.
pub data Changes { new: Map<Size, Sightings>, gone: List<Int>, seen_again: Int }

// `first` is the position of a template's first line.
pub data Sightings { first: Size, count: Size = 0 }

// The catalog had the `saved` templates before this log. `numbers` has each line's template.
pub fn Changes.of(saved: [Template], numbers: [Size]) -> Changes {
  // A template is new exactly if it wasn't saved before, and a line got it.
  claim every number: Size {
    result.new.has(number) == (number > saved.size and numbers.has(number))
  }

  claim every number, sightings in result.new {
    numbers.find(number) == sightings.first and numbers.count_of(number) == sightings.count
  }

  // A template is gone exactly if it was saved before, isn't forgotten, and no line got it.
  claim every number: Size {
    result.gone.has(number) == (is_remembered(number, saved) and not numbers.has(number))
  }

  gone = gone_numbers(saved, numbers)
  seen_again = saved.count(template => not template.is_forgotten) - gone.size
  Changes { new: new_sightings(saved.size, numbers), gone, seen_again }
}

pub fn write(changes: Changes, catalog: Catalog, lines: [[u8]]) -> List<u8> {
  Changes { new, gone, seen_again } = changes
  var out = List<u8>()
  for number in new.keys().sorted() {
    Sightings { first, count } = new[number]
    out.extend("new {number} ({count.with_noun("line", "lines")}): ")
    out.append(notation.write(catalog.template(number)))
    out.extend("\n    line {first + 1}: ")
    escapes.add_escaped(edit out, lines[first].trim_end(), "\\")
    out.push('\n')
  }

  for number in gone {
    out.append(template_line("gone", number, catalog.template(number)))
  }

  out.extend("{lines.size.with_noun("line", "lines")}. ")
  out.extend("Templates: {new.size} new, {seen_again} seen again, {gone.size} gone.\n")
  out
}

pub fn write_forgotten(numbers: [Int], templates: [Template]) -> List<u8> {
  numbers.flat_map(number => template_line("forgot", number, templates[number - 1]))
}

fn template_line(label: Str, number: Int, template: Template) -> List<u8> {
  concat(["{label} {number}: ", notation.write(template), "\n"])
}

fn new_sightings(saved_count: Size, numbers: [Size]) -> Map<Size, Sightings> {
  var new = Map<Size, Sightings>()
  for at, number in numbers {
    invariant every each: Size {
      new.has(each) == (each > saved_count and numbers[..at].has(each))
    }

    invariant every each, sightings in new {
      numbers.find(each) == sightings.first and numbers[..at].count_of(each) == sightings.count
    }

    if number > saved_count {
      new.get_or_insert(number, Sightings { first: at }).count += 1
    }
  }

  new
}

fn gone_numbers(saved: [Template], numbers: [Size]) -> List<Int> {
  seen = Set.of(numbers)
  var gone = List<Int>()
  for number in 1..saved.size + 1 {
    if not seen.has(number) and not saved[number - 1].is_forgotten { gone.push(number) }
  }

  gone
}
