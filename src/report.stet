// Says which kinds of message are new, and which have disappeared.
import ./catalogs { Catalog }
import ./escapes
import ./notation

// The catalog had `saved_count` templates before this log. `numbers` has each line's template.
pub fn write(catalog: Catalog, saved_count: Size, lines: [[u8]], numbers: [Size]) -> List<u8> {
  var out = List<u8>(), new = Map<Size, Sightings>()
  for at, number in numbers {
    if number > saved_count {
      new.get_or_insert(number, Sightings { first: at }).count += 1
    }
  }

  for number in new.keys().sorted() {
    Sightings { first, count } = new[number]
    out.extend("new {number} ({count.with_noun("line", "lines")}): ")
    out.append(notation.write(catalog.template(number)))
    out.extend("\n    line {first + 1}: ")
    escapes.add_escaped(edit out, lines[first].trim_end(), "\\")
    out.push('\n')
  }

  gone = gone_numbers(saved_count, numbers)
  for number in gone {
    out.extend("gone {number}: ")
    out.append(notation.write(catalog.template(number)))
    out.push('\n')
  }

  out.extend("{lines.size.with_noun("line", "lines")}. ")
  out.extend("Templates: {new.size} new, {saved_count - gone.size} seen again, {gone.size} gone.\n")
  out
}

// `first` is the position of a template's first line.
data Sightings { first: Size, count: Size = 0 }

fn gone_numbers(saved_count: Size, numbers: [Size]) -> List<Int> {
  // A template is gone exactly if it was saved before, and no line got it.
  claim every number: Size {
    result.has(number) == (1 <= number <= saved_count and not numbers.has(number))
  }

  seen = Set.of(numbers)
  var gone = List<Int>()
  for number in 1..saved_count + 1 {
    if not seen.has(number) { gone.push(number) }
  }

  gone
}
