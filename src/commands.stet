// What each command makes of the files that it's given. Nothing here reads or writes one.
import ./catalog_file
import ./catalogs { Catalog, is_remembered }
import ./damage { Damage }
import ./learning
import ./older_templates { SplitLine }
import ./records
import ./report { Changes }
import ./templates { Template }
import ./tokens

pub type Damaged = catalog(Damage) | records(Damage)

pub data Learned { catalog: List<u8>, records: List<u8>, report: List<u8> }

// `saved` is the catalog's file, or none if there isn't one yet.
pub fn learn(log: [u8], saved: [u8]?) -> Learned {
  // The new file has every template of the old one, under the same number, and forgotten if it was.
  claim if succeeds and saved is some(file) {
    catalogs.extends(catalog_file.read(result.catalog), catalog_file.read(file))
  }

  // The report is the one that `compare` gives.
  claim if succeeds and saved is some(file) { result.report == compare(log, file) }

  messages = tokens.messages(log)
  Survey { catalog, numbers, changes } =
    survey(if saved is some(file) { read_catalog(file) } else { Catalog.new() }, messages)
  Learned {
    catalog: catalog_file.write(catalog.templates),
    records: records.write(catalog, log, numbers),
    report: report.write(changes, catalog, messages),
  }
}

// Returns the report that `learn` would give.
pub fn compare(log: [u8], saved: [u8]) -> List<u8> {
  messages = tokens.messages(log)
  Survey { catalog, changes, .. } = survey(read_catalog(saved), messages)
  report.write(changes, catalog, messages)
}

// Byte-order marks at the start of any lines change neither the report nor the catalog.
pub proof fn byte_order_marks_are_ignored(marked: [u8], log: [u8], saved: [u8]?) {
  require tokens.lines(marked).size == tokens.lines(log).size
  require every at, line in tokens.lines(log) {
    tokens.is_after_byte_order_marks(line, tokens.lines(marked)[at])
  }

  claim if learn(marked, saved) returns learned and learn(log, saved) returns expected {
    learned.report == expected.report and learned.catalog == expected.catalog
  }

  spec with_marks = tokens.messages(marked)
  spec without = tokens.messages(log)
  prove every at in 0..without.size { with_marks[at] == without[at] } by {
    tokens.has_same_message(
      tokens.lines(marked)[at],
      with_marks[at],
      tokens.lines(log)[at],
      without[at],
    )
  }
}

// The catalog with the log's new templates, and the number of each line's template.
data Survey { catalog: Catalog, numbers: List<Size>, changes: Changes }

fn survey(take saved: Catalog, lines: [[u8]]) -> Survey {
  claim catalogs.extends(result.catalog.templates, old saved.templates)

  // Each line gets the best of all the templates.
  claim result.numbers.size == lines.size
  claim every at, number in result.numbers {
    catalogs.wins(number, result.catalog.templates, SplitLine.of(lines[at]))
  }

  // The new templates are those of the lines that no saved template fits, and no others.
  claim every number: Size {
    result.changes.new.has(number) == any at, line in lines {
      result.numbers[at] == number and learning.is_unknown(line, old saved.templates)
    }
  }

  // The templates that are gone are the saved ones that no line got, unless they're forgotten.
  claim every number: Size {
    result.changes.gone.has(number)
      == (is_remembered(number, old saved.templates) and not result.numbers.has(number))
  }

  // A forgotten template gets no line, and is neither gone nor new.
  claim every at, template in old saved.templates {
    if template.is_forgotten {
      not result.numbers.has(at + 1)
        and not result.changes.gone.has(at + 1)
        and not result.changes.new.has(at + 1)
    }
  }

  saved_count = saved.templates.size
  var catalog = saved
  numbers = learning.learn(edit catalog, lines)
  changes = Changes.of(catalog.templates[..saved_count], numbers)
  Survey { catalog, numbers, changes }
}

pub fn rebuild(saved: [u8], record_file: [u8]) -> List<u8> {
  catalog = read_catalog(saved)
  records.rebuild(catalog, record_file) catch damage { fail Damaged.records(damage) }
}

pub data Forgotten { catalog: List<u8>, report: List<u8> }

// What `forget` refuses. A word is kept as it was typed, since it may be too large for an Int.
pub type BadNumber = unknown(Text) | already_forgotten(Int)
pub data CannotForget { bad_numbers: List<BadNumber> }

pub fn forget(words: [Text], saved: [u8]) -> Forgotten {
  // Every template keeps its number and its text. Those that are named are forgotten, and no other
  // changes.
  claim if succeeds {
    spec before = catalog_file.read(saved)
    spec after = catalog_file.read(result.catalog)
    after.size == before.size and every at, template in before {
      after[at].pieces == template.pieces
        and after[at].is_forgotten == (template.is_forgotten or is_named(at + 1, words))
    }
  }

  // It takes just the numbers of templates that aren't forgotten yet.
  claim if catalog_file.read(saved) returns templates { succeeds == can_forget(words, templates) }

  var templates = read_templates(saved)
  numbers = numbers_to_forget(words, templates)
  spec before = templates
  for done, number in numbers {
    invariant templates.size == before.size and every at, template in before {
      templates[at].pieces == template.pieces
        and templates[at].is_forgotten == (template.is_forgotten or numbers[..done].has(at + 1))
    }

    templates[number - 1].is_forgotten = true
  }

  Forgotten {
    catalog: catalog_file.write(templates),
    report: report.write_forgotten(numbers, templates),
  }
}

// Returns each number once, lowest first.
fn numbers_to_forget(words: [Text], templates: [Template]) -> List<Int> {
  claim succeeds == can_forget(words, templates)
  claim if succeeds {
    every number: Int { result.has(number) == is_named(number, words) }
  }

  var numbers = Set<Int>(), bad_numbers = Set<BadNumber>()
  for done, word in words {
    invariant if bad_numbers.is_empty() {
      every each: Int { numbers.has(each) == is_named(each, words[..done]) }
    }

    if word.to_int() is some(number) and 1 <= number <= templates.size {
      if templates[number - 1].is_forgotten { bad_numbers.add(:already_forgotten(number)) }
      numbers.add(number)
    } else {
      bad_numbers.add(:unknown(word))
    }
  }

  if not bad_numbers.is_empty() { fail CannotForget { bad_numbers: bad_numbers.keys() } }
  numbers.keys().sorted()
}

spec fn is_named(number: Int, words: [Text]) -> Bool {
  any word in words { word.to_int() == number }
}

spec fn can_forget(words: [Text], templates: [Template]) -> Bool {
  every word in words {
    word.to_int() is some(number) and is_remembered(number, templates)
  }
}

fn read_catalog(file: [u8]) -> Catalog { Catalog.of(read_templates(file)) }

fn read_templates(file: [u8]) -> List<Template> {
  catalog_file.read(file) catch damage { fail Damaged.catalog(damage) }
}
