// What each command makes of the files that it's given. Nothing here reads or writes one.
import ./catalog_file
import ./catalogs { Catalog }
import ./damage { Damage }
import ./learning
import ./records
import ./report
import ./tokens

pub type Damaged = catalog(Damage) | records(Damage)

pub data Learned { catalog: List<u8>, records: List<u8>, report: List<u8> }

// `saved` is the catalog's file, or none if there isn't one yet.
pub fn learn(log: [u8], saved: [u8]?) -> Learned {
  // The new file has every template of the old one, under the same number.
  claim if succeeds and saved is some(file) {
    catalogs.extends(catalog_file.read(result.catalog), catalog_file.read(file))
  }

  var catalog = if saved is some(file) { read_catalog(file) } else { Catalog.new() }
  saved_count = catalog.templates.size
  lines = tokens.lines(log)
  numbers = learning.learn(edit catalog, lines)
  Learned {
    catalog: catalog_file.write(catalog.templates),
    records: records.write(catalog, log, numbers),
    report: report.write(catalog, saved_count, lines, numbers),
  }
}

// Returns the report that `learn` would give.
pub fn compare(log: [u8], saved: [u8]) -> List<u8> {
  var catalog = read_catalog(saved)
  saved_count = catalog.templates.size
  lines = tokens.lines(log)
  numbers = learning.learn(edit catalog, lines)
  report.write(catalog, saved_count, lines, numbers)
}

pub fn rebuild(saved: [u8], record_file: [u8]) -> List<u8> {
  catalog = read_catalog(saved)
  records.rebuild(catalog, record_file) catch damage { fail Damaged.records(damage) }
}

fn read_catalog(file: [u8]) -> Catalog {
  Catalog.of(catalog_file.read(file) catch damage { fail Damaged.catalog(damage) })
}
