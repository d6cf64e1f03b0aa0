// The command line, and all reading and writing.
import cli
import io
import system
import ./commands { Damaged }

// Finds the fixed sentences behind a log's lines.
type Command =
  | learn(log: cli.FileOrDash, Files)  // add a log's templates to the catalog, and save its records
  | rebuild(Files)                     // print the log that the records were made from

data Files {
  catalog: cli.File,  // the numbered templates
  records: cli.File,  // each line's template number and values
}

Command is cli.Cli
Files is cli.Cli { catalog as "--catalog FILE", records as "--records FILE" }

fn learn(log_path: Path?, catalog_path: Path, records_path: Path) {
  log = io.reader_or_stdin(log_path).read_all()

  // Runs take turns here, so that two of them never give out the same number.
  var records = List<u8>()
  io.update(catalog_path, saved => {
    learned = commands.learn(log, saved)
    records = learned.records
    learned.catalog
  })

  // The records come last. Old ones still work with the new catalog, but not the other way around.
  io.save(records_path, records)
}

fn rebuild(catalog_path: Path, records_path: Path) {
  // This order means that the catalog is never older than the records, even during another run.
  records = io.reader(records_path).read_all()
  log = commands.rebuild(io.read(catalog_path), records)
  io.with_stdout(print => print(log))
}

fn run(command: Command) {
  match command {
    :learn(log, files) => learn(log.path(), files.catalog.path(), files.records.path())
    :rebuild(files) => rebuild(files.catalog.path(), files.records.path())
  }
}

fn describe(damaged: Damaged) -> Text {
  (file, damage) = match damaged {
    :catalog(damage) => ("catalog", damage)
    :records(damage) => ("records", damage)
  }

  "line {damage.line_number} of the {file}: {damage.problem}"
}

fn main() -> u8 {
  command = cli.read<Command>("logtemplates") catch e { return cli.report(e) }
  run(command) catch failure {
    return match failure {
      Damaged(damaged) => io.report(1, "logtemplates: {system.unquoted_line(describe(damaged))}")
      io.Error(e) => io.report(2, "logtemplates: {e}")
    }
  }

  0
}
