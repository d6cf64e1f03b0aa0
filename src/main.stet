// The command line, and all reading and writing.
import cli
import io
import system
import ./commands { CannotForget, Damaged }
import ./records

// Finds the fixed sentences behind a log's lines.
type Command =
  | learn(log: cli.FileOrDash, Files)      // save the catalog and records, and report what changed
  | compare(log: cli.FileOrDash, Against)  // report what's new and gone, and save nothing
  | rebuild(Files)                         // print the log that the records were made from
  | forget(number: Numbers, Against)       // stop using and reporting these templates

type Numbers = List<Text> where it.size > 0

data Against {
  catalog: cli.File,  // the templates of earlier logs
}

data Files {
  catalog: cli.File,  // the numbered templates
  records: cli.File,  // each line's template number and values
}

Command is cli.Cli
Against is cli.Cli { catalog as "--catalog FILE" }
Files is cli.Cli { catalog as "--catalog FILE", records as "--records FILE" }

// No severity can be seen in UTF-16, so no report is ever made of a log that has its mark.
claim before commands.learn(log, _) { not has_utf16_mark(log) }
claim before commands.compare(log, _) { not has_utf16_mark(log) }

spec fn has_utf16_mark(log: [u8]) -> Bool {
  log.starts_with([0xff, 0xfe]) or log.starts_with([0xfe, 0xff])
}

// Why the log can't be used, or the records can't go where --records says.
table Refusal     | message: LogLine {
  would_overwrite | "--records would overwrite another kind of file"
  standard_stream | "--records can't be the same as standard input or output"
  utf16           | "the log is in UTF-16, so convert it to UTF-8 first"
}

fn read_log(path: Path?) -> List<u8> {
  log = io.reader_or_stdin(path).read_all()
  if log is [0xff, 0xfe, ..] | [0xfe, 0xff, ..] { fail Refusal.utf16 }
  log
}

fn learn(log_path: Path?, catalog_path: Path, records_path: Path) {
  // Old records still work with the new catalog, but not the other way around.
  claim before save_records(_, _) { io.update(catalog_path) returned _ }

  // Nothing is saved until it's known that this run has no other use for the records' place.
  claim before io.update(_) { check_unshared(records_path, log_path) returned _ }

  // No other file is written.
  claim never uses files except [files.read, io.update, save_records]

  check_unshared(records_path, log_path)
  check_replaceable(records_path)
  log = read_log(log_path)

  // Runs take turns here, so that two of them never give out the same number.
  var record_file = List<u8>(), report = List<u8>()
  io.update(catalog_path, saved => {
    learned = commands.learn(log, saved)
    record_file = learned.records
    report = learned.report
    learned.catalog
  })

  // No later run will call these templates new, so this can't wait until the records are saved.
  // But if it can't be printed, they still should be.
  var print_error: io.Error? = none
  io.write_stdout(report) catch e {
    if e.reason != :closed { print_error = e }
  }

  save_records(records_path, record_file)
  if print_error is some(e) { fail e }
}

// A name that was free may have become a catalog's, in this run or another.
fn save_records(records_path: Path, record_file: [u8]) {
  // A file is only replaced if the latest check found nothing of value in it.
  claim before io.save_or_print(path, _) {
    path is some(target) and last check_replaceable(target) returned _
  }

  claim never uses files except [files.read, io.update, io.save_or_print]

  if io.exists(records_path) {
    check_replaceable(records_path)
    io.save_or_print(records_path, add => add(record_file))
  } else {
    // This takes turns with any run that's starting a catalog there.
    io.update(records_path, found => {
      if found is some(file) { check_contents(file) }
      copy record_file
    })
  }
}

// The records need a file or a pipe of their own, apart from the log and the report.
fn check_unshared(records_path: Path, log_path: Path?) {
  stat = io.stat(records_path) else return
  if stat.kind == :char_device { return }  // Nothing is kept by /dev/null or a terminal.
  if log_path is some(path) and io.is_same_file(path, records_path) { fail Refusal.would_overwrite }
  if io.is_same_file("/dev/stdin", records_path) or io.is_same_file("/dev/stdout", records_path) {
    fail Refusal.standard_stream
  }
}

// Records may only replace other records, so that a slip of the hand can't cost a log or a catalog.
fn check_replaceable(records_path: Path) {
  stat = io.stat(records_path) else return
  if stat.kind == :folder { fail io.error(records_path, :is_folder) }
  if stat.kind != :file or stat.size == 0 { return }
  check_contents(io.open(records_path).into_reader(max_bytes: records.header_line_size).read_all())
}

fn check_contents(start: [u8]) {
  if not start.is_empty() and not records.has_header(start) { fail Refusal.would_overwrite }
}

fn compare(log_path: Path?, catalog_path: Path) {
  claim never uses files except [files.read]

  saved = io.read(catalog_path)
  report = commands.compare(read_log(log_path), saved)
  io.with_stdout(print => print(report))
}

fn rebuild(catalog_path: Path, records_path: Path) {
  claim never uses files except [files.read]

  // This order means that the catalog is never older than the records, even during another run.
  record_file = io.reader(records_path).read_all()
  log = commands.rebuild(io.read(catalog_path), record_file)
  io.with_stdout(print => print(log))
}

fn forget(numbers: [Text], catalog_path: Path) {
  // One save has all the templates, and nothing is printed until it has succeeded.
  claim io.update.calls.size <= 1
  claim before io.write_stdout(_) { io.update(catalog_path) returned _ }
  claim never uses files except [io.update]

  var report = List<u8>()
  io.update(catalog_path, saved => {
    forgotten = commands.forget(numbers, saved else fail io.error(catalog_path, :missing))
    report = forgotten.report
    forgotten.catalog
  })

  io.write_stdout(report) catch io.Error { reason: :closed, .. } {}
}

fn run(command: Command) {
  match command {
    :learn(log, files) => learn(log.path(), files.catalog.path(), files.records.path())
    :compare(log, against) => compare(log.path(), against.catalog.path())
    :rebuild(files) => rebuild(files.catalog.path(), files.records.path())
    :forget(numbers, against) => forget(numbers, against.catalog.path())
  }
}

fn describe(damaged: Damaged) -> Text {
  (file, damage) = match damaged {
    :catalog(damage) => ("catalog", damage)
    :records(damage) => ("records", damage)
  }

  "line {damage.line_number} of the {file}: {damage.problem}"
}

fn explain(refused: CannotForget) -> u8 {
  for bad_number in refused.bad_numbers {
    io.print_error(match bad_number {
      :unknown(word) => "logtemplates: the catalog has no template {word}"
      :already_forgotten(number) => "logtemplates: template {number} is already forgotten"
    })
  }

  2
}

fn main() -> u8 {
  // The saved files give away their log. One that already exists still keeps its permissions.
  system.private_file_modes()

  command = cli.read<Command>("logtemplates") catch e { return cli.report(e) }
  run(command) catch failure {
    return match failure {
      Damaged(damaged) => io.report(1, "logtemplates: {system.unquoted_line(describe(damaged))}")
      CannotForget(refused) => explain(refused)
      Refusal(refusal) => io.report(2, "logtemplates: {refusal.message}")
      io.Error(e) => io.report(2, "logtemplates: {e}")
    }
  }

  0
}
