import ./commands
import ./samples { Scrap, line_of, log_of }

const sample = "logtemplates catalog 1\n1\tuser <word> left\n2\t\n3\t  took <int>\\r\nend\n"

test "a catalog is written as it was read" {
  expect read(sample).size == 3
  expect write(read(sample)) == sample.bytes
  expect read(write([])).is_empty()
}

test "a catalog that was given CR LF line endings means the same" {
  expect read(sample.replace("\n", "\r\n")) == read(sample)
}

test "any catalog means the same after an editor has trimmed its lines" (
  lines: List<List<Scrap>>,
  has_crlf: Bool,
) {
  file = commands.learn(log_of(lines), none).catalog
  ending = if has_crlf { "\r\n" } else { "\n" }
  expect read(file.lines().flat_map(line => concat([line.trim_end(), ending]))) == read(file)
}

test "a catalog that was cut short is refused" {
  expect read(sample.bytes[..each(0..sample.size - 1)]) fails Damage { .. }
}

test "damage is reported with its line" {
  expect read("Jan 6 hello\nend\n") fails Damage { line_number: 1, .. }
  expect read(sample.replace("2\t\n", "")) fails Damage { line_number: 3, .. }
  expect read(sample.replace("<int>", "<float>")) fails Damage { line_number: 4, .. }
}

test "whatever can be read can be saved again" (scraps: List<Scrap>) {
  templates = read(concat([header, "\n1\t", line_of(scraps), footer])) catch _ { return }
  expect read(write(templates)) == templates
}

const with_forgotten =
  "logtemplates catalog 1\nforgotten 1\ta <int>\nforgotten 2\t\n3\tforgotten 3\nend\n"

test "a forgotten template keeps its line, even a blank one that an editor has trimmed" {
  templates =
    read(with_forgotten.replace("2\t", each("2\t", "2")).replace("\n", each("\n", "\r\n")))
  expect templates.map(template => template.is_forgotten) == [true, true, false]
  expect write(templates) == with_forgotten.bytes
}

test "a forgotten template's line can be damaged like any other" {
  line = each("forgotten 2\ta", "forgotten\ta", "forgotten1\ta", "forgot 1\ta", "forgotten 1\t<a>")
  expect read("{header}\n{line}\n{footer}\n") fails Damage { line_number: 2, .. }
}
