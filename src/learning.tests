import ./samples { Chatter, Format, Severity, catalog_of, chatter_log }

test "new templates are numbered after the saved ones, as they first appear" {
  var catalog = catalog_of(["gone for good", "took <int>"])
  expect learn(edit catalog, tokens.lines("b=1\ntook 5\na\nb=2")) == [3, 2, 4, 3]
}

test "a wider template doesn't take a saved template's lines" {
  var catalog = catalog_of(["user ann left"])
  expect learn(edit catalog, tokens.lines("user bob left\nuser ann left\n")) == [2, 1]
  expect catalog.templates == catalog_of(["user ann left", "user <word> left"]).templates
}

test "a new template with more fixed text takes a known line" {
  var catalog = catalog_of(["<word> <word> <int>"])
  expect learn(edit catalog, tokens.lines("added user 1\nadded user 1.5\n")) == [2, 2]
}

test "over several logs, each line gets its best template, and only new messages add one" (
  logs: [Chatter; 3],
) {
  var catalog = Catalog.new()
  for chatter in logs {
    log = chatter_log(chatter)
    lines = tokens.lines(log)
    saved = copy catalog.templates
    numbers = learn(edit catalog, lines)

    var newly_explained = Set<Size>()
    for at, line in lines {
      words = tokens.split(line)
      most = catalog.templates.filter(each => each.fits(words)).map(each => each.fixed_size()).max()
      expect catalog.templates.find_where(each => each.fits(words) and each.fixed_size() == most)
        == numbers[at] - 1
      if not saved.any(each => each.fits(words)) { newly_explained.add(numbers[at]) }
    }

    expect newly_explained.size == catalog.templates.size - saved.size

    // The same log again changes nothing.
    learned = copy catalog.templates
    expect learn(edit catalog, lines) == numbers and catalog.templates == learned
  }
}

test "lines that differ in a severity never share a template" (
  format: Format,
  logs: [List<Severity>; 2],
) {
  var catalog = Catalog.new(), severity_of = Map<Size, Severity>()
  for severities in logs {
    lines = severities.map(severity => format.line(severity))
    for at, number in learn(edit catalog, lines.map(line => line[..])) {
      expect severity_of.get_or_insert(number, severities[at]) == severities[at]
    }
  }
}
