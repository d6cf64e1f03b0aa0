import ./samples { catalog_of }
import ./tokens

test "new templates come with a count and an example, and then the ones that are gone" {
  catalog = catalog_of(["a", "b <int>", "c", "d <int>", "e <word>"])
  lines = tokens.lines("e x\u{1b}y\nd 1\r\nc\nd 2\n")
  expect write(Changes.of(catalog.templates[..3], [5, 4, 3, 4]), catalog, lines).utf8_lossy() == """
    new 4 (2 lines): d <int>
        line 2: d 1
    new 5 (1 line): e <word>
        line 1: e x\\x1by
    gone 1: a
    gone 2: b <int>
    4 lines. Templates: 2 new, 1 seen again, 2 gone.

    """
}

test "in an empty log, everything is gone" {
  catalog = catalog_of(["a"])
  expect write(Changes.of(catalog.templates, []), catalog, []).utf8_lossy()
    == "gone 1: a\n0 lines. Templates: 0 new, 0 seen again, 1 gone.\n"
}
