# Notes

## Open questions
- **Disappeared since when?** The spec doesn't say. A template counts as gone if it's in the catalog and no line of this log gets its number. So it's listed on every run until it comes back, and not only on the first.
- **May a saved template widen?** The spec only says that it keeps its number. Here its text never changes either, since older record files depend on it. A line that almost fits gets a new, wider template, which is reported as new.
- **What if two templates have equally much fixed text?** The lower number wins, so that a tie never moves a line away from an older template.

## Rules that must always hold
1. I get my log back byte for byte from the catalog and the records, whatever its spacing, line endings or encoding.
2. A saved template keeps its number and its text, so my old records still rebuild with a later catalog.
3. When several templates fit a line, the one with the most fixed text wins.
4. A message that the catalog doesn't fit is reported as new, and a template that no line got is reported as gone. Nothing else is.
5. If the records are damaged, or the catalog is the wrong one, I get an error and not a wrong log.
6. A crash, a mistyped file name or a second run at the same time never costs me my log or my catalog.

## Other rules
- Fixed text is counted in characters, with punctuation and without spacing.
- Only a line feed ends a line, so each line of a stack trace is a message of its own.
- A word that looks like data (any type but `word`) is always a slot, even if it never varies, so that a new date doesn't make every message new. That includes names such as `ssh2`.
- A slot gets the narrowest type that accepts all its values.
- No slot holds punctuation, or a word for a severity or an outcome, such as `ERROR`, `failed` or `out` (src/kinds.stet lists them). So a failure never hides in the template of a success.
- Other words become slots if the lines have the same length and punctuation, and the template keeps more fixed words than `<word>` slots. Equally many will do once four wordings have been seen. Two `<word>` slots are never side by side.
- Saved templates count as evidence of what varies: with `user ann left` saved, `user bob left` adds `user <word> left`.
- A template is only added if it wins a line that no saved one fits. New ones are numbered in the order of their groups' first lines.
- `learn` starts a catalog if the file is missing, and `compare` refuses. Both refuse an empty file, which may be a damaged catalog.
- `--records` replaces an earlier record file or an empty file without asking. It never replaces the log or any other file.
- If the records can't be saved, the catalog has still grown and the report is printed. If the report can't be printed, both files are still saved.
