# Notes

## Open questions
- **Should a saved template that spells out a leading byte-order mark count as evidence of what varies?** It does, like any other. If `Starting job <int> now` was only ever saved with the mark, its lines now get `<word> job <int> now`, which is wider than a new catalog would give them. No severity or outcome can fall in that slot.

## Rules that must always hold
1. I get my log back byte for byte from the catalog and the records, whatever its spacing, line endings, byte-order marks or encoding.
2. A saved template keeps its number and its text, so my old records still rebuild byte for byte with a later catalog or a later version of the program.
3. When several templates fit a line, the one with the most fixed text wins. A tie goes to the lower number.
4. A message that the catalog doesn't fit is reported as new, and every template in the catalog that no line of this log got is reported as gone. Nothing else is.
5. If the records are damaged, or the catalog is the wrong one, I get an error and not a wrong log.
6. A crash, a mistyped file name or a second run at the same time never costs me my log or my catalog.
7. Lines that differ in a severity never share a template, if it's written in one of the ways that README.md lists. The one exception is a slot that holds a piece of a colour code, which doesn't tell that from what only resembles one. So an older `INFO \x1b[<int>;mERROR` gets both `1;mERROR`, where ERROR is a severity, and `-1;mERROR`, where it's part of a word. Both lines say ERROR.
8. A line gets the same template with byte-order marks at its start as without them.
9. No other user can read a file that `learn` creates, even while it's being saved.

## Other rules
- Fixed text is counted in characters, with punctuation and without spacing. In a word that isn't UTF-8, each byte is a character.
- Only a line feed ends a line, so each line of a stack trace is a message of its own.
- A last line that has only byte-order marks, and no line feed, is a blank line.
- A saved template that spells out a leading byte-order mark no longer gets the lines that it was made for, so it's reported as gone. It still rebuilds its old records.
- A word that looks like data (any type but `word`) is always a slot, even if it never varies, so that a new date doesn't make every message new. That includes names such as `ssh2`.
- A slot gets the narrowest type that accepts all its values.
- No slot holds a mark, or a whole word for a severity or an outcome, such as `ERROR`, `failed` or `out` (src/kinds.stet lists them). Inside a longer word, as in `daemon.err` or `job-failed`, one may still fall in a slot.
- A word is a path or a URL if a slot of that type accepts it. So `/var/app.ERROR` and the path in `to:./app.ERROR` stay whole, but `logs/app.ERROR` is split.
- A path or a URL keeps its query, and is data even if that ends in `=`, as in `/a?t=YQ==`. A saved template that spells out such a word still fits its lines.
- The slash in `INFO/5` is a mark, and the one in `INFO / 5` is a path, so those lines don't share a template. Spacing around a joining `:` or `.` doesn't matter, as with any mark.
- A template that was saved before joined severities and colour codes were split off keeps its lines if it spells out their severity. One that hid it in a slot is reported as gone, and still rebuilds its old records.
- An older template whose slots hold pieces of colour codes, such as `\x1b[<quantity> INFO\x1b[<quantity> ping`, keeps its lines in any colour if it spells out their severity. It doesn't get a line that has no severity, or one whose severity or outcome would fall in a slot.
- A catalog doesn't say which templates are older, so one that's learned today from `\x1b[2K INFO done` also gets `\x1b[32m INFO done`.
- A line that almost fits a saved template gets a new, wider one, which is reported as new.
- Other words become slots if the lines have the same length and punctuation, and the template keeps more fixed words than `<word>` slots. Equally many will do once four wordings have been seen. Two `<word>` slots are never side by side.
- Saved templates count as evidence of what varies: with `user ann left` saved, `user bob left` adds `user <word> left`.
- A template is only added if it wins a line that no saved one fits. New ones are numbered in the order of their groups' first lines.
- `learn` starts a catalog if the file is missing, and `compare` refuses. Both refuse an empty file, which may be a damaged catalog.
- `learn` writes a template that was added by hand with its own escapes, such as `\t` for a tab. It means the same.
- A catalog line that has the right number and nothing else is the blank line's template, and `learn` writes its tab back. A wrong number is refused, and so is any text after the number with no tab between, even a space.
- `--records` replaces an earlier record file or an empty file without asking. It never replaces the log or any other file.
- The records may go to a pipe of their own, as with `>(gzip > r.gz)`. The file or pipe that is standard input or output is refused before anything is saved.
- If the records can't be saved, the catalog has still grown and the report is printed. If the report can't be printed, both files are still saved.
