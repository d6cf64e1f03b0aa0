# Notes

## Open questions
None.

## Rules that must always hold
1. I get my log back byte for byte from the catalog and the records, whatever its spacing, line endings, byte-order marks or encoding, and whatever its slots hold. That covers every log that isn't refused as UTF-16.
2. A saved template keeps its number and its text, even once it's forgotten, so my old records still rebuild byte for byte with a later catalog or a later version of the program. They do even where a slot holds what it now refuses, or the log is one that's now refused.
3. Of all the templates that fit a line and aren't forgotten, whichever slots they have, the one with the most fixed text wins. A tie goes to the lower number.
4. A message that the catalog doesn't fit is reported as new, and every template in the catalog that no line of this log got is reported as gone. Nothing else is. Forgotten templates count for neither.
5. If the records are damaged, or the catalog is the wrong one, I get an error and not a wrong log.
6. A crash, a mistyped file name or a second run at the same time never costs me my log or my catalog.
7. Lines that differ in a severity never share a template, if it's written in one of the ways that README.md lists. The one exception is a template that spells out the severity, but doesn't tell a code or an escape from what only resembles one. So an older `INFO \x1b[<int>;mERROR` gets both `1;mERROR`, where ERROR is a severity, and `-1;mERROR`, where it's part of a word. And `\x1b[KERROR` also gets `\x1b[ KERROR`. Both lines say ERROR.
8. A line gets the same template with byte-order marks at its start as without them.
9. No other user can read a file that `learn` creates, even while it's being saved.
10. A slot of several words (`<text>` or `<list>`) never holds a severity, or runs past the quote or bracket that closes it.
11. A forgotten template never gets a line of a later log, and is never reported as gone.
12. `forget` forgets all the templates that I name or none of them, and never any other.
13. Trimming white space from the line ends of a newly saved catalog never changes its meaning.

## Other rules
- Fixed text is counted in characters, with punctuation and without spacing. In a word that isn't UTF-8, each byte is a character.
- Only a line feed ends a line, so each line of a stack trace is a message of its own.
- A last line that has only byte-order marks, and no line feed, is a blank line.
- A saved template that spells out a leading byte-order mark no longer gets the lines that it was made for, so it's reported as gone. It still rebuilds its old records, and counts as evidence of what varies, like any other.
- A word that looks like data (any type but `word`) is always a slot, even if it never varies, so that a new date doesn't make every message new. That includes names such as `ssh2`.
- A slot gets the narrowest type that accepts all its values.
- No slot of one word holds a mark, or a whole word for a severity or an outcome, such as `ERROR`, `failed` or `out` (src/kinds.stet lists them). Inside a longer word, as in `daemon.err` or `job-failed`, one may still fall in a slot.
- `<text>` holds one or more words and marks, but no severity, and no outcome as its only word. Here a word such as `error`, which isn't in capitals, is an outcome. If `"`, `'`, `)`, `]` or `}` comes next in the template, with or without spacing, it never holds that mark.
- A `<text>` that a quote closes also refuses a bare severity or a lone outcome before a backslash that's no JSON escape, as in `\'ERROR\'`. `<word>` holds that.
- An escape that ends a word may have any number of backslashes, as JSON inside JSON does. So `failed\\n` and `ERROR\\\"` stay out of slots too.
- Escapes alone, and the pieces of `ESC(B` and `ESC[K`, count as marks in `<text>`, so it holds `\"\"` but not `\"failed \"`. `<word>` still holds them.
- A word whose escapes or codes disguise a severity or an outcome is fixed text as a whole, even if it looks like data. So `INFO:web:10.0.0.1` after `ESC[K` can't vary. If it has a severity, it opens no quoted text.
- The last letter of `ESC(B` or `ESC[K` is part of the word after it, so `Kmail` is a slot's value. `Kerr` and `Bin` are plain words anywhere else.
- `<list>` holds one or more words that `<word>` accepts, with a comma between each two.
- What `<text>` and `<list>` hold isn't fixed text. If a line fits in several ways, each slot from the left takes as little as it can.
- Ten such slots against a line of 2,000 words take under a second, fit or not.
- A word is a path or a URL if a slot of that type accepts it. So `/var/app.ERROR` and the path in `to:./app.ERROR` stay whole, but `logs/app.ERROR` is split.
- A path or a URL keeps its query, and is data even if that ends in `=`, as in `/a?t=YQ==`. A saved template that spells out such a word still fits its lines.
- The slash in `INFO/5` is a mark, and the one in `INFO / 5` is a path, so those lines don't share a template. Spacing around a joining `:` or `.` doesn't matter, as with any mark.
- A template that was saved before joined severities and colour codes were split off keeps its lines if it spells out their severity. One that hid it in a slot is reported as gone, and still rebuilds its old records.
- An older template whose slots hold pieces of colour codes, such as `\x1b[<quantity> INFO\x1b[<quantity> ping`, keeps its lines in any colour if it spells out their severity. It doesn't get a line that has no severity, or one whose severity or outcome would fall in a slot.
- If `<text>` or `<list>` is put in such a template by hand, it gets no line where that slot would hold a colour code or a piece of one.
- A catalog doesn't say which templates are older, so one that's learned today from `\x1b[2K INFO done` also gets `\x1b[32m INFO done`.
- A line that almost fits a saved template gets a new, wider one, which is reported as new.
- Other words become slots if the lines have the same length and punctuation, and the template keeps more fixed words than `<word>` slots. Equally many will do once four wordings have been seen. Two `<word>` slots are never side by side.
- Saved templates count as evidence of what varies: with `user ann left` saved, `user bob left` adds `user <word> left`.
- Two kinds of stretch can become a slot, if the slot could hold them: quoted text, and what's between `[` and `]` or `(` and `)`. The opening quote follows spacing and perhaps a backslash, and before that a word that has a letter, of any alphabet, and is neither data nor a severity. Brackets and other quotes within quoted text are part of it, even if no slot could hold it.
- Among lines that would share a template if their stretches were the same, a stretch becomes a slot once it has four wordings, unless slots of one word already give them all one template. Spacing makes no new wording, and neither does one word of data in place of another.
- A saved template counts as one of those wordings, in place of the lines that it fits. One that already has the slot there counts as four.
- `<text>` and `<list>` count as `<word>` slots in the rule on how many fixed words a template keeps.
- If a stretch has four wordings, but its slot would leave too few fixed words, the lines are divided, and each part needs four wordings of its own. So `ann said "…"` and `bob said "…"` never get `<word> said "<text>"`, and `ann said "<text>"` takes four wordings from ann.
- A forgotten template is no evidence of what varies, and doesn't count as a wording. Its number is never given out again, though its text may be learned again under a new one.
- A template is only added if it wins a line that no saved one fits. New ones are numbered in the order of their groups' first lines.
- `learn` starts a catalog if the file is missing, and `compare` and `forget` refuse. All three refuse an empty file, which may be a damaged catalog.
- `learn` and `forget` write a template that was added by hand with their own escapes, such as `\t` for a tab. It means the same.
- White space that ends a template is escaped in reports as it is in the catalog. Elsewhere in a template, a space such as U+3000 is written as it is.
- A log in UTF-16 is refused before the catalog's contents are checked.
- A catalog line that has the right number and nothing else is the blank line's template, and `learn` and `forget` write its tab back. A wrong number is refused, and so is any text after the number with no tab between, even a space.
- `--records` replaces an earlier record file or an empty file without asking. It never replaces the log or any other file.
- The records may go to a pipe of their own, as with `>(gzip > r.gz)`. The file or pipe that is standard input or output is refused before anything is saved.
- If the records can't be saved, the catalog has still grown and the report is printed. If the report can't be printed, both files are still saved.
- `forget` names every number that it refuses, each on a line of its own. A damaged catalog is reported in place of those.
- If the `forgot` lines can't be printed, the templates are still forgotten. As with `learn`, the exit code is then 2, or 0 if their reader only left early.
