# Notes

## Open questions
None.

## Rules that must always hold
1. I get my log back byte for byte from the catalog and the records, whatever its spacing, line endings, byte-order marks or encoding, and whatever its slots hold. That covers every log that isn't refused as UTF-16.
2. A saved template keeps its number and its text, even once it's forgotten, so my old records still rebuild with a later catalog or a later version of the program.
3. Each line gets the template with the most fixed text of those that fit, and a tie goes to the lower number. A message that none fits is reported as new, a template that no line got is reported as gone, and nothing else is. A forgotten template takes no part in any of this.
4. If the records are damaged, or the catalog is the wrong one, I get an error and not a wrong log.
5. A crash, a mistyped file name or a second run at the same time never costs me my log or my catalog.
6. No slot of any type holds a severity that's written in one of the ways below, so lines that differ in one never share a template. The one exception is a template that spells out the severity, but doesn't tell a code or an escape from what only resembles one. So `\x1b[KERROR` also gets `\x1b[ KERROR`, and an older `INFO \x1b[<int>;mERROR` gets both `1;mERROR` and `-1;mERROR`. All those lines say ERROR.
7. `<text>` and `<list>` never run past the quote or bracket that closes them.
8. A line gets the same template with byte-order marks at its start as without them.
9. No other user can read a file that `learn` creates, even while it's being saved.
10. `forget` forgets all the templates that I name or none of them, and never any other.
11. Trimming white space from the line ends of a newly saved catalog never changes its meaning.

## Other rules
### Lines and words
- Only a line feed ends a line, so each line of a stack trace is a message of its own.
- Byte-order marks that begin a line are left out of its report, and a last line of nothing else is a blank line. Anywhere else, even after a space, one is a word or part of a word.
- A slot has to stand for a whole word. `10.0.0.1:80` is one, which fits `<ip>` and not `<ip>:<int>`.
- A word is a path or a URL if a slot of that type accepts it. It keeps its query, and is data even if that ends in `=`, as in `/a?t=YQ==`.
- A colour code (the escape byte, `[`, any digits and semicolons, `m`) is one mark, wherever it stands.
- Fixed text is counted in characters, with punctuation, and without spacing or what any slot holds. In a word that isn't UTF-8, each byte is a character.

### Severities and outcomes
- The severities are TRACE, DEBUG, INFO, NOTICE, WARN, WARNING, ERR, ERROR, CRIT, CRITICAL, ALERT, FATAL, PANIC and SEVERE, in capitals. Written otherwise, they're outcomes, like `failed`, `out` and the others in src/meanings.stet. An outcome only counts as a whole word, so a slot holds `job-failed`.
- A severity is a word of its own if it stands alone or beside a colour code, begins a word before `:` or `/`, or ends a word after `.`. A path or a URL keeps its ending, so `/var/app.ERROR` and the path in `to:./app.ERROR` stay whole, but `logs/app.ERROR` is split.
- The joining character is a mark, and the rest of the word can vary, as in `INFO:web:<ip>`. The slash in `INFO / 5` is a path, so that doesn't share a template with `INFO/5`.
- A word may be disguised by JSON escapes at its end (`\n`, `\r`, `\t` or the backslash of `\"`, with any number of backslashes), or by `ESC(B` or `ESC[K` beside it. A slot refuses what it would without the escapes, or beside a colour code, so it takes `queued\n` but not `failed.\r\n`.
- A word that disguises a severity or an outcome is fixed text as a whole, even if it looks like data. So `INFO:web:10.0.0.1` after `ESC[K` can't vary.
- The last letter of `ESC(B` or `ESC[K` is part of the word after it, so `Kmail` is a slot's value. It also makes a name of a path or a number, so `K/a.ERR` and `B1:ERR` are split there, though `K/a.ERR\n` still counts as a path.

### Slots
- A slot of one word holds no mark. `<list>` holds one or more words that `<word>` accepts, with a comma between each two.
- `<text>` holds one or more words and marks, and an outcome unless that's its only word. Escapes alone, and the pieces of `ESC(B` and `ESC[K`, count as marks there, so it holds `\"\"` but not `\"failed \"`.
- A `"`, `'`, `)`, `]` or `}` closes `<text>` or `<list>` if it comes next in the template, with or without spacing.
- A `<text>` that a quote closes also refuses a severity or a lone outcome before a backslash that's no JSON escape, as in `\'ERROR\'`.
- If a line fits in several ways, each slot from the left takes as little as it can. Ten slots against 2,000 words take under a second, fit or not.

### Grouping
- A word that looks like data (any type but `word`) is always a slot, even if it never varies, and so is a name such as `ssh2`. A slot gets the narrowest type that accepts all its values.
- Other words become slots if the lines have the same length and punctuation, and the template keeps more fixed words than `<word>`, `<text>` and `<list>` slots. Equally many will do once four wordings have been seen. Two `<word>` slots are never side by side.
- Two kinds of stretch can become a slot, if the slot could hold them. Quoted text, from a `"` or `'` to the next of the same, becomes `<text>`, and what's between `[` and `]` or `(` and `)` becomes `<list>`. Brackets and other quotes within quoted text are part of it, even if no slot could hold it.
- An opening quote follows spacing, and before that a word that has a letter, of any alphabet, and is neither data nor a severity, disguised or not. A backslash may come right before it, as inside JSON, and the closing one is then part of the text.
- A stretch's four wordings have to be among lines that would share a template if their stretches were the same, and that slots of one word don't already give one template. Spacing makes no new wording, and neither does one word of data in place of another.
- If a stretch's slot would leave too few fixed words, the lines are divided, and each part needs four wordings of its own. So `ann said "…"` and `bob said "…"` never get `<word> said "<text>"`, and `ann said "<text>"` takes four wordings from ann.
- A saved template is evidence of what varies, unless it's forgotten: with `user ann left` saved, `user bob left` adds `user <word> left`. It counts as one wording in place of its lines, or as four if it already has the stretch's slot.
- A template is only added if it wins a line that no saved one fits, so a line that almost fits gets a new, wider one. New ones are numbered in the order of their groups' first lines. A forgotten template's text may be learned again, under a new number.

### Older templates
- Earlier versions didn't split off joined severities or colour codes. A template whose slots hold pieces of colour codes, such as `\x1b[<quantity> INFO\x1b[<quantity> ping`, keeps its lines in any colour. It gets no line that lacks a severity as a word of its own, or whose severity or outcome would fall in a slot. A `<text>` or `<list>` in it holds no piece of a colour code.
- A catalog doesn't say which templates are older, so one that's learned today from `\x1b[2K INFO done` also gets `\x1b[32m INFO done`.

### Files
- Both files escape with `\\`, `\t`, `\r`, `\n`, `\s` (a space), `\<` and `\xHH`. Any white space that ends a template is escaped, in reports too. `learn` and `forget` rewrite a template that was added by hand with these escapes.
- A catalog may have CRLF line endings. A line with the right number and nothing else is the blank line's template, and gets its tab back when it's saved. A wrong number is refused, and so is any text after the number with no tab between, even a space.
- In a record, each value is one field with its inner spacing, and a `[` or `{` that begins it is escaped.
- A field such as `[3]\s\s` gives the spacing after the third word, mark or slot, where that isn't the template's, and `[0]` also holds leading byte-order marks. If earlier versions would have split the template otherwise, `[3]` counts as they did, and `{3}` as today.

### Commands
- `learn` starts a catalog if the file is missing, and `compare` and `forget` refuse. All three refuse an empty file, which may be a damaged catalog.
- A log in UTF-16 is refused before the catalog's contents are checked, with no report and no file touched.
- `--records` replaces an earlier record file or an empty file without asking. It never replaces the log or any other file.
- The records may go to a pipe of their own, as with `>(gzip > r.gz)`. The file or pipe that is standard input or output is refused before anything is saved.
- If the records can't be saved, the catalog has still grown and the report is printed.
- If their output can't be printed, `learn` and `forget` still save. The exit code is then 2, or 0 if their reader only left early, as `| head` does. `compare` and `rebuild` end with 141 in that case.
- `forget` needs at least one number, and refuses any that isn't a template's or is already forgotten. It names each on a line of its own, unless it reports a damaged catalog instead. A report's last line doesn't count forgotten templates.
