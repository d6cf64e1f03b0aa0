# logtemplates

Finds the fixed sentences behind a log's lines. It saves a readable catalog of numbered templates, and a record file with each line's template number and values. For a later log, it reports which kinds of message are new and which are gone.

Build it with `stet build -o logtemplates`, and put it on your PATH.

```console
$ cat > monday.log <<END
Jan  4 09:00:01 sshd[311]: user ann logged in from 10.0.0.7
Jan  4 09:00:05 cache warmed in 120ms
Jan  4 09:02:44 sshd[340]: user bob logged in from 10.0.0.9
END
$ logtemplates learn monday.log --catalog app.catalog --records monday.records > /dev/null
$ cat app.catalog
logtemplates catalog 1
1	<month>  <int> <time> sshd[<int>]: user <word> logged in from <ip>
2	<month>  <int> <time> cache warmed in <quantity>
end
$ sed -n 2p monday.records
1	Jan	4	09:00:01	311	ann	10.0.0.7
$ logtemplates rebuild --catalog app.catalog --records monday.records | cmp - monday.log
$ cat > later.log <<END
Feb 16 11:30:00 disk /var is 97% full
Feb 16 11:30:09 sshd[77]: user cy logged in from fe80::1
END
$ logtemplates compare later.log --catalog app.catalog
new 3 (1 line): <month> <int> <time> disk <path> is <quantity> full
    line 1: Feb 16 11:30:00 disk /var is 97% full
gone 2: <month>  <int> <time> cache warmed in <quantity>
2 lines. Templates: 1 new, 1 seen again, 1 gone.
```

`compare` saves nothing. `learn` prints the same report, adds the new templates to the catalog and saves the records. A log named `-` is standard input. The exit code is 0 whether or not anything changed, 1 for a damaged or mismatched catalog or record file, and 2 for a wrong command line, a log in UTF-16, a number that `forget` refuses or a file that can't be read or saved. If their reader leaves early, as `| head` does, `compare` and `rebuild` end with 141.

`learn` and `compare` refuse a log that begins with the bytes FF FE or FE FF, which mark UTF-16, as PowerShell may save it. They print no report and touch no file. Convert it to UTF-8, as in `iconv -f UTF-16 -t UTF-8 app.log | logtemplates compare - --catalog app.catalog`. **UTF-16 without that mark isn't noticed,** and its errors can fall in slots. Records that an earlier version saved for such a log still rebuild.

A catalog or record file that `learn` creates has mode 600, so no other user can read it, whatever the log's mode and also when the log is standard input. A file that already exists keeps its permissions, so a catalog that you've shared by `chmod` stays shared. Files that an earlier version left readable stay so until you `chmod` them.

## Templates
A line is split into words and punctuation. It fits a template if each of those matches, whatever the spacing. A slot holds one word, except for `<text>` and `<list>`, which the next section describes. Grouping is a heuristic, which NOTES.md describes.

Byte-order marks (the bytes EF BB BF) that begin a line are no part of its message. The line is grouped, matched and reported as if they weren't there, and `rebuild` gives them back. Anywhere else, even after a space, one is a word or part of a word.

The types of slot are `int`, `number`, `quantity` (12ms), `hex`, `uuid`, `ip`, `date`, `time`, `timestamp`, `month`, `weekday`, `url`, `path`, `email`, `value` (any of those, or another word with a digit), `word`, `text` and `list`.

The severities are TRACE, DEBUG, INFO, NOTICE, WARN, WARNING, ERR, ERROR, CRIT, CRITICAL, ALERT, FATAL, PANIC and SEVERE, in capitals. One is a word of its own, which no slot holds, when it:
- stands alone, or next to a colour code. A colour code (the escape byte, `[`, any digits and semicolons, `m`) is one mark, wherever it stands.
- begins a word and `:` or `/` follows, as in `ERROR:api:GET` or `[ERROR/Worker-2]`.
- ends a word after `.`, as in `shop.ERROR:`, unless that word is a path or a URL.

The joining character is a mark, and the rest of the word can still vary, as in `INFO:web:<ip>`. **Other spellings, such as `daemon.err`, `E0106` or `app:ERROR:db`, may still fall in a slot,** and then an error can share a template with a healthy line. So may a severity that directly follows a byte-order mark later in a line.

A slot also refuses a severity or an outcome, such as `failed`, that's disguised in one of these ways. The whole word is then fixed text.
- JSON escapes (`\n`, `\r`, `\t` or the backslash of `\"`) end the word, as in `failed.\r\n` or `shop.ERROR\"` in Docker's logs. A slot refuses what it would without them, and still takes `queued\n`. **An escape elsewhere in a word, as in `\nERROR`, or `\u001b`, may still hide an error.**
- It's next to `ESC(B` or `ESC[K`, where ESC is the escape byte, as `tput sgr0` and `grep --color` print them. A slot refuses what it would next to a colour code. **Other terminal codes, such as `ESC[2K`, may still hide an error.**

A template that was saved with such a word in a slot no longer gets that line. It keeps its other lines, and still rebuilds its old records.

You can add a template by hand, with the next number. Don't change or remove one, since records depend on it. Use `forget` to be rid of one. Its slots have to match the line's words: `10.0.0.1:80` is one word, which fits `<ip>` and not `<ip>:<int>`. Your editor may trim any white space from the ends of the catalog's lines, or save it with CRLF. Earlier versions left a space such as U+3000 or U+00A0 unescaped there, so have `learn` or `forget` save an older catalog before you trim it. Both files escape with `\\`, `\t`, `\r`, `\n`, `\s` (a space), `\<` and `\xHH`. In a record, a field such as `[3]\s\s` gives the spacing after the third word, mark or slot, where that isn't the template's. The field for the spacing before the first one also holds the line's leading byte-order marks. Earlier versions didn't split off joined severities or colour codes. In a template that they would have split otherwise, `[3]` still counts as they did, and `{3}` counts as above.

The log is held in memory. A million typical lines (66 MB) take about 7 seconds and 250 MB. Joined severities can double the time. If half the lines have quoted text that no other has, the first `learn` takes about 11 seconds and 800 MB. A log in which no two lines are alike takes 60 to 300 times its size in memory, the more the shorter its words are.

Two unusual kinds of log take much longer. One has very wide lines that each stand out in another column: 1,200 lines of 1,200 words take about 70 seconds. The other has thousands of templates that begin alike but for which slots are `<word>`, and many lines that fit all those beginnings: 8,000 of each take about 30 seconds.

## Free text and lists
- `<text>` holds one or more words and marks, but never a severity. It may hold an outcome, as in `sign in`, but not as its only word. If `"`, `'`, `)`, `]` or `}` comes right after it in the template, it never holds that mark.
- `<list>` holds one or more words that `<word>` accepts, with a comma between each two.

What they hold isn't fixed text, so a narrower template still wins its lines. If a line fits in several ways, each slot from the left takes as little as it can. In a record, the value is one field with its inner spacing, and a `[` or `{` that begins it is escaped.

Only two kinds of stretch are ever learned as such slots, and only if the slot could hold them:
- Quoted text, from a `"` or `'` to the next of the same, becomes `<text>`. The opening quote has to follow spacing, and before that a word that has a letter and is neither data nor a severity, as in `search for "red shoes"`. A backslash may come right before it, as inside JSON, and the closing one is then part of the text. `<text>` refuses the same severities and lone outcomes between `\"` and `\"` as between plain quotes.
- What's between `[` and `]`, or `(` and `)`, becomes `<list>`.

That takes four different wordings, in lines that are otherwise alike enough to share a template. Saved templates count, and one that has the slot already is enough. Spacing makes no new wording, and neither does other data, so `[1, 2]` and `[3,4]` are one. Lines that slots of one word already give one template keep those slots. The template needs at least as many fixed words as `<word>`, `<text>` and `<list>` slots.

**A message that's wholly in quotes after a plain word can fall in a slot.** After four wordings, `worker said "disk full"` and `worker said "backup has failed"` both get `worker said "<text>"`, and no such message is reported as new again, unless it has a severity or is just an outcome.

Nothing else is guessed. A name or a reason without quotes gets a template for each length, and `"msg":"…"` and `msg="…"` never become one slot, since they often hold the message itself. If you know better, add a template by hand, with the next number and a tab. Either slot can stand wherever `<word>` could.

```console
$ cat > shop.catalog <<END
logtemplates catalog 1
1	Order <int> placed by <text>
2	payment <hex> failed: <text>
3	event=review msg="<text>"
end
END
$ cat > shop.log <<END
Order 8 placed by Jo "JJ" O'Brien
payment 0x1f failed: the card has expired
event=review msg="Runs small, but warm."
END
$ logtemplates compare shop.log --catalog shop.catalog
3 lines. Templates: 0 new, 3 seen again, 0 gone.
```

Fitting such a template takes time in proportion to its length times the line's, at worst. Ten such slots against 2,000 words take about 0.01 seconds. With a thousand other slots among them, it can be 2 seconds.

## Forgetting templates
`forget NUMBER... --catalog FILE` stops templates from being used. From then on they get no lines, aren't reported or counted, and are no evidence of what varies. A line that one would have won goes to the best of the others, or else is reported as new, under the next number.

To forget every template that a report calls gone, as in the first example:

```console
$ logtemplates compare later.log --catalog app.catalog > report
$ logtemplates forget $(sed -n 's/^gone \([0-9]*\):.*/\1/p' report) --catalog app.catalog
forgot 2: <month>  <int> <time> cache warmed in <quantity>
$ cat app.catalog
logtemplates catalog 1
1	<month>  <int> <time> sshd[<int>]: user <word> logged in from <ip>
forgotten 2	<month>  <int> <time> cache warmed in <quantity>
end
```

Read the report first, since a message that's only rare is gone from most logs too. If any number isn't a template's, or is already forgotten, `forget` names it, changes nothing and exits with 2. It also exits with 2 if it's given no number, as here when nothing is gone.

A forgotten template keeps its line in the catalog, so that old records still rebuild. Don't remove that line, and count it when you add a template by hand: the next number here is 3. Earlier versions refuse a catalog that has such a line.

## What's proved and what's tested
Proved, for every run that finishes:
- Splitting a line into words loses no byte, and any template that fits a line gives it back exactly from its values and spacing.
- The rules for splitting haven't changed. The code agrees with a frozen copy of today's rules and of the earlier versions', in src/current_rules.stet and src/former_rules.stet.
- Each line gets the template with the most fixed text, of those that fit it and aren't forgotten. A tie goes to the lower number.
- A template is new exactly if it gets a line that no saved one fits. A saved one is gone exactly if no line gets it, unless it's forgotten.
- A forgotten template gets no line, and is never gone or new.
- From the same log and catalog, `compare` makes the same report as `learn`.
- `learn` keeps every saved template's number, words, slots and spacing, and whether it's forgotten.
- Unless the catalog is damaged, `forget` goes ahead exactly if every number belongs to a template that isn't forgotten yet. It marks those as forgotten, and changes nothing else. It saves at most once, and only then prints its `forgot` lines.
- Byte-order marks before any of a log's lines change neither the report nor the catalog. A last line of nothing but those marks is only tested.
- No slot holds a severity that has been split off as a word of its own, and lines that fit one template have the same such severities in the same places.
- The same goes for a word that has been found to disguise a severity, and no slot of one word holds one that has been found to disguise an outcome. Finding those words is only tested.
- No word is left with a severity at its start before `:` or `/`, or at its end after `.`, unless that ends a path or a URL.
- `<text>` and `<list>` never hold the quote or bracket that comes right after them in the template. If their rules allow a line to fit, the search finds a way.
- Nothing is saved until `--records` has been checked against the log and the standard streams. The records are saved after the catalog, and a file that `learn` finds in their place is checked before it's replaced. Finding that file, and what the checks refuse, are only tested.
- No log that begins with a UTF-16 mark is learned or compared. The message, the exit code, that no file is touched and that other logs are taken are only tested.
- `compare` and `rebuild` write no file, and `forget` writes only the catalog.

Those proofs have four gaps:
- **They don't show that an error can never hide in a slot.** That a severity between spaces, marks or colour codes is split off is only tested. One that stays inside a longer word can fall in a slot. "Templates" above says where that can still happen.
- Which lines a template fits is mostly only tested. That includes the words that each type of slot accepts, the rest of what `<text>` and `<list>` may hold, and that each takes as little as it can.
- If a template fits a line only as earlier versions split it, the rules on severities and closing marks are only tested.
- The proofs are about what the program works out, and not about reading or writing it. Reading a catalog's templates and which are forgotten, writing each line's number in its record, wording and printing a report, and saving the catalog that was worked out are only tested.

Checked on every run:
- Every line has a template.
- Before anything is saved, the new catalog has to read back as the same templates, and `learn` rebuilds the whole log from the records.
- `rebuild` prints nothing unless its result has the original's checksum.

Only tested:
- How lines are grouped, slots are typed and a stretch becomes `<text>` or `<list>`, against a plain statement of the rules in NOTES.md.
- That files from earlier versions and from this one still rebuild, and that their templates keep their lines. src/saved/ has a set of each.
- That a forgotten template is no evidence, isn't counted in the report's last line, and still rebuilds its old records.
- That a catalog means the same after an editor has trimmed its lines, and that no white space ends a saved line, but for the blank line's tab.
- That new files are private, even while they're being saved, and that others keep their permissions.
- The refusal to overwrite other files, and what happens in a crash or when runs overlap.
