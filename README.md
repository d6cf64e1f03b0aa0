# logtemplates

logtemplates tells you what an undocumented service prints, and when that changes. It finds the fixed sentences behind a log's lines, and saves them as a readable catalog of numbered templates. For a later log, it reports which kinds of message are new and which are gone. It also saves a record file with each line's template number and values, from which it rebuilds the log exactly.

## Getting started
Build it with `stet build -o logtemplates`, and put it on your PATH. Then learn one log, and compare a later one with it.

```console
$ cat > monday.log <<END
Jan  4 09:00:01 sshd[311]: user ann logged in from 10.0.0.7
Jan  4 09:00:05 cache warmed in 120ms
Jan  4 09:02:44 sshd[340]: user bob logged in from 10.0.0.9
END
$ logtemplates learn monday.log --catalog app.catalog --records monday.records
new 1 (2 lines): <month>  <int> <time> sshd[<int>]: user <word> logged in from <ip>
    line 1: Jan  4 09:00:01 sshd[311]: user ann logged in from 10.0.0.7
new 2 (1 line): <month>  <int> <time> cache warmed in <quantity>
    line 2: Jan  4 09:00:05 cache warmed in 120ms
3 lines. Templates: 2 new, 0 seen again, 0 gone.
$ sed -n 2p monday.records
1	Jan	4	09:00:01	311	ann	10.0.0.7
$ logtemplates rebuild --catalog app.catalog --records monday.records | cmp - monday.log
$ cat > later.log <<END
Feb 16 11:30:00 disk /var is 97% full
Feb 16 11:30:09 sshd[77]: user cy logged in from fe80::1
END
$ logtemplates compare later.log --catalog app.catalog
new 3 (1 line): <month> <int> <time> disk <path> is <quantity> full
    line 1: Feb 16 11:30:00 disk /var is 97% full
gone 2: <month>  <int> <time> cache warmed in <quantity>
2 lines. Templates: 1 new, 1 seen again, 1 gone.
```

`learn` adds the new templates to the catalog and saves the records, while `compare` prints the same report and saves nothing. A log named `-` is standard input. The files that `learn` creates are private (mode 600), and a file that already exists keeps its permissions.

The exit code is 0 whether or not anything changed. It's 1 for a damaged or mismatched catalog or record file, and 2 for a wrong command line, a refused log or number, or a file that can't be read or saved.

## Templates
A line is split into words and punctuation marks, and fits a template if each of those matches, whatever the spacing. If several templates fit, the one with the most fixed text wins.

Most slots hold one word. Their types are `int`, `number`, `quantity` (12ms), `hex`, `uuid`, `ip`, `date`, `time`, `timestamp`, `month`, `weekday`, `url`, `path`, `email`, `value` (any of those, or another word with a digit) and `word`. A `<text>` slot holds several words and marks, and a `<list>` holds words with commas between them. Those two are learned only for quoted text and for lists in brackets, once four wordings have been seen.

So that an error doesn't hide in a healthy line's template, no slot holds a severity such as `ERROR`, and no slot holds just an outcome such as `failed`. That covers `ERROR:api:GET`, `[ERROR/Worker-2]` and `shop.ERROR:`, and a word beside a colour code or before a JSON escape. [NOTES.md](NOTES.md) has the exact rules for this, for grouping and for the files.

You can add a template by hand, such as `Order <int> placed by <text>`. Put it before the catalog's `end` line, after the next number and a tab. Don't change or remove a template, since records depend on it.

## Forgetting templates
`forget` stops templates from getting lines or being reported. This forgets every template that the report above calls gone. Read the report first, since a message that's only rare is gone from most logs too.

```console
$ logtemplates compare later.log --catalog app.catalog > report
$ logtemplates forget $(sed -n 's/^gone \([0-9]*\):.*/\1/p' report) --catalog app.catalog
forgot 2: <month>  <int> <time> cache warmed in <quantity>
$ cat app.catalog
logtemplates catalog 1
1	<month>  <int> <time> sshd[<int>]: user <word> logged in from <ip>
forgotten 2	<month>  <int> <time> cache warmed in <quantity>
end
```

A forgotten template keeps its line and its number, so that old records still rebuild. The next number here is 3.

## What's proved and what's tested
These are proved, for every run that finishes:
- Splitting a line loses no byte, and any template that fits a line gives it back exactly from its values and spacing.
- Lines are split just as frozen copies of today's rules and of the earlier versions' say.
- Each line gets the template with the most fixed text, of those that fit it and aren't forgotten. A tie goes to the lower number.
- A template is new exactly if it gets a line that no saved one fits, and a saved one is gone exactly if no line gets it. A forgotten template gets no line, and is never new or gone.
- `compare` makes the same report as `learn`, and `learn` keeps every saved template as it was, under its number.
- Unless the catalog is damaged, `forget` goes ahead exactly if every number belongs to a template that isn't forgotten yet. It changes nothing else, saves at most once, and only then prints its `forgot` lines.
- Byte-order marks before a log's lines change neither the report nor the catalog.
- No word is left with a severity at its start before `:` or `/`, or at its end after `.`, unless that ends a path or a URL.
- No slot holds a severity that was split off, or a word that was found to disguise one, and lines that fit one template have the same such words in the same places. No slot of one word holds a word that was found to disguise an outcome.
- `<text>` and `<list>` never hold the quote or bracket that closes them. If their rules allow a line to fit, the search finds a way.
- Nothing is saved until `--records` has been checked against the log and the standard streams. The records are saved after the catalog, and a file that's found in their place is checked before it's replaced.
- No log that begins with a UTF-16 mark is learned or compared.
- `compare` and `rebuild` write no file, and `forget` writes only the catalog.

Every run checks that each line has a template. Before anything is saved, the catalog has to read back the same, and the records have to rebuild the log. `rebuild` prints nothing unless its result has the original's checksum.

Everything else is only tested, including these:
- **It isn't proved that an error can never hide in a slot.** Finding disguised words is only tested, and so is splitting off a severity between spaces, marks or colour codes. If a template fits a line only as earlier versions split it, so are the rules on severities and closing marks.
- The tests check which words each slot accepts, that each slot takes as little as it can, how lines are grouped, and that a forgotten template is no evidence and isn't counted.
- They check reading and writing the files and the report, including trimmed catalogs, a last line of only byte-order marks, and the files of earlier versions in src/saved/.
- They check which files and logs are refused, the files' permissions, and what happens in a crash or when runs overlap.

## Limits
An error or a new message can still hide in a slot in these ways:
- A severity may be spelled another way, as in `daemon.err`, `E0106` or `app:ERROR:db`, or directly follow a byte-order mark later in a line.
- A JSON escape may stand elsewhere than at a word's end, as in `\nERROR`, or be one such as `\u001b`. A terminal code may be other than a colour code, `ESC(B` or `ESC[K`, as `ESC[2K` is.
- `\'disk ERROR.\'` and `ERROR.:x` can fall in `<text>`.
- A message may be wholly in quotes after a plain word. Once `worker said "<text>"` is learned, `worker said "backup has failed"` isn't new.
- In a language without spaces, a sentence with a digit is one `<value>`, so different messages can share a template.
- UTF-16 isn't noticed if it lacks its mark, the bytes FF FE or FE FF. With the mark it's refused, so convert it first by `iconv -f UTF-16 -t UTF-8`.

Grouping is a heuristic. A name or a reason without quotes gets a template for each length, and `"msg":"…"` and `msg="…"` never become one slot, unless you add that template by hand.

Two things can cost you data:
- An empty log replaces the records like any other, even when it's empty because the command piped into `learn` failed.
- `compare` calls a template gone if a new one takes all its lines, so the recipe for `forget` can forget one that the log still fits.

The log is held in memory, and some logs are slow:
- A million typical lines (66 MB) take about 7 seconds and 250 MB, and joined severities can double the time. If half the lines have quoted text that no other has, the first `learn` takes about 11 seconds and 800 MB.
- A log in which no two lines are alike takes 60 to 300 times its size in memory, the more the shorter its words are.
- Very wide lines are slow if each stands out in another column. 1,200 lines of 1,200 words take about 70 seconds.
- Thousands of templates are slow if they begin alike but for which slots are `<word>`, and many lines fit all those beginnings. 8,000 of each take about 30 seconds.
- With hundreds of templates of 1,500 values saved, one short new line takes a minute or two to compare. So does learning 200,000 lines of 128 words that each vary a little, which also takes gigabytes.
- Fitting `<text>` or `<list>` takes time in proportion to the template's length times the line's, at worst. Ten such slots against 2,000 words take about 0.01 seconds, but with a thousand other slots among them it can be 2 seconds.

## Files from earlier versions
Earlier versions' records still rebuild, even where a slot holds what it now refuses, or the log was in UTF-16.
- A template that spells out its severity keeps its lines. One that hid a severity or a disguised outcome in a slot no longer gets those lines, and nor does one that spells out a leading byte-order mark. Such a template may be reported as gone.
- Have `learn` or `forget` save an older catalog before an editor trims its lines, since a space such as U+3000 or U+00A0 may be unescaped at a line's end.
- Files that an earlier version left readable stay so until you `chmod` them.
- Earlier versions refuse a catalog that has a forgotten template.
