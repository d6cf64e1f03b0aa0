# Reviews

## 2027-01-07, at 2c91799
Two bugs. In each, an error gets a healthy line's template, and the report says that nothing is new.

### 1. Inside JSON, `<text>` holds a severity or a lone outcome that's next to a stop
```sh
printf '{"msg":"worker said \\"%s\\""}\n' 'all good' 'cache is warm' ready 'queue drained now' > a.log
printf '{"msg":"worker said \\"%s\\""}\n' 'disk ERROR.' 'PANIC!' shop.ERROR Failed. > b.log
logtemplates learn a.log --catalog 1.catalog --records 1.records
logtemplates compare b.log --catalog 1.catalog
```
**Right answer:** all four lines of b.log are new, as they are outside JSON (`worker said "disk ERROR."`). Rule 10 in NOTES.md says that `<text>` never holds a severity, and NOTES.md and the ticket say that a quoted `<text>` judges a word without the backslashes at its end. README.md says that such a message is still reported if it "has a severity or is just an outcome".

**What it did:** `4 lines. Templates: 0 new, 1 seen again, 0 gone.` All four got `{"msg":"worker said \\"<text>""}`. Without the stop, `disk ERROR` and `failed` are reported.

### 2. A severity next to a colour code falls in a slot, if another terminal code is on its other side
```sh
# These are the bytes that `tput bold` and `tput sgr0` print for an xterm.
printf '\033[1m%s\033(B\033[m sync is done\n' INFO WARN > a.log
printf '\033[1m%s\033(B\033[m sync is done\n' ERROR > b.log
logtemplates learn a.log --catalog 2.catalog --records 2.records
logtemplates compare b.log --catalog 2.catalog
```
**Right answer:** INFO and WARN get a template each, and the ERROR line is new. README.md says that a severity "next to a colour code" is a word of its own, which no slot holds, and rule 7 says that such lines never share a template.

**What it did:** it learned just `\x1b[1m<word>(B\x1b[m sync is done`, and then printed `1 line. Templates: 0 new, 1 seen again, 0 gone.` The output of `grep --color=always -E 'INFO|ERROR'`, which has `\x1b[K` before the word, also gives both severities one template. It takes lines in the same colour.

### For the owner to decide
The rules allow each of these, but each could hurt. In the first four, the later line was only counted as "seen again".
- **Logs that are wrapped in JSON, as Docker's are, can hide errors.** After `{"log":"backup job started\n"}` and `…finished\n"}`, `…failed\n"}` isn't new. After `\"level\":\"INFO\"` and `\"level\":\"DEBUG\"`, neither is `\"level\":\"ERROR\"`. After one line with `\u001b[32mINFO\u001b[0m`, neither is the same line with a red ERROR.
- **In a language without spaces, a whole sentence that has a digit is one `<value>`.** `10:00:00 登录成功，耗时12ms` (login succeeded) gives `<time> <value>`, which then gets `10:00:05 数据库连接失败，已重试3次` (database connection failed). README.md doesn't warn of this.
- **Other spellings of a severity,** as README.md warns. `E0106 sync is done` hides behind one line with `I0106`, and `daemon.err` behind `daemon.info` and `daemon.notice`.
- **A message that's wholly in quotes,** as README.md warns. `worker said "backup has failed"` hides behind four healthy wordings.
- **Records can be replaced by those of an empty log.** In `rebuild --catalog typo --records r | learn - --catalog new --records r`, `rebuild` fails and says so, but `learn` replaces r and exits with 0. If r was the only copy, a mistyped name has cost the log (compare rule 6).
- **README.md's recipe can forget a template that the log still fits.** With `payment <int> failed: <text>` added by hand, `compare` on `payment 12 failed: card expired` and `payment 1.5 failed: card expired` calls it gone, since an unsaved new template takes both lines. Nothing in the `gone` line tells that from a message that has stopped.

### Tried, with no bug found
- About 20,000 drawn sequences of `learn`, `compare`, `forget` and `rebuild`, on lines of marks, quotes, colour codes, byte-order marks and bad UTF-8. They began with no catalog, one written by hand, or one from the builds at 5c28e07 and dff0d24. Nothing panicked, every record file still rebuilt, and a log that had been learned had nothing new.
- `forget` with odd numbers, on missing catalogs and on another user's. Files cut short at every byte, dangling links, pipes, closed streams, a catalog and its records as a log, and `rebuild` piped into `learn`.
- 60 runs at once on one catalog, and 150 runs of `forget` with a kill set for a random moment. Each forgot both its templates or neither.
- 22 kinds of large or awkward log, of up to 43 MB. The slowest was README.md's 1,200 lines of 1,200 words, at 34 seconds. 200,000 rows of CSV with scattered nulls took 29 seconds and 3.4 GB, which is within what README.md says.
