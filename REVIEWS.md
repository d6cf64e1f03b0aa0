# Reviews

## 2027-01-07, at 2c91799
Two bugs. In each, an error gets a healthy line's template, and the report says that nothing is new.

### 1. Inside JSON, `<text>` holds a severity or a lone outcome that's next to a stop
```sh
printf '{"msg":"worker said \\"%s\\""}\n' 'all good' 'cache is warm' ready 'queue drained now' > a.log
printf '{"msg":"worker said \\"%s\\""}\n' 'disk ERROR.' 'PANIC!' shop.ERROR Failed. > b.log
logtemplates learn a.log --catalog 1.catalog --records 1.records
logtemplates compare b.log --catalog 1.catalog
```
**Right answer:** all four lines of b.log are new, as they are outside JSON (`worker said "disk ERROR."`). Rule 10 in NOTES.md says that `<text>` never holds a severity, and NOTES.md and the ticket say that a quoted `<text>` judges a word without the backslashes at its end. README.md says that such a message is still reported if it "has a severity or is just an outcome".

**What it did:** `4 lines. Templates: 0 new, 1 seen again, 0 gone.` All four got `{"msg":"worker said \\"<text>""}`. Without the stop, `disk ERROR` and `failed` are reported.

### 2. A severity next to a colour code falls in a slot, if another terminal code is on its other side
```sh
# These are the bytes that `tput bold` and `tput sgr0` print for an xterm.
printf '\033[1m%s\033(B\033[m sync is done\n' INFO WARN > a.log
printf '\033[1m%s\033(B\033[m sync is done\n' ERROR > b.log
logtemplates learn a.log --catalog 2.catalog --records 2.records
logtemplates compare b.log --catalog 2.catalog
```
**Right answer:** INFO and WARN get a template each, and the ERROR line is new. README.md says that a severity "next to a colour code" is a word of its own, which no slot holds, and rule 7 says that such lines never share a template.

**What it did:** it learned just `\x1b[1m<word>(B\x1b[m sync is done`, and then printed `1 line. Templates: 0 new, 1 seen again, 0 gone.` The output of `grep --color=always -E 'INFO|ERROR'`, which has `\x1b[K` before the word, also gives both severities one template. It takes lines in the same colour.

### For the owner to decide
The rules allow each of these, but each could hurt. In the first four, the later line was only counted as "seen again".
- **Logs that are wrapped in JSON, as Docker's are, can hide errors.** After `{"log":"backup job started\n"}` and `…finished\n"}`, `…failed\n"}` isn't new. After `\"level\":\"INFO\"` and `\"level\":\"DEBUG\"`, neither is `\"level\":\"ERROR\"`. After one line with `\u001b[32mINFO\u001b[0m`, neither is the same line with a red ERROR.
- **In a language without spaces, a whole sentence that has a digit is one `<value>`.** `10:00:00 登录成功，耗时12ms` (login succeeded) gives `<time> <value>`, which then gets `10:00:05 数据库连接失败，已重试3次` (database connection failed). README.md doesn't warn of this.
- **Other spellings of a severity,** as README.md warns. `E0106 sync is done` hides behind one line with `I0106`, and `daemon.err` behind `daemon.info` and `daemon.notice`.
- **A message that's wholly in quotes,** as README.md warns. `worker said "backup has failed"` hides behind four healthy wordings.
- **Records can be replaced by those of an empty log.** In `rebuild --catalog typo --records r | learn - --catalog new --records r`, `rebuild` fails and says so, but `learn` replaces r and exits with 0. If r was the only copy, a mistyped name has cost the log (compare rule 6).
- **README.md's recipe can forget a template that the log still fits.** With `payment <int> failed: <text>` added by hand, `compare` on `payment 12 failed: card expired` and `payment 1.5 failed: card expired` calls it gone, since an unsaved new template takes both lines. Nothing in the `gone` line tells that from a message that has stopped.

### Tried, with no bug found
- About 20,000 drawn sequences of `learn`, `compare`, `forget` and `rebuild`, on lines of marks, quotes, colour codes, byte-order marks and bad UTF-8. They began with no catalog, one written by hand, or one from the builds at 5c28e07 and dff0d24. Nothing panicked, every record file still rebuilt, and a log that had been learned had nothing new.
- `forget` with odd numbers, on missing catalogs and on another user's. Files cut short at every byte, dangling links, pipes, closed streams, a catalog and its records as a log, and `rebuild` piped into `learn`.
- 60 runs at once on one catalog, and 150 runs of `forget` with a kill set for a random moment. Each forgot both its templates or neither.
- 22 kinds of large or awkward log, of up to 43 MB. The slowest was README.md's 1,200 lines of 1,200 words, at 34 seconds. 200,000 rows of CSV with scattered nulls took 29 seconds and 3.4 GB, which is within what README.md says.

## 2027-01-07, second review, at 8672ce5
The code is the same as above, so those two bugs still stand. Here are four more.

### 1. In a UTF-16 log, severities and outcomes fall in slots
```sh
# Windows PowerShell 5 writes this encoding for `>`.
printf '10:00:00 %s nightly backup job %s\r\n' INFO started INFO finished WARN started | iconv -t UTF-16 > a.log
printf '10:00:00 %s nightly backup job %s\r\n' INFO started ERROR failed | iconv -t UTF-16 > b.log
logtemplates learn a.log --catalog 1.catalog --records 1.records
logtemplates compare b.log --catalog 1.catalog
```
**Right answer:** the ERROR line is new, as it is without `iconv`. Its severity stands alone, and rule 7 makes no exception for an encoding. Rule 1 takes logs in any encoding, and nothing says that the report needs a certain one. If UTF-16 isn't meant to work, the user has to be told.

**What it did:** `3 lines. Templates: 0 new, 2 seen again, 0 gone.`, with no warning. INFO, WARN and ERROR all fell in one `<word>`, and `started`, `finished` and `failed` in another. The log does rebuild.

### 2. Inside JSON, `<text>` holds a lone outcome that's in brackets or quotes, or before a space
```sh
printf '{"msg":"worker said \\"%s\\""}\n' 'all good' 'cache is warm' ready 'queue drained now' > a.log
printf '{"msg":"worker said \\"%s\\""}\n' '[FAILED]' '(timeout)' "'denied'" 'failed ' > b.log
logtemplates learn a.log --catalog 2.catalog --records 2.records
logtemplates compare b.log --catalog 2.catalog
```
**Right answer:** all four lines of b.log are new, as they are outside JSON (`worker said "[FAILED]"`). `<text>` holds no outcome as its only word, and a quoted one judges words without the backslashes at their ends. NOTES.md lets it hold the lone backslash of `\"\"`, but doesn't say that this lets an outcome in.

**What it did:** `4 lines. Templates: 0 new, 1 seen again, 0 gone.` This is close to the first review's bug 1, but no stop is involved, so check both after a fix.

### 3. One short new line takes minutes, once the catalog has wide templates
```sh
# 1,000 bulk inserts of 500 rows each (8 MB), where one value in 1,000 is NULL.
awk 'BEGIN { x = 1; for (i = 0; i < 1000; i++) { printf "INSERT INTO readings VALUES "
  for (j = 0; j < 1500; j++) { x = x * 16807 % 2147483647
    printf "%s%s%s", (j % 3 ? "" : "("), (x % 1000 ? x % 1000 : "NULL"), (j == 1499 ? ")\n" : j % 3 == 2 ? "), " : ", ") } } }' > sql.log
logtemplates learn sql.log --catalog 3.catalog --records 3.records | tail -n 1
time head -n 1 sql.log | logtemplates compare - --catalog 3.catalog | tail -n 1
time echo 'disk is full' | logtemplates compare - --catalog 3.catalog | tail -n 1
```
**Right answer:** both comparisons take about a second. README.md warns that a log of very wide lines is slow, which covers the 126 seconds of `learn`. But the last log is three words long, and resembles none of the 569 templates.

**What it did:** 0.8 seconds for the known line, and 104 seconds for `disk is full`. So one such log slows the later runs that have something new to report. With those templates forgotten, it takes 0.8 seconds again. After 20,000 hex dumps of 256 bytes each, the same line took 20 seconds and 1.2 GB.

### 4. Trimming the catalog's lines breaks old records, if a template ends in a full-width space
```sh
printf '10:00:00 処理終了\343\200\200\343\200\200\n' > a.log   # It's padded with U+3000.
logtemplates learn a.log --catalog 4.catalog --records 4.records
LC_ALL=C.UTF-8 sed -i 's/[[:space:]]*$//' 4.catalog
logtemplates rebuild --catalog 4.catalog --records 4.records
logtemplates compare a.log --catalog 4.catalog
```
**Right answer:** the log, and then nothing new or gone. README.md says "Your editor may trim the ends of the catalog's lines", and that the catalog then means the same.

**What it did:** `rebuild` exited with 1 ("the checksum differs") and didn't say which template had changed. `compare` said `1 new, 0 seen again, 1 gone`. It takes a tool that trims Unicode spaces, and not just spaces and tabs. A no-break space at a template's end is also saved unescaped.

### For the owner to decide
The rules allow each of these, but each could hurt.
- **One bad log bloats the catalog for good.** Truncating a log that's still being written, as logrotate's `copytruncate` does, can leave zero bytes at its start. With 20 MB of them before `Jan  7 10:00:00 cache is warm`, the catalog is 80 MB, and so is each report that calls that template gone. `forget` keeps the text. A gzipped log is also learned without a warning.
- **More spellings that hide an error.** `[pool-1/ERROR] sync is done` hides behind one line with `[pool-1/INFO]`, `*ERROR*` behind `*INFO*` and `*WARN*`, and `/usr/bin/backup=ERROR` behind one `/usr/bin/backup=ok`.
- **An apostrophe ends single-quoted text.** So `can't open 'kid's red coat' today` doesn't fit `can't open '<text>' today`, and such lines keep adding templates.
- **A catalog is refused as damaged if an editor adds a byte-order mark, or a blank line after `end`.** Nothing is lost, but the messages ("this isn't a catalog", "the catalog's last line should be "end"") contradict what the editor shows.
- **Lines needn't be very wide to be slow.** I stopped `learn` after 150 seconds on 200,000 lines of 128 words (131 MB), each word `fine` or, one time in 50, `slow`.

### Tried, with no bug found
- Four days of logs in each of seven everyday formats, such as sshd's, Apache's, Postgres's, logfmt and JSON.
- 12,000 drawn logs with quotes and lists, each also doubled, shuffled and with CRLF, and then followed by three later logs. No template had too few fixed words or two `<word>` slots side by side. Where no `<text>` or `<list>` was learned, the templates were those of the build at 3022b24. Shuffling changed the templates of nine logs, and in the one that I followed up, the cause was a tie.
- A log of 2.2 GB, which was learned in 34 seconds and 6.5 GB, and rebuilt exactly.
- File names that are 255 bytes long, aren't UTF-8 or begin with a dash. Catalogs and records through process substitution and other descriptors, and standard input closed or write-only.
- A catalog's owner, group and ACL are kept, and a folder's default ACL doesn't share new files. A template that's added by hand during `learn` is kept. A limit on file size leaves the old records whole.
