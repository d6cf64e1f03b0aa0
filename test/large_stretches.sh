#!/bin/sh
# Runs large logs with quoted text and lists through each command of the built program, $PROGRAM.
set -eu

# Learns a log, checks how many templates it has, and checks that it rebuilds and compares as equal.
check() {
  "$PROGRAM" learn "$1" --catalog "$1.catalog" --records "$1.records" > report
  tail -n 1 report | grep -F "Templates: $2 new," || { tail -n 1 report; exit 1; }
  "$PROGRAM" rebuild --catalog "$1.catalog" --records "$1.records" | cmp - "$1"
  "$PROGRAM" compare "$1" --catalog "$1.catalog" | grep -F " 0 new, $2 seen again, 0 gone."
}

# This spells a number in letters, so that it doesn't look like data.
name='function name(n, s) { do { s = s substr("jkqvwxyz", n % 8 + 1, 1); n = int(n / 8) } while (n); return s }'

# 200,000 lines of two messages, where most of the quoted text has never been seen before.
awk "$name"' BEGIN {
  for (i = 0; i < 100000; i++) {
    printf "search for \"%s", name(i)
    for (j = i % 5; j > 0; j--) printf " %s", name(i + j)
    printf "\" found %d results\nreindexed items [%d", i, i
    for (j = i % 9; j > 0; j--) printf ", %d", j
    print "]"
  }
}' > shop
check shop 2

# Four lines with 20,000 quotes and lists each, and two that open 100,000 and close none.
awk 'BEGIN {
  for (i = 0; i < 4; i++) {
    more = substr(",a,a,a", 1, 2 * i)
    for (j = 0; j < 20000; j++) printf "n said \"a%s\" to [a%s] ", more, more
    print ""
  }
  for (j = 0; j < 100000; j++) printf "[a, (b, "
  printf "\nn \""
  for (j = 0; j < 100000; j++) printf "n [ "
  print ""
}' > stretches
check stretches 3

# Ten slots against 100 lines of 2,000 words, half of which fit. The last word is an outcome in the
# others, so that only the whole search can refuse them. Each line is allowed a second.
slots='<text> a <text> a <text> a <text> a <text> a <text> a <text> a <text> a <text> b <text>'
printf 'logtemplates catalog 1\n1\t%s\nend\n' "$slots" > ten.catalog
awk 'BEGIN {
  for (i = 0; i < 100; i++) { for (j = 0; j < 1998; j++) printf "a "; print "b", (i % 2 ? "c" : "failed") }
}' > ten
timeout 100 "$PROGRAM" learn ten --catalog ten.catalog --records ten.records > report
tail -n 1 report | grep -F "Templates: 1 new, 1 seen again,"
"$PROGRAM" rebuild --catalog ten.catalog --records ten.records | cmp - ten
