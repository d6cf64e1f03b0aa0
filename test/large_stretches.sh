#!/bin/sh
# Runs large logs with quoted text and lists through each command of the built program, $PROGRAM.
set -eu
. "$(dirname "$0")/helpers.sh"

# 200,000 lines of two messages, where most of the quoted text has never been seen before.
awk "$name"' BEGIN {
  for (i = 0; i < 100000; i++) {
    printf "search for \"%s", name(i)
    for (j = i % 5; j > 0; j--) printf " %s", name(i + j)
    printf "\" found %d results\nreindexed items [%d", i, i
    for (j = i % 9; j > 0; j--) printf ", %d", j
    print "]"
  }
}' > shop
check shop 2

# Four lines with 20,000 quotes and lists each, and two that open 100,000 and close none.
awk 'BEGIN {
  for (i = 0; i < 4; i++) {
    more = substr(",a,a,a", 1, 2 * i)
    for (j = 0; j < 20000; j++) printf "n said \"a%s\" to [a%s] ", more, more
    print ""
  }
  for (j = 0; j < 100000; j++) printf "[a, (b, "
  printf "\nn \""
  for (j = 0; j < 100000; j++) printf "n [ "
  print ""
}' > stretches
check stretches 3

# Ten slots against 100 lines of 2,000 words, half of which fit. The last word is an outcome in the
# others, so that only the whole search can refuse them. Each line is allowed a second.
slots='<text> a <text> a <text> a <text> a <text> a <text> a <text> a <text> a <text> b <text>'
printf 'logtemplates catalog 1\n1\t%s\nend\n' "$slots" > ten.catalog
awk 'BEGIN {
  for (i = 0; i < 100; i++) { for (j = 0; j < 1998; j++) printf "a "; print "b", (i % 2 ? "c" : "failed") }
}' > ten
timeout 100 "$PROGRAM" learn ten --catalog ten.catalog --records ten.records > report
tail -n 1 report | grep -F "Templates: 1 new, 1 seen again,"
"$PROGRAM" rebuild --catalog ten.catalog --records ten.records | cmp - ten
