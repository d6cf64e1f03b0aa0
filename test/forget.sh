#!/bin/sh
# Forgets many templates with the built program, $PROGRAM, and in several runs at once.
set -eu
. "$(dirname "$0")/helpers.sh"

# Each of 100,000 lines gets a template of its own, and half of them are gone from the next log.
awk "$name"' BEGIN { for (i = 0; i < 100000; i++) print name(i), name(i), name(i) }' > first
awk 'NR % 2' first > second
"$PROGRAM" learn first --catalog catalog --records first.records > /dev/null
"$PROGRAM" compare second --catalog catalog > report

# This is README.md's way to forget all that a report calls gone.
timeout 60 "$PROGRAM" forget $(sed -n 's/^gone \([0-9]*\):.*/\1/p' report) --catalog catalog > forgot
sed -n 's/^gone /forgot /p' report | cmp - forgot
[ "$("$PROGRAM" compare second --catalog catalog)" = "50,000 lines. Templates: 0 new, 50000 seen again, 0 gone." ]

# If they come back, they're new, and the old records still rebuild.
"$PROGRAM" learn first --catalog catalog --records again.records > report
[ "$(tail -n 1 report)" = "100,000 lines. Templates: 50000 new, 50000 seen again, 0 gone." ]
for records in first.records again.records; do
  "$PROGRAM" rebuild --catalog catalog --records "$records" | cmp - first
done

# Eight runs each forget a template while eight others each add one, and no change is lost.
head -n 8 first | "$PROGRAM" learn - --catalog shared --records /dev/null > /dev/null
for number in 1 2 3 4 5 6 7 8; do
  "$PROGRAM" forget "$number" --catalog shared > /dev/null &
  awk -v n="$number" 'BEGIN { while (n--) printf "="; print "" }' |
    "$PROGRAM" learn - --catalog shared --records /dev/null > /dev/null &
done
wait
[ "$(grep -c '^forgotten [1-8]	' shared)" = 8 ]
[ "$("$PROGRAM" compare /dev/null --catalog shared | grep -c '^gone [0-9]*: =')" = 8 ]

# Lines that can't be printed are an error, but the template is still forgotten.
if [ -w /dev/full ]; then
  code=0
  "$PROGRAM" forget 9 --catalog shared > /dev/full || code=$?
  [ "$code" = 2 ]
  grep -q '^forgotten 9	' shared
fi
