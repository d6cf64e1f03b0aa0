#!/bin/sh
# Runs the built program, $PROGRAM, on real files and pipes. It starts in an empty folder.
set -eu

# Odd spacing, both line endings, bytes that aren't UTF-8, and no line feed at the end.
printf ' a  1\t\r\n\n\377\000 <int> \\n\033[1m\na 2' > odd.log
cat odd.log | "$PROGRAM" learn - --catalog catalog --records odd.records
cat odd.records | "$PROGRAM" rebuild --catalog catalog --records /dev/stdin | cmp - odd.log

# The records can go to a pipe, as with >(gzip).
mkfifo pipe
timeout 60 cat pipe > piped.records &
"$PROGRAM" learn odd.log --catalog catalog --records pipe
wait
cmp piped.records odd.records

# They can't share one with the report, which would spoil them.
{ "$PROGRAM" learn odd.log --catalog catalog --records /dev/stdout || echo "exit $?"; } | cat > mixed
[ "$(cat mixed)" = "exit 2" ]

"$PROGRAM" --help | grep -q usage

# A report that can't be printed is an error, but the records are still saved.
if [ -w /dev/full ]; then
  code=0
  "$PROGRAM" learn odd.log --catalog catalog --records full.records > /dev/full || code=$?
  [ "$code" = 2 ]
  cmp full.records odd.records
fi

# Eight runs at once each add a template to one new catalog, and none is lost.
names="a b c d e f g h"
for name in $names; do
  echo "$name=1" | "$PROGRAM" learn - --catalog shared --records "$name.records" > /dev/null &
done
wait
for name in $names; do
  [ "$("$PROGRAM" rebuild --catalog shared --records "$name.records")" = "$name=1" ]
done
