#!/bin/sh
# Runs the built program, $PROGRAM, on real files and pipes. It starts in an empty folder.
set -eu

# Odd spacing, both line endings, bytes that aren't UTF-8, and no line feed at the end.
printf ' a  1\t\r\n\n\377\000 <int> \\n\033[1m\na 2' > odd.log
cat odd.log | "$PROGRAM" learn - --catalog catalog --records odd.records
cat odd.records | "$PROGRAM" rebuild --catalog catalog --records /dev/stdin | cmp - odd.log

"$PROGRAM" --help | grep -q usage
