# The scripts in this folder share these. With no #! line, this file isn't run as a test.

# Learns a log, checks how many templates it has, and checks that it rebuilds and compares as equal.
check() {
  "$PROGRAM" learn "$1" --catalog "$1.catalog" --records "$1.records" > report
  tail -n 1 report | grep -F "Templates: $2 new," || { tail -n 1 report; exit 1; }
  "$PROGRAM" rebuild --catalog "$1.catalog" --records "$1.records" | cmp - "$1"
  "$PROGRAM" compare "$1" --catalog "$1.catalog" | grep -F " 0 new, $2 seen again, 0 gone."
}

# This awk function spells a number in letters, so that it doesn't look like data.
name='function name(n, s) { do { s = s substr("jkqvwxyz", n % 8 + 1, 1); n = int(n / 8) } while (n); return s }'
