#!/bin/sh
# Runs large and awkward logs through each command of the built program, $PROGRAM.
set -eu
. "$(dirname "$0")/helpers.sh"

# Half a million lines of four messages, from three hosts.
awk "$name"' BEGIN {
  for (i = 0; i < 500000; i++) {
    printf "Jan %2d 10:%02d:00 %s app[%d]: ", i % 31 + 1, i % 60, name(i % 3), i
    if (i % 4 == 0) printf "user %s came from 10.0.%d.1\n", name(i % 5003), i % 256
    if (i % 4 == 1) printf "queue %s drained\n", name(i % 101)
    if (i % 4 == 2) printf "worker %s restarting\n", name(i % 997)
    if (i % 4 == 3) printf "GET /item?id=%d took %dms\n", i, i % 900
  }
}' > service
check service 4

# Every line needs a template of its own.
awk "$name"' BEGIN { for (i = 0; i < 100000; i++) print name(i), name(i), name(i) }' > unrelated
check unrelated 100000

# 50,000 templates have their own mix of <int> and <number>, and 150,000 idle lines fit how each one
# begins. This takes seconds, but many minutes if each line is tried against each template.
awk "$name"' BEGIN {
  for (i = 0; i < 50000; i++) {
    for (j = 0; j < 16; j++) printf "%s ", (int(i / 2 ^ j) % 2 ? "0.5" : "0")
    print name(i), name(i)
    for (j = 0; j < 3; j++) print "0 0 0 0 0 0 0 0 0 0 0 0 0 0 0 0 all idle"
  }
}' > metrics
timeout 120 "$PROGRAM" learn metrics --catalog metrics.catalog --records metrics.records > report
tail -n 1 report | grep -F "Templates: 50001 new,"

# Two lines of 400,000 words.
awk 'BEGIN { for (i = 0; i < 400000; i++) printf "n %d%s", i, (i % 200000 == 199999 ? "\n" : " ") }' > long
check long 1

# Each line stands out in another column, so grouping them divides as deeply as it can.
awk 'BEGIN { for (i = 0; i < 300; i++) { for (j = 0; j < 300; j++) printf "%s ", (i == j ? "y" : "n"); print "" } }' > deep
check deep 300

# 200,000 lines of one message, with two severities that are each written in four ways.
awk 'BEGIN {
  split("%s:web:10.0.0.1 shop.%s: [%s/Worker-1] \033[1;31m%s\033[0m", ways, " ")
  for (i = 0; i < 200000; i++) printf ways[i % 4 + 1] " ping took %dms\n", (i % 3 ? "INFO" : "ERROR"), i
}' > severities
check severities 8

# Each line is one run of 100,000 severities or colour codes.
awk 'BEGIN {
  split(".ERR !.ERR: ERR/ \033[0ma", links, " ")
  for (i = 1; i <= 4; i++) { for (j = 0; j < 100000; j++) printf "%s", links[i]; print "" }
}' > chains
check chains 4

# 200,000 lines of one message begin with up to two byte-order marks, and one with a million.
LC_ALL=C awk 'BEGIN {
  for (i = 0; i <= 200000; i++) {
    for (j = (i < 200000 ? i % 3 : 1000000); j > 0; j--) printf "\357\273\277"
    printf "INFO ping took %dms\r\n", i
  }
}' > marked
check marked 1

# 200,000 lines of one message, with two severities that are each disguised in four ways.
awk 'BEGIN {
  split("\\\"%s\\\" shop.%s\\r\\n \033[1m%s\033(B\033[m \033[K%s\033[m\033[K", ways, " ")
  for (i = 0; i < 200000; i++) printf "ping took %dms " ways[i % 4 + 1] "\n", i, (i % 3 ? "INFO" : "ERROR")
}' > disguised
check disguised 8

# Each line is one run of 100,000 JSON escapes, terminal codes or full-width spaces.
LC_ALL=C awk 'BEGIN {
  split("\\n. .ERR\\n \033[KERR\033(B \343\200\200", links, " ")
  for (i = 1; i <= 4; i++) { for (j = 0; j < 100000; j++) printf "%s", links[i]; print "" }
}' | sed '1s/^/failed/; 4s/^/padded /' > runs
check runs 4
