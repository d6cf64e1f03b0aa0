#!/bin/sh
# Gives the built program, $PROGRAM, each combination of places for its log, report and records.
# A run either saves records that rebuild the log, or is refused before it saves or prints anything.
set -eu

# Reads a pipe into `out`, which was opened before the run, once the run has ended. A plain
# `cat > out` would race with `--records out`, and no program can tell which file a pipe ends in.
drain() {
  cat > piped
  cat piped >&3
}

# This runs in a folder of its own. `$2` is a shell command in which `learn` takes the log's name.
try() {
  records=$1
  learn() { "$PROGRAM" learn "$1" --catalog catalog --records "$records" || echo "$?" > code; }
  cp ../original log
  ln -s log link
  eval "$2" 2> errors 3> out

  cmp log ../original || return
  if [ -e code ]; then
    [ "$records" != other ] && [ "$(cat code)" = 2 ] && [ ! -e catalog ] && [ ! -s out ]
  else
    if [ -e "./$records" ]; then saved=$records; else saved=out; fi
    "$PROGRAM" rebuild --catalog catalog --records "$saved" > rebuilt && cmp rebuilt log
  fi
}

failures=0

# The last two logs look like files that records may replace.
for text in 'took 5ms\n' '' 'logtemplates records 1\n'; do
  printf "$text" > original
  for input in 'learn log' 'learn - < log' 'learn - <> log' 'learn /dev/stdin < log' 'cat log | learn -'; do
    for output in '> out' '>> out' '| drain'; do
      for records in other log link out /dev/stdin /dev/stdout /dev/fd/1; do
        # No program can tell which file a pipe was filled from.
        case "$input, $records" in cat*', log' | cat*', link') continue ;; esac

        rm -rf run && mkdir run
        if ! (cd run && try "$records" ": | { $input; } $output"); then
          echo "failed: $input $output, with --records $records"
          failures=$((failures + 1))
        fi
      done
    done
  done
done

# A device such as /dev/null or a terminal keeps nothing, so it may be shared.
"$PROGRAM" learn - --catalog catalog --records /dev/null < /dev/null > /dev/null

[ "$failures" = 0 ]
