#!/bin/sh
# Checks the permissions of the files that the built program, $PROGRAM, saves.
set -eu

expect_mode() {
  mode=$1
  shift
  for file; do
    [ -n "$(find -L "$file" -perm "$mode")" ] || { echo "not $mode: $(ls -lL "$file")"; exit 1; }
  done
}

echo 'user ann left' > log

# New files are private, whatever the umask and the log's mode, and wherever the log comes from.
for mask in 022 000; do
  umask "$mask"
  for mode in 600 666; do
    chmod "$mode" log
    "$PROGRAM" learn log --catalog catalog --records records > /dev/null
    cat log | "$PROGRAM" learn - --catalog piped.catalog --records piped.records > /dev/null
    expect_mode 600 catalog records piped.catalog piped.records
    rm catalog records piped.catalog piped.records
  done
done

# So are the ones that links lead to.
ln -s linked.catalog catalog
ln -s linked.records records
"$PROGRAM" learn log --catalog catalog --records records > /dev/null
expect_mode 600 linked.catalog linked.records
rm catalog records

# Files that exist keep their permissions, though each run here replaces both.
"$PROGRAM" learn log --catalog catalog --records records > /dev/null
for mask in 022 077; do
  umask "$mask"
  for mode in 664 640 600; do
    chmod "$mode" catalog records
    printf '=' >> log
    "$PROGRAM" learn log --catalog catalog --records records | grep -qF "1 new,"
    expect_mode "$mode" catalog records
  done
done

# A shared catalog doesn't make new records shared.
umask 022
chmod 644 catalog
"$PROGRAM" learn log --catalog catalog --records later.records > /dev/null
expect_mode 600 later.records
expect_mode 644 catalog

# The catalog keeps its permissions when a template is forgotten.
"$PROGRAM" forget 1 --catalog catalog > /dev/null
expect_mode 644 catalog
chmod 600 catalog
"$PROGRAM" forget 2 --catalog catalog > /dev/null
expect_mode 600 catalog
