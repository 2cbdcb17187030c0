#!/bin/sh
# Tests the output and exit codes of the built program, $PROGRAM. It runs in an empty folder.
set -eu

# Runs a command, saves what it prints in the files out and err, and checks its exit code.
expect_exit() {
  expected_code=$1
  shift
  code=0
  "$@" > out 2> err || code=$?
  if [ "$code" != "$expected_code" ]; then
    echo "$*: expected exit code $expected_code, but got $code: $(cat err)"
    exit 1
  fi
}

expect_text() {
  grep -qF -- "$2" "$1" || { echo "expected '$2' in $1, but got: $(head "$1")"; exit 1; }
}

printf 'columns id\nadd id=1\ndelete #1\nsave\n' > in
cat > expected <<'END'
line 4: save
  old: saved with 2 writes
    insert id=1
    delete id=1
  new: saved with 0 writes
final rows are the same
END
expect_exit 0 "$PROGRAM" in
diff expected out

expect_exit 0 "$PROGRAM" < in
diff expected out

printf 'columns id\nadd\nset #1 id=1\nsave\n' > differing
expect_exit 1 "$PROGRAM" < differing
expect_exit 1 "$PROGRAM" differing in
expect_exit 2 "$PROGRAM" < /dev/null
expect_text err 'standard input: line 1:'

# A report that can't be printed doesn't pass for "the same".
expect_exit 2 sh -c '"$PROGRAM" in >&-'
expect_text err 'the output is incomplete'

expect_exit 2 "$PROGRAM" missing
expect_text err 'no such file or folder'

# Each of 100,000 rows takes the next one's key, which makes one cycle of them all.
awk 'BEGIN {
  rows = 100000
  print "columns id name"
  for (n = 1; n <= rows; n++) print "row", n, "name" n
  for (n = 1; n <= rows; n++) print "set #" n, "id=" (n % rows + 1)
  print "sort name desc\nrefresh\nsave"
}' > large
expect_exit 1 "$PROGRAM" large
expect_text out 'new: saved with 100,001 writes'
expect_text out 'update id=99999 set id=100001'
expect_text out 'left unsaved on the old side: 100,000 rows'
expect_text out '100,000 final rows differ'
expect_text out 'new: id=1 name="name100000"'

# 100,000 rows swap keys in pairs, under the largest key that there can be. If each pair searched
# from 1 for its temporary key, this would take minutes.
awk 'BEGIN {
  rows = 100000
  print "columns id name"
  for (n = 1; n <= rows; n++) print "row", n, "name" n
  print "row 9223372036854775807 last"
  for (n = 1; n <= rows; n++) print "set #" n, "id=" (n % 2 ? n + 1 : n - 1)
  print "save"
}' > pairs
expect_exit 1 timeout 90 "$PROGRAM" pairs
expect_text out 'new: saved with 150,000 writes'
expect_text out 'update id=99999 set id=150000'

# Types in a row many times, and then repeats some steps as often. No step's time may grow with the
# edits before it. If one's does, this takes minutes and not seconds.
expect_quick() {
  awk -v rounds="$1" -v row="$2" -v steps="$3" 'BEGIN {
    print "columns id name\n" row
    for (n = 1; n <= rounds; n++) print "set #1 name=" n
    for (n = 1; n <= rounds; n++) print steps
    print "revert #1\nsave"
  }' > long
  expect_exit 0 timeout 90 "$PROGRAM" long
  expect_text out 'old: saved with 0 writes'
  expect_text out 'new: saved with 0 writes'
}

expect_quick 300000 'add id=1' 'revert #1'
expect_quick 300000 'row 1 Ann' 'delete #1\nrevert #1'
expect_quick 100000 'row 1 Ann' 'sort name\nrefresh'

# Each of 100,000 rows has two conflicts. One is settled row by row, and the other all at once. If
# either step's time grew faster than the rows that it names, this would take minutes.
awk 'BEGIN {
  rows = 100000
  print "columns id stock price"
  for (n = 1; n <= rows; n++) print "row", n, 10, 300
  for (n = 1; n <= rows; n++) print "set #" n, "stock=9\nset #" n, "price=320"
  for (n = 1; n <= rows; n++) print "other update id=" n, "set stock=8 price=310"
  print "save"
  for (n = 1; n <= rows; n++) print "take #" n, "stock"
  print "show\nkeep all\nsave"
}' > contested
expect_exit 1 timeout 90 "$PROGRAM" contested
expect_text out 'new: 200,000 conflicts, nothing written'
expect_text out '#100000  100000  8      320    (edited; theirs: price=310)'
expect_text out 'new: saved with 100,000 writes'
expect_text out 'new: id=100000 stock=8 price=320'
