#!/bin/sh
# Tests the output and exit codes of the built program, $PROGRAM. It runs in an empty folder.
set -eu

# Runs a command, saves what it prints in the files out and err, and checks its exit code.
expect_exit() {
  expected_code=$1
  shift
  code=0
  "$@" > out 2> err || code=$?
  if [ "$code" != "$expected_code" ]; then
    echo "$*: expected exit code $expected_code, but got $code: $(cat err)"
    exit 1
  fi
}

expect_text() {
  grep -qF -- "$2" "$1" || { echo "expected '$2' in $1, but got: $(cat "$1")"; exit 1; }
}

cat > log.csv <<'END'
pilot,date,day_landings,night_landings,instrument_check
Ann,2024-01-15,0,3,no
Ann,2023-08-03,1,0,yes
END
cp log.csv original.csv
expect_exit 0 "$PROGRAM" build log.csv -o log.index

# The logbook is safe under its other names too.
ln log.csv hard_link
ln -s log.csv soft_link
for name in log.csv hard_link soft_link; do
  expect_exit 2 "$PROGRAM" build log.csv -o "$name"
  expect_text err 'the logbook itself'
  expect_exit 2 "$PROGRAM" build original.csv log.csv -o "$name"
  expect_text err 'the logbook itself'
done
cmp log.csv original.csv

# Its flights count once, under however many names it's given.
expect_exit 0 "$PROGRAM" build hard_link log.csv soft_link log.csv -o linked.index
cmp log.index linked.index
diff /dev/null err

# A copy is warned of, even after a pipe, and the build is the same if nobody can be told.
cat log.csv | expect_exit 0 "$PROGRAM" build /dev/stdin log.csv original.csv -o copied.index
expect_text err 'original.csv has the same bytes as log.csv, so their flights count twice'
[ "$(wc -l < err)" = 1 ]
cat log.csv | "$PROGRAM" build /dev/stdin log.csv original.csv -o untold.index 2>&-
cmp copied.index untold.index

# It's safe when it's piped in, though a pipe doesn't say which file it came from.
cat log.csv | expect_exit 2 "$PROGRAM" build /dev/stdin -o log.csv
cmp log.csv original.csv

expect_exit 0 "$PROGRAM" current log.index 2024-02-29 2024-03-01
printf '2024-02-29,Ann\n2024-03-01\n' | diff - out

# A pipe will do for a logbook or an index.
cat log.csv | expect_exit 0 "$PROGRAM" build /dev/stdin -o piped.index
cmp log.index piped.index
cat log.csv | expect_exit 0 "$PROGRAM" time log.csv /dev/stdin original.csv /dev/stdin
expect_text out 'Logbook: 6 entries, 1 pilot'
"$PROGRAM" build log.csv -o /dev/stdout | cmp log.index -
cat log.index | expect_exit 0 "$PROGRAM" current /dev/stdin 2024-02-29
expect_text out 2024-02-29,Ann
cat log.index | expect_exit 0 "$PROGRAM" lapses /dev/stdin 2024-03-01 2024-03-31
expect_text out Ann,2024-03-01,2024-03-31,31,check,0,2024-02-29

# A pipe fails in its turn, and one that comes after a failure isn't waited for.
mkfifo silent
cat log.csv log.csv | expect_exit 1 "$PROGRAM" build log.csv /dev/stdin missing silent -o log.index
expect_text err '/dev/stdin: line 4'
mkdir folder
expect_exit 2 "$PROGRAM" build log.csv folder log.index silent -o log.index
expect_text err '"folder"'
cmp log.index piped.index

# The first version built this index from example/logbook.csv.
base64 -d > old.index <<'END'
Y3VycmVuY3kgaW5kZXgKgc8PogIbJN8wogQtTNhp0r7m5QAZdEwBAQMY
pQAFQ0FubqIELUzYadK+5uUAGetMAQADGEgAA0NCb2JnIx+0
END
expect_exit 0 "$PROGRAM" current old.index 2024-02-29 2024-03-01
printf '2024-02-29,Ann,Bob\n2024-03-01,Bob\n' | diff - out
expect_exit 0 "$PROGRAM" status old.index 2024-03-01
expect_text out Ann,no,5,3,2023-08-03,2024-02-29
expect_exit 1 "$PROGRAM" lapses old.index 2024-01-01 2024-12-31
expect_text err 'build it again'
diff /dev/null out
expect_exit 0 "$PROGRAM" build log.csv -o old.index
cmp log.index old.index

# An answer that can't be written is a failure.
if [ -w /dev/full ]; then
  expect_exit 3 sh -c '"$PROGRAM" current log.index 2024-02-29 > /dev/full'
  expect_exit 3 sh -c '"$PROGRAM" lapses log.index 2024-01-01 2024-12-31 > /dev/full'
fi

expect_exit 0 "$PROGRAM" time log.csv --samples 1000
expect_text out 'Logbook: 2 entries, 1 pilot'
expect_text out 'The index and the scan agree on 91 dates.'
expect_text out 'against scan'
[ -z "$(tail -c 1 out)" ] || { echo 'the last line has no newline'; exit 1; }

# A mistyped year doesn't draw the dates away from the flights. There are 90 and then 31.
cat > mistyped.csv <<'END'
pilot,date,day_landings,night_landings,instrument_check
Ann,0202-03-04,1,0,no
Ann,2024-01-01,0,3,yes
Bob,2024-01-31,0,0,no
END
expect_exit 0 "$PROGRAM" time mistyped.csv --samples 1000
expect_text out 'The index and the scan agree on 121 dates.'

expect_exit 2 "$PROGRAM" build missing -o log.index
expect_text err 'no such file or folder'

expect_exit 0 "$PROGRAM" --help
expect_text out usage
expect_text out 'build LOGBOOK...'
expect_text out 'time LOGBOOK...'
