#!/bin/sh
# Runs the built program, $PROGRAM, on the files in examples/. It starts in an empty folder.
set -eu
here=$(dirname "$0")
cp "$here"/../examples/*.json .

# Runs a command, saves what it prints in the files out and err, and checks its exit code.
expect_exit() {
  expected_code=$1
  shift
  code=0
  "$@" > out 2> err || code=$?
  if [ "$code" != "$expected_code" ]; then
    echo "$*: expected exit code $expected_code, but got $code: $(cat err)"
    exit 1
  fi
}

expect_text() {
  grep -qF -- "$2" "$1" || { echo "expected '$2' in $1, but got: $(cat "$1")"; exit 1; }
}

expect_exit 0 "$PROGRAM" quote terms.json jobs.json visit.json
diff "$here/statement.txt" out

expect_exit 0 "$PROGRAM" quote --json terms.json jobs.json visit.json
diff "$here/settlement.json" out

expect_exit 0 "$PROGRAM" settle terms.json jobs.json visit.json
diff "$here/statement.txt" out

expect_exit 1 "$PROGRAM" settle terms.json jobs.json visit.json
expect_text err "there's already a job J2"

expect_exit 2 "$PROGRAM" quote terms.json missing.json visit.json
expect_text err 'no such file or folder'

mkdir old
expect_exit 2 "$PROGRAM" settle terms.json old visit.json
expect_text err "reopen: old: it's a folder"

# The device's life that README.md shows.
echo '[]' > life.json
for visit in "$here"/../examples/life/*.json; do
  "$PROGRAM" settle terms.json life.json "$visit"
done > out
diff "$here/life.txt" out

expect_exit 0 "$PROGRAM" --help
expect_text out usage
