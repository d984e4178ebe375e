#!/bin/sh
# Tests the output and exit codes of the built program, $PROGRAM.
set -eu

examples="$(cd "$(dirname "$0")/../examples" && pwd)"
scratch="$(mktemp -d)"
trap 'rm -rf "$scratch"' EXIT
cd "$scratch"

# Runs a command, saves what it prints in the files out and err, and checks its exit code.
expect_exit() {
  expected_code=$1
  shift
  code=0
  "$@" > out 2> err || code=$?
  if [ "$code" != "$expected_code" ]; then
    echo "$*: expected exit code $expected_code, but got $code: $(cat err)"
    exit 1
  fi
}

expect_text() {
  grep -qF -- "$2" "$1" || { echo "expected '$2' in $1, but got: $(cat "$1")"; exit 1; }
}

expect_exit 0 "$PROGRAM" corrections "$examples/linden-court.json"
diff "$examples/corrections.txt" out

expect_exit 0 "$PROGRAM" schedule "$examples/linden-court.json" --on 2026-08-15
diff "$examples/schedule.txt" out

expect_exit 1 "$PROGRAM" schedule "$examples/linden-court.json" --on 2026-08-01
expect_text err 'the journal has an entry for 2026-08-03'

expect_exit 2 "$PROGRAM" corrections missing
expect_text err 'no such file or folder'

# Standard output is closed, so the report is lost.
expect_exit 3 sh -c '"$@" >&-' sh "$PROGRAM" corrections "$examples/linden-court.json"
expect_text err 'the output is incomplete'

expect_exit 0 "$PROGRAM" --help
expect_text out usage
