#!/bin/sh
# Tests the output and exit codes of the built program, $PROGRAM. It runs in an empty folder.
set -eu

# Runs a command, saves what it prints in the files out and err, and checks its exit code.
expect_exit() {
  expected_code=$1
  shift
  code=0
  "$@" > out 2> err || code=$?
  if [ "$code" != "$expected_code" ]; then
    echo "$*: expected exit code $expected_code, but got $code: $(cat err)"
    exit 1
  fi
}

expect_text() {
  grep -qF -- "$2" "$1" || { echo "expected '$2' in $1, but got: $(cat "$1")"; exit 1; }
}

here=$(dirname "$0")

# The examples in README.md, whose pages are in examples/ here.
expect_exit 0 "$PROGRAM" "$here/../examples/summer.json"
diff "$here/examples/summer.txt" out

expect_exit 0 "$PROGRAM" "$here/../examples/winter.json"
diff "$here/examples/winter.txt" out

sed 's/"max": 32/"max": 44/' "$here/../examples/summer.json" > heat-wave.json
expect_exit 1 "$PROGRAM" heat-wave.json
diff "$here/examples/heat-wave.txt" out

# Checks the page of a job in long-cases/. Those all leave pallets behind, and take too long for
# src/main.tests, which runs the jobs in cases/ without optimizing.
expect_page() {
  expect_exit 1 "$PROGRAM" "$here/long-cases/$1.json"
  diff "$here/long-cases/$1.txt" out
}

# Six kinds of produce whose ranges all overlap are about the most work that six kinds can be. They
# have to be searched to the end, with no warning.
expect_page six-kinds

# Five of these 14 kinds make 13 pallets, and the heaters are too weak for most of the others.
expect_page many-goods

# These two end with a warning, so their pages depend on just where the search stops.
expect_page time-in-doubt
expect_page pallets-in-doubt

expect_exit 2 "$PROGRAM" missing
expect_text err 'no such file or folder'

expect_exit 0 "$PROGRAM" --help
expect_text out usage
