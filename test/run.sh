#!/bin/sh
# Tests the output and exit codes of the built program, $PROGRAM. It runs in an empty folder.
set -eu

# Runs a command, saves what it prints in the files out and err, and checks its exit code.
expect_exit() {
  expected_code=$1
  shift
  code=0
  "$@" > out 2> err || code=$?
  if [ "$code" != "$expected_code" ]; then
    echo "$*: expected exit code $expected_code, but got $code: $(cat err)"
    exit 1
  fi
}

expect_text() {
  grep -qF -- "$2" "$1" || { echo "expected '$2' in $1, but got: $(cat "$1")"; exit 1; }
}

here=$(dirname "$0")
expect_exit 0 "$PROGRAM" "$here/../examples/summer.json"
diff "$here/summer.txt" out

expect_exit 0 "$PROGRAM" "$here/../examples/winter.json"
diff "$here/winter.txt" out

sed 's/"max": 32/"max": 44/' "$here/../examples/summer.json" > heat-wave.json
expect_exit 1 "$PROGRAM" heat-wave.json
expect_text out '4 pallets of frozen fish'

# Six kinds of produce whose ranges all overlap are about the most work that six kinds can be.
expect_exit 1 "$PROGRAM" "$here/six-kinds.json"
expect_text out 'Loaded 19 of 61 pallets'
if grep -F 'too many plans' out; then exit 1; fi

# Five of these 14 kinds make 13 pallets, and the heaters are too weak for most of the others.
expect_exit 1 "$PROGRAM" "$here/many-goods.json"
expect_text out 'Loaded 13 of 32 pallets'

expect_exit 2 "$PROGRAM" missing
expect_text err 'no such file or folder'

expect_exit 0 "$PROGRAM" --help
expect_text out usage
