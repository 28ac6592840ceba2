#!/bin/sh
# Tests the exit codes of the built program, $PROGRAM, with real files. It runs in an empty folder.
set -eu

expect_exit() {
  expected_code=$1
  shift
  code=0
  "$@" 2> err || code=$?
  if [ "$code" != "$expected_code" ]; then
    echo "$*: expected exit code $expected_code, but got $code: $(cat err)" >&2
    exit 1
  fi
}

cp "$(dirname "$0")/../examples/spring.json" "$(dirname "$0")/../examples/spring.txt" .

expect_exit 0 "$PROGRAM" spring.json > out
diff spring.txt out

expect_exit 0 "$PROGRAM" --json < spring.json > out
grep -qF '"total": 1792.50' out

head -c 500 spring.json > cut.json
expect_exit 1 "$PROGRAM" cut.json > out
test ! -s out

expect_exit 2 "$PROGRAM" missing.json
grep -qF 'no such file or folder' err

if [ -w /dev/full ]; then expect_exit 3 "$PROGRAM" spring.json > /dev/full; fi
