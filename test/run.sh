#!/bin/sh
# Runs the built program, $PROGRAM, on the example. It starts in an empty folder.
set -eu

cp "$(dirname "$0")"/../example/* .

# Runs a command, saves what it prints in the files out and err, and checks its exit code.
expect_exit() {
  expected_code=$1
  shift
  code=0
  "$@" > out 2> err || code=$?
  if [ "$code" != "$expected_code" ]; then
    echo "$*: expected exit code $expected_code, but got $code: $(cat err)"
    exit 1
  fi
}

expect_exit 0 "$PROGRAM" tables.csv contract.csv readings.csv
diff output.txt out

expect_exit 1 "$PROGRAM" tables.csv contract.csv readings.csv --customer customer.csv
grep -q 'first disagrees at line 10, opening 1P vcf' out

sed s/5230/6001/ readings.csv > too_deep.csv
expect_exit 2 "$PROGRAM" tables.csv contract.csv too_deep.csv
grep -q 'depth 6001 is outside' err
test ! -s out

# A sheet that couldn't be written mustn't look like a success.
if [ -w /dev/full ]; then
  expect_exit 3 sh -c '"$PROGRAM" tables.csv contract.csv readings.csv > /dev/full'
fi
