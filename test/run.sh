#!/bin/sh
# Tests the output and exit codes of the built program, $PROGRAM. It runs in an empty folder.
set -eu

# Runs a command, saves what it prints in the files out and err, and checks its exit code.
expect_exit() {
  expected_code=$1
  shift
  code=0
  "$@" > out 2> err || code=$?
  if [ "$code" != "$expected_code" ]; then
    echo "$*: expected exit code $expected_code, but got $code: $(cat err)"
    exit 1
  fi
}

expect_text() {
  grep -qF -- "$2" "$1" || { echo "expected '$2' in $1, but got: $(cat "$1")"; exit 1; }
}

printf 'thrush\n  blackbird\n' > tree
printf 'start,end,low,high,source\n1,2,1500,7000,blackbird\n3,4,1500,7000,blackbird\n' > ann
printf 'start,end,low,high,source\n1,4,1000,8000,thrush\n' > ben
cat > expected <<END
start,end,low,high,source,group,differences
1,4,1500,7000,thrush,1,"specificity, grouping"
END
expect_exit 0 "$PROGRAM" tree ann ben --csv agreed
diff expected out

expect_exit 1 "$PROGRAM" tree ann tree
expect_text err 'tree:1: the header has no "start" column'

expect_exit 2 "$PROGRAM" tree ann missing
expect_text err 'no such file or folder'

if [ -w /dev/full ]; then
  expect_exit 3 sh -c '"$PROGRAM" tree ann ben > /dev/full'
  expect_text err 'the output is incomplete'
fi

expect_exit 0 "$PROGRAM" --help
expect_text out usage
