#!/bin/sh
# Tests the output and exit codes of the built program, $PROGRAM. It runs in an empty folder.
set -e

# Runs a command, saves what it prints in the files out and err, and checks its exit code.
expect_exit() {
  expected_code=$1
  shift
  code=0
  "$@" > out 2> err || code=$?
  if [ "$code" != "$expected_code" ]; then
    echo "$*: expected exit code $expected_code, but got $code: $(cat err)"
    exit 1
  fi
}

expect_text() {
  grep -qF -- "$2" "$1" || { echo "expected '$2' in $1, but got: $(cat "$1")"; exit 1; }
}

printf 'abababababab, abababababab!' > boot
expect_exit 0 "$PROGRAM" pack boot boot.img
expect_text err 'margin  1'
expect_exit 0 "$PROGRAM" load boot.img unpacked
cmp boot unpacked

"$PROGRAM" pack - - < boot 2> err | "$PROGRAM" load - - > piped
cmp boot piped

head -c 30 boot.img > short.img
expect_exit 1 "$PROGRAM" load short.img never
expect_text err 'cut short'
test ! -e never

expect_exit 2 "$PROGRAM" info missing
expect_text err 'no such file or folder'

cp boot only_copy
expect_exit 2 "$PROGRAM" pack - only_copy < only_copy
expect_text err 'would overwrite the input'
cmp boot only_copy
