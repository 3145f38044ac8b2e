#!/bin/sh
# Checks the streams and exit codes of the built program, $PROGRAM. It runs in an empty folder.
set -eu

# expect CODE STDOUT STDERR ARGUMENT...
expect() {
  expected_code=$1
  printf "$2" > expected.out
  printf "$3" > expected.err
  shift 3
  code=0
  "$PROGRAM" "$@" > out 2> err || code=$?
  diff expected.out out
  diff expected.err err
  [ "$code" = "$expected_code" ] || { echo "expected exit $expected_code, got $code"; exit 1; }
}

printf 'add ramp C1\r\n# \377\nmove shed C1' | expect 0 'added ramp C1 held 0\nno absent\n' '' ramp shed
printf 'net\ntick dock\nnet\n' | expect 2 'net 0\n' 'line 2: unknown-node\n' ramp shed
expect 2 '' 'arguments: missing\n' ramp < /dev/null
expect 2 '' 'arguments: malformed\n' ramp "$(printf '\377')" < /dev/null
expect 1 '' "standard input: it's a folder\n" ramp shed < .

# Exit 2 would say that the earlier answer stands.
code=0
printf 'add ramp C1\noops\n' | "$PROGRAM" ramp shed > /dev/full 2> err || code=$?
echo 'standard output: the disk is full' | diff - err
[ "$code" = 1 ] || { echo "expected exit 1, got $code"; exit 1; }
