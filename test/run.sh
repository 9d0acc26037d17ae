#!/bin/sh
# Tests the output and exit codes of the built program, $PROGRAM. It runs in an empty folder.
set -eu

# Runs a command, saves what it prints in the files out and err, and checks its exit code.
expect_exit() {
  expected_code=$1
  shift
  code=0
  "$@" > out 2> err || code=$?
  if [ "$code" != "$expected_code" ]; then
    echo "$*: expected exit code $expected_code, but got $code: $(cat err)"
    exit 1
  fi
}

expect_text() {
  grep -qF -- "$2" "$1" || { echo "expected '$2' in $1, but got: $(cat "$1")"; exit 1; }
}

printf '100 0010 01FF\n350 0020\n' > in
expect_exit 0 "$PROGRAM" pack in packed
expect_exit 0 "$PROGRAM" unpack packed -
cmp in out

"$PROGRAM" pack - - < in | "$PROGRAM" unpack - - | cmp in -

# The list stays out of a packed recording that goes to standard output by way of a link.
ln -s /dev/stdout link
"$PROGRAM" pack in link | "$PROGRAM" unpack - - | cmp in -

# A packed file isn't unpacked onto its own end.
code=0
"$PROGRAM" unpack packed - >> packed 2> err || code=$?
test "$code" = 2
"$PROGRAM" unpack packed - | cmp in -

expect_exit 1 "$PROGRAM" unpack in restored
expect_text err "isn't a packed recording"
test ! -e restored

# A line with no end is refused, and isn't held in memory.
expect_exit 1 "$PROGRAM" pack - endless < /dev/zero
expect_text err 'line 1: expected a time'

expect_exit 2 "$PROGRAM" pack missing packed
expect_text err 'no such file or folder'

expect_exit 0 "$PROGRAM" --help
expect_text out usage
