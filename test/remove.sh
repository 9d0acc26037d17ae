#!/bin/sh
# Tries --remove on what a simulated machine lacks: real links, pipes, devices and redirections.
set -eu

"$PROGRAM" sample 60 > whole.txt
"$PROGRAM" pack whole.txt whole.cbr > whole.list

# Expects exit code 2, a message with this text, and no change to the files in and out.
expect_refusal() {
  text=$1
  shift
  cp whole.txt in
  echo old > out
  code=0
  timeout 20 "$PROGRAM" "$@" 2> err || code=$?
  test "$code" = 2 && grep -qF -- "$text" err || { echo "$*: $code: $(cat err)" >&2; exit 1; }
  cmp whole.txt in
  test "$(cat out)" = old
}

# Only the name goes, whether it's a symbolic link or a hard one.
mkdir folder
ln -s ../whole.txt folder/link
"$PROGRAM" pack --remove folder/link packed | cmp - whole.list
test ! -L folder/link
cmp packed whole.cbr
ln whole.cbr other_name
"$PROGRAM" unpack other_name restored --remove
test ! -e other_name
cmp restored whole.txt

# Nobody writes to the pipe, so opening it would hang.
mkfifo pipe
ln -s pipe pipe_link
ln -s absent dangling
for name in pipe pipe_link dangling folder; do
  expect_refusal --remove pack --remove "$name" out
  ls -d "$name" > /dev/null
done

# This leads to an ordinary file, and not even root can delete it.
expect_refusal '"/dev/fd/0": access is denied' pack --remove /dev/fd/0 out < whole.txt

# The input stays if the list is lost.
expect_refusal 'cbr: ' pack --remove in packed > /dev/full

# So it does if the list's pipe has lost its reader.
exec 3<> pipe 4> pipe 3<&-
expect_refusal "it's closed" pack --remove in packed >&4
exec 4>&-

# A minute's text would fit in the pipe, so no write would fail.
{ "$PROGRAM" unpack --remove packed - 2> err || echo $? > code; } | head -1 > first
test "$(cat code)" = 2
test ! -s first
cmp packed whole.cbr
