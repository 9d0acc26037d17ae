#!/bin/sh
# Tries --remove on what a simulated machine lacks: real links, pipes, devices and redirections.
set -eu

"$PROGRAM" sample 60 > whole.txt
"$PROGRAM" pack whole.txt whole.cbr > whole.list

# Expects exit code 2, a message with this text, and no change to the files in and out.
expect_refusal() {
  text=$1
  shift
  cp whole.txt in
  echo old > out
  code=0
  timeout 20 "$PROGRAM" "$@" 2> err || code=$?
  test "$code" = 2 && grep -qF -- "$text" err || { echo "$*: $code: $(cat err)" >&2; exit 1; }
  cmp whole.txt in
  test "$(cat out)" = old
}

# Only the name goes, whether it's a symbolic link or a hard one.
mkdir folder
ln -s ../whole.txt folder/link
"$PROGRAM" pack --remove folder/link packed | cmp - whole.list
test ! -L folder/link
cmp packed whole.cbr
ln whole.cbr other_name
"$PROGRAM" unpack other_name restored --remove
test ! -e other_name
cmp restored whole.txt

# Standard output may be a file or a pipe.
"$PROGRAM" pack --remove restored - > printed 2> list
cmp printed whole.cbr
cmp list whole.list
"$PROGRAM" unpack --remove printed - | cmp - whole.txt
test ! -e restored
test ! -e printed

# Nobody writes to the pipe, so opening it would hang.
mkfifo pipe
ln -s pipe pipe_link
ln -s absent dangling
for name in pipe pipe_link dangling folder; do
  expect_refusal --remove pack --remove "$name" out
  ls -d "$name" > /dev/null
done

# This leads to an ordinary file, and not even root can delete it.
expect_refusal '"/dev/fd/0": access is denied' pack --remove /dev/fd/0 out < whole.txt

# The input stays if the output or the list is lost.
expect_refusal 'cbr: ' pack --remove in - > /dev/full
expect_refusal 'cbr: ' pack --remove in packed > /dev/full

# So it does if a pipe has lost its reader before the first write. 141 is the code for a closed pipe.
exec 3<> pipe 4> pipe 3<&-
code=0
"$PROGRAM" unpack --remove packed - >&4 || code=$?
exec 4>&-
test "$code" = 141
cmp packed whole.cbr

# Or part way through. That only fails a write if the text is more than the pipe can hold, and the
# runtime makes it hold 512 KiB. A minute's text would fit, but an hour's is 19 MB.
"$PROGRAM" sample 3600 | "$PROGRAM" pack - hour.cbr > /dev/null
cp hour.cbr packed
{ "$PROGRAM" unpack --remove packed - || echo $? > code; } | head -1 > first
test "$(cat code)" = 141
head -1 whole.txt | cmp - first
cmp packed hour.cbr
