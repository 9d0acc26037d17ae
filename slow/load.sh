#!/bin/sh
# Times $PROGRAM on a week of the sample plant, and on 30 million frames of 60 devices. The folder
# that it's given needs 8 GB, and keeps the recordings, which take minutes to make, for later runs.
set -e

folder=${1:?usage: PROGRAM=tmp/cbr slow/load.sh FOLDER}
test -s "$folder/week.txt" || "$PROGRAM" sample 604800 > "$folder/week.txt"
test -s "$folder/devices.txt" || "$(dirname "$0")/devices.py" 30000000 > "$folder/devices.txt"

timed() {
  label=$1
  shift
  env time -f "$label: %e s, %U s user, %S s system, %M KB" "$PROGRAM" "$@"
}

for name in week devices; do
  base=$folder/$name
  timed "$name, pack" pack "$base.txt" "$base.cbr" > "$base.list"
  timed "$name, unpack to a file" unpack "$base.cbr" "$base.out"
  timed "$name, unpack to /dev/null" unpack "$base.cbr" - > /dev/null
  cmp "$base.txt" "$base.out"
  rm "$base.out"
  cat "$base.cbr" "$base.list" | cksum
done
