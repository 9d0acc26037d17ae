#!/bin/sh
# Streams three weeks of the sample plant, nearly 10 GB of text, through the program in $PROGRAM.
set -e

folder=$(mktemp -d)
trap 'rm -r "$folder"' EXIT
seconds=$((21 * 86400))

"$PROGRAM" sample $seconds |
  env time -f 'pack: %e s, %M KB' "$PROGRAM" pack - "$folder/weeks.cbr"
restored=$(env time -f 'unpack: %e s, %M KB' "$PROGRAM" unpack "$folder/weeks.cbr" - | cksum)
test "$restored" = "$("$PROGRAM" sample $seconds | cksum)"
echo "the checksum and size match: $restored"

env time -f 'faults: %e s, %M KB' "$PROGRAM" faults "$folder/weeks.cbr" --silence 200000 | wc -l
env time -f 'selection: %e s, %M KB' "$PROGRAM" unpack "$folder/weeks.cbr" - --id 0110 | wc -l
