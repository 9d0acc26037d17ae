#!/bin/sh
# Six hours of the sample plant, in 14 blocks: the round trip, the size, the list, the faults and
# the speed.
set -e

"$PROGRAM" sample 21600 > plant.txt
"$PROGRAM" pack plant.txt plant.cbr > list

# At least 1,000 times as fast as it was recorded.
timeout 21 "$PROGRAM" unpack plant.cbr - | cmp - plant.txt

# Under three bits a frame.
test $((8 * $(wc -c < plant.cbr))) -lt $((3 * $(wc -l < plant.txt)))

test "$(grep -c Cycle list)" = 1
while read -r finding; do
  grep -qE "$finding" list || { echo "not in the list: $finding"; cat list; exit 1; }
done <<END
Cycle of 17 polls every 100,000 us
bytes 0-1 BE +counter 0..65535, step 1
byte 0 bits 0-3 +counter 0..15, step 1
bytes 1-2 LE +slowly changing
byte 7 +sum of bytes 0-6, seed 0x11
byte 2 bits 4-7 +counter 0..14, step 1
byte 3 +XOR of bytes 0-2
bytes 0-1 BE bits 4-15 +slowly changing
byte 3 +counter 0..255, step 3
byte 4 +negated sum of bytes 0-3
END

# The faults add up to the list.
timeout 21 "$PROGRAM" faults plant.cbr > faults
test "$(awk '{ n[$4] += $4 == "missed" ? $5 : 1 }
  END { print n["missed"], n["extra"], n["check"], n["counter"] }' faults)" = \
  "$(tr -d , < list | awk '/ missed / { missed = $1; extra = $3 }
  /(sum|XOR) of/ { checks += $(NF - 2) } / counter / { counters += $(NF - 2) }
  END { print missed, extra, checks, counters }')"

# The alarm is rare enough that its silences run from one block into the next.
timeout 21 "$PROGRAM" faults plant.cbr --silence 60000000 --id 07f0 | grep silent > silences
awk 'since && $1 - since > 60000000 { print NR, $1, "07F0/4 silent since", since; since = 0 }
  $2 == "07F0" { since = $1 }' plant.txt | cmp - silences

# Neither the number of cores nor how the input arrives changes the packed file.
cat plant.txt | STET_CORES=1 "$PROGRAM" pack - - 2> piped_list | cmp - plant.cbr
cmp list piped_list
