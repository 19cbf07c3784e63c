#!/bin/sh
# Plans and runs thousands of buffers with the built program, $PROGRAM, and checks what it prints.
set -eu

# Each list takes a second or two. This leaves room for a slow or busy machine.
max_seconds=30

# Prints COUNT buffers of up to MAX_SIZE bytes, which live for up to MAX_LIFE steps. One starts at
# each step, and half may overwrite one that ends there.
make_list() {
  awk -v count="$1" -v max_size="$2" -v max_life="$3" '
    function below(n) { seed = (seed * 48271) % 2147483647; return seed % n }
    BEGIN {
      seed = 1
      for (id = 0; id < count; id++) {
        last = id + 1 + below(max_life)
        printf "b%d %d %d %d %d", id, 1 + below(max_size), 2 ^ below(7), id, last
        if ((id in ending_at) && below(2)) printf " overwrites b%d", ending_at[id]
        printf "\n"
        ending_at[last] = id
      }
    }'
}

# Compares the printed offsets with the list, whose buffers are in order of their first steps.
check_plan() {
  awk -v max_excess="$1" '
    function refuse(why) { print why; exit 1 }
    NR == FNR {
      count = NR; name[NR] = $1; size[NR] = $2; align[NR] = $3; first[NR] = $4; last[NR] = $5
      pin[NR] = $6 == "at" ? $7 : ""
      input[NR] = $6 == "at" ? $9 : $7
      next
    }
    FNR > 1 && FNR <= count + 1 { offset[FNR - 1] = $2; next }
    /^lower bound:/ { bound = $3 }
    /^plan:/ { region = $2 }
    /^run: passed/ { read_back = $3 }
    END {
      for (a = 1; a <= count; a++) {
        total += size[a]
        end = offset[a] + size[a]
        if (offset[a] % align[a] || end > region) refuse(name[a] " is misplaced")
        if (pin[a] != "" && pin[a] != offset[a]) refuse(name[a] " has left its pin")
        for (b = a + 1; b <= count && first[b] <= last[a]; b++) {
          if (offset[b] >= end || offset[b] + size[b] <= offset[a]) continue
          if (input[b] != name[a] || offset[b] != offset[a]) refuse(name[a] " overlaps " name[b])
        }
      }
      if (region < bound || region > bound * (1 + max_excess)) refuse(region " against " bound)
      if (read_back != total) refuse("the run read " read_back " bytes of " total)
    }' list out
}

# Takes what to call the list if it's too slow, and perhaps a lower limit in seconds.
plan_in_time() {
  started=$(date +%s)
  "$PROGRAM" list > out
  seconds=$(($(date +%s) - started))
  [ "$seconds" -le "${2:-$max_seconds}" ] || { echo "$1: took $seconds s"; exit 1; }
}

# Takes the arguments of make_list, and then how far above the bound the plan may be.
try_list() {
  make_list "$1" "$2" "$3" > list
  plan_in_time "$*"
  check_plan "$4"
}

# Takes the checksum of all that the last run should have printed. Tuning or tidying mustn't change
# an answer, so only replace a checksum when a rule changes.
expect_checksum() {
  [ "$(cksum < out)" = "$1" ] || { echo "the plan whose checksum was $1 has changed"; exit 1; }
}

try_list 5000 10000 5000 0.02  # Thousands are alive at once.
expect_checksum "1242468949 220571"
try_list 5000 100000 200 0.05
expect_checksum "1090400366 215661"
try_list 10000 8000000 20 0.02  # These are the size of whole images, and add up to 40 GB.
expect_checksum "3965217067 471543"

# The cores race, but the plan doesn't depend on which wins.
"$PROGRAM" list | cmp - out

awk -v count=20000 -v seed=1 -v far_percent=5 -f "$(dirname "$0")/image_pipeline.awk" > list
"$PROGRAM" list > out
check_plan 0.0001
expect_checksum "2727253384 1034781"

# With a base, each offset becomes an address, and nothing else changes. These cross 4 GB.
"$PROGRAM" --base 0xffff0000 list > based
awk 'NR == 1 { $2 = "address" }
  NR > 1 && NR <= 20001 {
    address = $2 + 4294901760
    $2 = sprintf("0x%04x%04x", int(address / 65536), address % 65536)
  }
  { $1 = $1; print }' out > expected
awk '{ $1 = $1; print }' based | cmp - expected

# Pins a few of those buffers where they were, then half of them, and then all.
mv list unpinned
mv out existing
for one_in in 1000 2 1; do
  awk -v one_in="$one_in" '
    NR == FNR { offset[$1] = $2; next }
    FNR % one_in == 0 { $5 = $5 " at " offset[$1] }
    { print }' existing unpinned > list
  plan_in_time "one in $one_in pinned"
  check_plan 0.15
done
grep -q '^plan: .*, optimal$' out

# The pinned buffers form a staircase in no order, which a few others have to climb.
awk 'BEGIN {
  for (id = 0; id < 5; id++) print "long" id, 900 + id, 1, 0, 10000
  for (id = 0; id < 10000; id++) print "b" id, 4096, 1, id, id, "at", 2048 + id * 617 % 10000 * 4096
}' > list
plan_in_time "a staircase of pins"
check_plan 0.0001
grep -q '^search' out

# The default effort promises two or three seconds, and the same plan each time.
search_in_time() {
  plan_in_time "$1" 9
  grep -q '^search' out
  grep -q '^run: passed' out
  "$PROGRAM" list | cmp - out
}

# Two tables outlive thousands of empty buffers, and a few pinned ones that form a staircase. The
# tiles make the list too wide for rows.
awk 'BEGIN {
  for (i = 0; i < 5000; i++) print "off" i, 0, 64, i, i
  for (i = 0; i < 200; i++) print "tile" i, 8, 1, 5001, 5001
  for (i = 0; i < 2; i++) print "table" i, 8192, 64, 0, 5000
  for (i = 0; i < 32; i++) print "dma" i, 4096, 64, 4999 - 100 * i, 4999 - 100 * i, "at", 4096 * i
}' > list
search_in_time "empty buffers among pins"

# Here it's the alignments that form a staircase.
awk 'BEGIN {
  print "frame", 2^26, 1, 0, 5000, "at", 0
  for (i = 0; i < 5000; i++) print "b" i, 4096, 2^26 + i * 617 % 5000 * 4096, i, i
  for (i = 0; i < 200; i++) print "tile" i, 8, 1, 5001, 5001
  for (i = 0; i < 3; i++) print "table" i, 8192 + i, 1, 0, 5000
}' > list
search_in_time "a staircase of alignments"

# This one suits rows. Each stair shares its step with a buffer that the search can move.
awk 'BEGIN {
  print "frame", 2^26, 1, 0, 2500, "at", 0
  for (i = 0; i < 2500; i++) print "b" i, 4096, 2^26 + i * 617 % 2500 * 8192, i, i
  for (i = 0; i < 2500; i++) print "c" i, 4096, 4096, i, i
  for (i = 0; i < 40; i++) print "table" i, 8192 + i, 1, 0, 2500
}' > list
search_in_time "a staircase of alignments, in rows"

# One long chain, whose pins form a staircase that comes down as it goes. It fits whole just above
# the highest of them, and a buffer at a time it would need twice the bytes.
awk 'BEGIN {
  for (id = 0; id < 50000; id++) {
    print "b" id, 1000000, id % 2 ? 4 : 6, id, id + 1, id ? "overwrites b" (id - 1) : ""
    print "p" id, 8, 1, id, id, "at", (49999 - id) * 8
  }
}' > list
plan_in_time "a chain of 50,000"
check_plan 0.5
grep -q '^plan: 1400008 bytes (search 1)' out

# Every buffer has an alignment of its own, and they count for up to 37 units.
make_list 5000 10000 5000 \
  | awk '{ $3 = sprintf("%.0f", (2 * NR - 1) * 2 ^ (NR % 37)); print }' > list
plan_in_time "5,000 alignments"
grep -q '^run: passed' out

# Only padding lies between these buffers, so there's nothing to search for.
awk 'BEGIN { for (id = 0; id < 5000; id++) print "b" id, 1000, 64, 0, 0 }' > list
plan_in_time "5,000 padded buffers"
check_plan 0
if grep -q '^search' out; then echo "it searched for a plan below the bound"; exit 1; fi

# Equal buffers tie in every order. This list takes about a second, as it does with random sizes.
awk 'BEGIN { for (id = 0; id < 500000; id++) print "b" id, 100, 4, id, id + 1 }' > list
plan_in_time "500,000 equal buffers"
expect_checksum "2512225185 22500387"
