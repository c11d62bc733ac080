#!/bin/sh
# Checks the speed of an optimized build. A clock only shows a gross slowdown on a busy machine, so
# this also counts instructions, which are the same in every run.
set -eu

work=$(mktemp -d)
trap 'rm -rf "$work"' EXIT

stet build bench/rehearsal.stet --no-avx512 -o "$work/rehearsal" > "$work/report" 2>&1 ||
  { cat "$work/report"; exit 1; }

# A loop that has lost its threads takes no more instructions, but the build warns of it.
if grep 'runs sequentially' "$work/report"; then exit 1; fi

# The slowest of these takes about a second on one core, and the limit is ten.
STET_CORES=1 "$work/rehearsal" 10

# This takes about a second on one core too.
stet build bench/company.stet --no-avx512 -o "$work/company"
STET_CORES=1 "$work/company" 10

# So does each of these scenes. With cells that were cut for its first sight, one takes forty.
stet build bench/faders.stet --no-avx512 -o "$work/faders"
STET_CORES=1 "$work/faders" 10

if ! command -v valgrind > /dev/null || ! grep -qw avx2 /proc/cpuinfo; then
  echo "counting instructions takes valgrind, and Linux on a processor with AVX2" > "$SKIP_FILE"
  exit 0
fi

stet build bench/excerpt.stet --no-avx512 -o "$work/excerpt"

# Takes the usual count in thousands, and then the excerpt's arguments. It allows 15% more. If a
# change or a new compiler is worth more than that, put the new count here.
expect_instructions() {
  usual=$1
  shift
  STET_CORES=1 valgrind --tool=cachegrind --cache-sim=no --cachegrind-out-file="$work/counts" \
    --quiet "$work/excerpt" "$@" > /dev/null
  found=$(($(sed -n 's/^summary: //p' "$work/counts") / 1000))
  echo "$*: $found thousand instructions, usually $usual"
  [ $((found * 100)) -le $((usual * 115)) ]
}

expect_instructions 13490 free 2000 6
expect_instructions 51190 free 6000 6
expect_instructions 41350 still_star 2000 24
expect_instructions 26780 moving_star 2000 6
