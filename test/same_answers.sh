#!/bin/sh
# The tests run vectors a lane at a time, on one core. This checks that the optimized builds, which
# designers run, give the same answers to the bit, on any number of cores.
set -eu

work=$(mktemp -d)
trap 'rm -rf "$work"' EXIT

stet build bench/fingerprint.stet --dev -o "$work/development"
STET_CORES=1 "$work/development" > "$work/expected"
test -s "$work/expected"

stet build bench/fingerprint.stet -o "$work/optimized"
builds="development optimized"

# Most laptops have no AVX-512, and run another version of each `simd fn`.
if [ "$(uname -m)" = x86_64 ]; then
  stet build bench/fingerprint.stet --no-avx512 -o "$work/without-avx512"
  builds="$builds without-avx512"
fi

for build in $builds; do
  for cores in 1 2 3 4 8; do
    echo "the $build build, with STET_CORES=$cores"
    STET_CORES=$cores "$work/$build" > "$work/found"
    diff "$work/expected" "$work/found"
  done
done
