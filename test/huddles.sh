#!/bin/sh
# Times huddles in an optimized build. One core gives steadier times beside the other scripts.
set -eu

work=$(mktemp -d)
trap 'rm -rf "$work"' EXIT

stet build bench/huddles.stet -o "$work/huddles"
STET_CORES=1 "$work/huddles"
