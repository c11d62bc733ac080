#!/bin/sh
# Runs the spec's rehearsal in a development build, which has no optimizing or vectors. One takes
# 5 to 15 seconds there, and the limit leaves room for a slow or busy machine. speed.sh gives an
# optimized build a tighter one.
set -eu

work=$(mktemp -d)
trap 'rm -rf "$work"' EXIT

stet build bench/rehearsal.stet --dev -o "$work/rehearsal"
"$work/rehearsal" 40
