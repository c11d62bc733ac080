#!/bin/sh
# Compares the times of steps with detailed shapes and with a plain one, in a development build.
set -eu

work=$(mktemp -d)
trap 'rm -rf "$work"' EXIT

stet build bench/detailed_shapes.stet --dev -o "$work/detailed_shapes"
"$work/detailed_shapes"
