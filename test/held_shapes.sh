#!/bin/sh
# Holds shapes for up to a minute each, at full size. That needs an optimized build.
set -eu

work=$(mktemp -d)
trap 'rm -rf "$work"' EXIT

stet build bench/held_shapes.stet -o "$work/held_shapes"
"$work/held_shapes"
