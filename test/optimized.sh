#!/bin/sh
# Compares optimized steps with the plain version, on this processor's real vector instructions.
set -eu

stet test --optimized tests/full_size.tests tests/flight.tests tests/company.tests \
  tests/gathering.tests tests/cues.tests tests/changes.tests
