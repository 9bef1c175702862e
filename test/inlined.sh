#!/bin/sh
# Checks that every helper is inlined, for all ten types. The slice calls are near the compiler's
# limit on size, and one that passes it can lose its AVX-512 copy and take twice as long.
set -e
mkdir -p tmp
stet build --lib c --shared tests/divisions/calls.stet -o tmp/inlined > tmp/inlined.log 2>&1
cat tmp/inlined.log
! grep -q not-inlined tmp/inlined.log
