#!/bin/sh
# The same as sweep.sh, without AVX-512.
set -e
mkdir -p tmp
stet build tests/sweep/main.stet -o tmp/sweep-no-avx512 --no-avx512
tmp/sweep-no-avx512
