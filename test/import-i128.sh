#!/bin/sh
# Proves every i128 call's answer from another project. The 128-bit proofs are the hardest.
exec tests/importers/prove.sh i128
