#!/bin/sh
# Proves every i128 call's answer from another project. The 128-bit proofs are the hardest.
exec test/import.sh i128
