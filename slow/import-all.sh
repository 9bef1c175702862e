#!/bin/sh
# Proves every call's answer from another project, for each of the ten types, in a few minutes.
# Run it from the project's top.
exec tests/importers/prove.sh u8 u16 u32 u64 U128 i8 i16 i32 Int i128
