#!/bin/sh
# Releases every call under `must not panic`, for each of the ten types and from generic code, in a
# few minutes. Run it from the project's top.
exec tests/importers/no-panics.sh u8 u16 u32 u64 U128 i8 i16 i32 Int i128 generic
