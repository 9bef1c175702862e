#!/bin/sh
# Releases every u8 call under `must not panic`.
exec tests/importers/no-panics.sh u8
