#!/bin/sh
# Releases every i128 call under `must not panic`. Only the 128-bit types reach wide_rows.stet.
exec tests/importers/no-panics.sh i128
