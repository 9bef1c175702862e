#!/bin/sh
# Releases every U128 call under `must not panic`. Only the 128-bit types reach wide_rows.stet.
exec tests/importers/no-panics.sh U128
