#!/bin/sh
# Proves every call's answer from another project, for each of the ten types, in about two minutes.
# Run it from the project's top.
exec test/import.sh all
