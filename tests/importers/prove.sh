#!/bin/sh
# Takes some types, such as `u8 i128`, and proves every call's answer for each from another project.
#
# An importer proves the package's claims again, for just the types that it uses and without
# proofs/found/. So a proof that passes here at home can still stop its release.
: "${1:?give at least one type}"
. tests/importers/project.sh
start_project app tool

for type in "$@"; do
  case $type in
    [uU]*) program=unsigned ;;
    *) program=signed ;;
  esac

  echo "proving tests/importers/$program.stet for $type"
  program_for "$program" "$type" > src/main.stet
  rm -rf proofs
  stet prove --thorough
done
