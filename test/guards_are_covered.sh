#!/bin/sh
# The package's guards are only proved for a program's value type if proved.stet is loaded with it.
# Nothing else would notice a benchmark, script or example that had been left out.
set -eu

status=0
for program in $(grep -l '^fn main' bench/*.stet test/*.stet examples/*.stet); do
  case $program in
    examples/*) file=examples/guards.stet line="import ./$(basename "$program" .stet)" ;;
    *) file=$program line='import /proved' ;;
  esac

  grep -Eq "^$line( |\$)" "$file" || { echo "$file needs \`$line\`"; status=1; }
done

exit $status
