#!/bin/sh
# Checks that the examples have no wrong bars, and come back from another key sounding the same.
set -eu

for tune in "$(dirname "$0")"/../examples/*.txt; do
  "$PROGRAM" notes "$tune" > before
  "$PROGRAM" transpose "$tune" --by 8 > moved
  "$PROGRAM" transpose moved --by -8 > back
  "$PROGRAM" notes back > after
  diff before after
done

# Output that can't be written ends with 3.
if [ -w /dev/full ]; then
  code=0
  "$PROGRAM" notes back > /dev/full 2> err || code=$?
  [ "$code" = 3 ]
fi
