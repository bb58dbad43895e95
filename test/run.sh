#!/bin/sh
# Runs the built program, $PROGRAM, on the files in example/. It starts in an empty folder.
set -eu
cp "$(dirname "$0")"/../example/* .

"$PROGRAM" --products products.json --sales sales.csv northland.json southland.json > out
grep -qF 'Northland: 2,970.76 EUR due' out

code=0
"$PROGRAM" --products products.json --sales sales.csv northland.json > out 2> err || code=$?
test "$code" = 1
test ! -s out
grep -qF 'no fee table' err

# A declaration that's cut short by a full disk mustn't look like a whole one.
if [ -w /dev/full ]; then
  code=0
  "$PROGRAM" --products products.json --sales sales.csv ./*land.json > /dev/full 2> err || code=$?
  test "$code" = 3
  grep -qF 'the output is incomplete' err
fi
