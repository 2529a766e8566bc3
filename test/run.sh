#!/bin/sh
# Runs the built program, $PROGRAM, on the example that README.md shows.
set -eu
examples=$(dirname "$0")/../examples

cp "$examples/ward.json" .
"$PROGRAM" ward.json > report.txt
diff "$examples/ward.txt" report.txt
sed -n '/^```text$/,/^```$/p' "$examples/../README.md" | grep -v '^```' | diff - report.txt

code=0
echo '{}' | "$PROGRAM" - > out 2> err || code=$?
[ "$code" = 1 ]
[ ! -s out ]
grep -q agreement err
