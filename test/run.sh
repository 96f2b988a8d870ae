#!/bin/sh
# Builds the sample memoir with the built program, $PROGRAM. It runs in an empty folder.
set -eu

sample=$(dirname "$0")/../sample
cp -R "$sample/memoir.json" "$sample/chapters" .

"$PROGRAM" build
grep -q 'In Chapter 3 I find out' editions/ann.html
grep -q 'In Chapter 2 I find out' editions/luis.html
test "$(grep -c Elena editions/ann.html)" = 0
test "$(grep -c Walter editions/luis.html)" = 0
