#!/bin/sh
# Tries the built program, $PROGRAM. It runs in an empty folder.
set -eu

"$PROGRAM" --help | grep -q usage

code=0
"$PROGRAM" check --config missing.json 2> err || code=$?
[ "$code" = 2 ]
grep -q 'no such file' err
