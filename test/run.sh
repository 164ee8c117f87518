#!/bin/sh
# Tests the built program, $PROGRAM. It runs in an empty folder.
set -eu

"$PROGRAM" --help | grep -q serve
if "$PROGRAM" -d queue serve --config missing.json 2> err; then exit 1; fi
grep -q missing.json err
