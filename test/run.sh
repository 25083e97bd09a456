#!/bin/sh
# Tries the built program, $PROGRAM, on the example. It runs in an empty folder.
set -eu
examples=$(dirname "$0")/../examples

"$PROGRAM" check "$examples/drive.layout" "$examples/drive.bin" | grep -qF 'Wrong fields: 0 of 6.'
"$PROGRAM" --help | grep -q usage
