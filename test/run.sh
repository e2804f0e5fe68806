#!/bin/sh
set -eu
# Tries the built program, $PROGRAM, on a real disk. It runs in an empty folder.

"$PROGRAM" init feed
grep -qF '"shards":[]' feed/public/index.json
