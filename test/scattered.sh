#!/bin/sh
set -eu
# Changes a thousand products all over a catalog of two million, and checks that a partner only has
# to fetch those. Then it changes nearly all of them.
. "$(dirname "$0")/helpers.sh"

state() { sed 's/.*"state":"\([0-9a-f]*\)".*/\1/' feed/public/index.json; }
publish() { sed 's/.*/{"op":"put","product":&}/' | "$PROGRAM" apply feed -; }

expect_no_leftovers() {
  expect_equal "$(ls -A feed/public/shards | sort)" \
    "$(grep -o '[0-9a-f]*\.jsonl' feed/public/index.json | sort -u)"
}

# Prints products with this stock, given the first id and the distance between ids.
products() { seq -f '{"id":"%07.0f","variants":[{"sku":"S","stock":'"$1"'}]}' "$2" "$3" 1999999; }

"$PROGRAM" init feed --max-shard-size 1MB --grace 0s --keep-changes 10
products 0 0 1 | publish
loaded=$(state)

# The lock doesn't keep `changes` waiting.
products 1 0 2000 | publish
expect_equal "$(flock feed "$PROGRAM" changes feed "$loaded")" "$(products 1 0 2000)"
restocked=$(state)

# It ends with the state that it reached, unless its output was lost.
expect_equal "$("$PROGRAM" changes feed "$loaded" 2>&1 | tail -n 1)" "shardfeed: reached $restocked"
code=0
"$PROGRAM" changes feed "$loaded" > /dev/full 2> errors || code=$?
expect_equal "$code $(grep -c reached errors)" "101 0"

# The two steps together would be larger than the shards, so the first is dropped.
products 2 1 1 | publish
expect_equal "$("$PROGRAM" changes feed "$restocked" | cksum)" "$(products 2 1 1 | cksum)"
code=0
"$PROGRAM" changes feed "$loaded" || code=$?
expect_equal "$code" 4

"$PROGRAM" verify feed
expect_no_leftovers

# Turning the steps off gives their space back, since the index that listed them promised no grace.
settings=$("$PROGRAM" set feed --grace 1h --keep-changes 0)
expect_equal "$settings" "grace_seconds 3600, keep_changes 0"
grep -q '"changes":\[\]' feed/public/index.json
expect_no_leftovers
