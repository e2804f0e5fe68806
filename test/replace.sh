#!/bin/sh
set -eu
# Replaces a live feed as README.md says to, and checks that partners can finish what they began.

expect_equal() { [ "$1" = "$2" ] || { echo "expected '$2', but got '$1'"; exit 1; }; }
put() { echo '{"op":"put","product":{"id":"'"$1"'","variants":[]}}'; }

replace_feed() {
  flock feed sh -ec '
    cp -a feed/public/shards/. new/public/shards
    rm -f new/retired.json
    sync -f new
    mv -T feed old && mv -T new feed'
}

# Fetches the shards of an index that a partner read earlier.
finish_reading() {
  for name in $(grep -o '[0-9a-f]*\.jsonl' "$1"); do cat "feed/public/shards/$name"; done
}

"$PROGRAM" init feed
put cap | "$PROGRAM" apply feed -
cp feed/public/index.json retired-index
put mug | "$PROGRAM" apply feed -
cp feed/public/index.json last-index
wanted=$(finish_reading retired-index; finish_reading last-index)

"$PROGRAM" init new --max-shard-size 40
{ put hat; put mug; } | "$PROGRAM" apply new -
replace_feed

summary=$("$PROGRAM" recover feed)
expect_equal "$(finish_reading retired-index; finish_reading last-index)" "$wanted"
expect_equal "$summary" "0 shards removed, 2 still in grace"
expect_equal "$("$PROGRAM" verify feed)" "generation 1: 2 products in 2 shards, all intact"
