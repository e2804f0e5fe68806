#!/bin/sh
set -eu
# Loads two million products into the built program, changes one, repairs a shard, and then deletes
# nearly all.
. "$(dirname "$0")/helpers.sh"

"$PROGRAM" init feed --max-shard-size 1MB --grace 0s

# The ids come in a scrambled order.
summary=$(awk 'BEGIN {
  for (i = 0; i < 2000000; i++)
    printf "{\"op\":\"put\",\"product\":{\"id\":\"%07d\",\"variants\":[{\"sku\":\"S\"}]}}\n",
      i * 7919 % 2000000
}' | "$PROGRAM" apply feed -)
expect_match "$summary" "generation 1: 2,000,000 products in *"
expect_match "$("$PROGRAM" cat feed | cut -d '"' -f 4 | cksum)" "$(seq -w 0 1999999 | cksum)"
[ "$(stat -c %s feed/public/shards/* | sort -n | tail -n 1)" -le 1000000 ]

echo '{"op":"put_variant","id":"1234567","variant":{"sku":"M"}}' > one.jsonl
expect_match "$("$PROGRAM" apply feed one.jsonl)" "* kept, 1 new, 1 retired)"

# A repair finds the one lost shard among them all.
mv "$(ls -d feed/public/shards/* | head -n 1)" lost.jsonl
summary=$(sed 's/.*/{"op":"put","product":&}/' lost.jsonl | "$PROGRAM" apply feed - --repair)
expect_match "$summary" "generation 2: 2,000,000 products in * kept, 0 new, 0 retired)"

summary=$(awk 'BEGIN {
  for (i = 0; i < 2000000; i++) if (i % 1000) printf "{\"op\":\"delete\",\"id\":\"%07d\"}\n", i
}' | "$PROGRAM" apply feed -)
expect_match "$summary" "generation 3: 2,000 products in 1 shard *"
expect_match "$(ls -A feed/public/shards | wc -l)" 1
"$PROGRAM" verify feed
