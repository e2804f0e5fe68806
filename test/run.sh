#!/bin/sh
set -eu
# Tries the built program, $PROGRAM, with the real clocks, locks and permissions.
. "$(dirname "$0")/helpers.sh"

put() { echo '{"op":"put","product":{"id":"mug","variants":[{"sku":"'"$1"'"}]}}'; }

umask 022
"$PROGRAM" init feed --grace 1s
put red > red.jsonl
"$PROGRAM" apply feed red.jsonl
put blue | "$PROGRAM" apply feed -
expect_equal "$(ls feed/public/shards | wc -l)" 2
sleep 2
expect_equal "$("$PROGRAM" recover feed)" "1 shard removed, 0 still in grace"

# A web server that runs as another user can read the feed.
expect_equal "$(stat -c %a feed/public/index.json feed/public/shards/* | sort -u)" 644

# A batch that changes nothing replaces no public file.
identities() { stat -c '%n %i %y' feed/public/index.json feed/public/shards/*; }
before=$(identities)
put blue | "$PROGRAM" apply feed -
expect_equal "$(identities)" "$before"

# flock(1) keeps a writer waiting, but not a reader.
code=0
flock feed timeout 1 "$PROGRAM" apply feed red.jsonl || code=$?
expect_equal "$code" 124
expect_equal "$(flock feed "$PROGRAM" cat feed)" '{"id":"mug","variants":[{"sku":"blue"}]}'

# If the feed is moved under its lock, a writer that was waiting follows it.
exec 9< feed
flock 9
"$PROGRAM" apply feed red.jsonl 9<&- &
sleep 1
cp -a feed copy && mv feed old && mv copy feed
exec 9<&-
wait $!
expect_equal "$("$PROGRAM" cat feed)" '{"id":"mug","variants":[{"sku":"red"}]}'
expect_equal "$("$PROGRAM" cat old)" '{"id":"mug","variants":[{"sku":"blue"}]}'
