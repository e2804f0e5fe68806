#!/bin/sh
set -eu
# Replaces a live feed as README.md says to, and checks that partners can finish what they began.
. "$(dirname "$0")/helpers.sh"

put() { echo '{"op":"put","product":{"id":"'"$1"'","variants":[]}}'; }

# The steps are taken from README.md itself.
steps=$(sed -n '/^## Replacing a feed/,/^## /p' "$(dirname "$0")/../README.md" |
  sed -n '/^```sh$/,/^```$/{/^```/!p}')
replace_feed() { sh -ec "$steps"; }

top=$PWD
mkdir commands
ln -s "$PROGRAM" commands/shardfeed
PATH=$top/commands:$PATH

begin_case() { echo "$1"; cd "$(mktemp -d -p "$top")"; }

# Makes a feed of a, c and e, given its folder, limit and grace. A limit of 40 gives each a shard.
make_feed() {
  "$PROGRAM" init "$1" --max-shard-size "$2" --grace "$3"
  { put a; put c; put e; } | "$PROGRAM" apply "$1" - > /dev/null
}

line_of_c='{"id":"c","variants":[]}'
shard_of_c=public/shards/$(echo "$line_of_c" | sha256sum | cut -d ' ' -f 1).jsonl

# Fetches the shards of an index that a partner read earlier.
finish_reading() {
  for name in $(grep -o '[0-9a-f]*\.jsonl' "$1"); do cat "feed/public/shards/$name"; done
}

begin_case "partners can finish reading the old feed"
"$PROGRAM" init feed
put cap | "$PROGRAM" apply feed -
cp feed/public/index.json retired-index
put mug | "$PROGRAM" apply feed -
cp feed/public/index.json last-index
wanted=$(finish_reading retired-index; finish_reading last-index)

"$PROGRAM" init new --max-shard-size 40
{ put hat; put mug; } | "$PROGRAM" apply new -
echo "Require valid-user" > feed/public/shards/.htaccess
replace_feed
expect_equal "$(cat feed/public/shards/.htaccess)" "Require valid-user"

summary=$("$PROGRAM" recover feed)
expect_equal "$(finish_reading retired-index; finish_reading last-index)" "$wanted"
expect_equal "$summary" "0 shards removed, 2 still in grace"
expect_equal "$("$PROGRAM" verify feed)" "generation 1: 2 products in 2 shards, all intact"

begin_case "the owner's files come along, wherever they are"
make_feed feed 40 1h
make_feed new 100 1h
own_files=".htpasswd public/.htaccess public/shards/sample.jsonl"
for file in $own_files; do echo "$file" > "feed/$file"; done
replace_feed
for file in $own_files; do expect_equal "$(cat "feed/$file")" "$file"; done

begin_case "a backup is restored over a damaged shard"
make_feed feed 40 1h
cp -a feed new
echo junk > "feed/$shard_of_c"
replace_feed
expect_equal "$("$PROGRAM" verify feed)" "generation 1: 3 products in 3 shards, all intact"

begin_case "a damaged feed doesn't take the place of a good one"
make_feed feed 100 1h
make_feed new 40 1h
rm "new/$shard_of_c"
code=0
replace_feed || code=$?
expect_equal "$code" 3
expect_equal "$("$PROGRAM" verify feed)" "generation 1: 3 products in 1 shard, all intact"

begin_case "the new feed has a shorter grace period"
make_feed feed 40 1h
make_feed new 100 1s
replace_feed
"$PROGRAM" recover feed
sleep 2
expect_equal "$("$PROGRAM" recover feed)" "0 shards removed, 3 still in grace"

begin_case "the feed is a link"
make_feed first 40 1h
ln -s first feed
make_feed new 100 0s
replace_feed
expect_equal "$(readlink feed)" new
expect_equal "$("$PROGRAM" recover feed)" "0 shards removed, 3 still in grace"

begin_case "a backup is restored over a feed that has lost its public folder"
make_feed feed 40 1h
cp -a feed new
rm -r feed/public
mkdir -p feed/public/shards
replace_feed
expect_equal "$("$PROGRAM" verify feed)" "generation 1: 3 products in 3 shards, all intact"

begin_case "a backup gets a feed going again whose index has the wrong state"
make_feed feed 40 1h
cp -a feed new
sed -i 's/"name":"5/"name":"6/' feed/public/index.json
code=0
"$PROGRAM" verify feed || code=$?
expect_equal "$code" 3
replace_feed
expect_equal "$(put g | "$PROGRAM" apply feed - | cut -d '(' -f 1)" \
  "generation 2: 4 products in 4 shards "

leave_shard() {
  case $1 in
    altered) echo "$line_of_c" | tr c x > "$2" ;;
    cut) truncate -s 10 "$2" ;;
    missing) rm "$2" ;;
  esac
}

fingerprint() { (cd "$1" && find . -type f -exec sha256sum {} + | sort); }

# If either feed has a shard intact, partners get it intact. The old feed is never changed.
for lists_c in "feed new" feed new neither; do
  for spoiled in feed new; do
    for state in intact altered cut missing; do
      begin_case "a shard that's in the index of $lists_c is $state in $spoiled"
      for folder in feed new; do
        make_feed $folder 40 1h
        case $lists_c in
          *$folder*) ;;
          *) echo '{"op":"delete","id":"c"}' | "$PROGRAM" apply $folder - > /dev/null ;;
        esac
      done

      leave_shard $state "$spoiled/$shard_of_c"
      before=$(fingerprint feed)
      replace_feed
      "$PROGRAM" recover feed > /dev/null
      "$PROGRAM" verify feed > /dev/null
      expect_equal "$(cat "feed/$shard_of_c")" "$line_of_c"
      expect_equal "$(fingerprint old)" "$before"
    done
  done
done

# Keeps a copy of the live index, if it promises an hour.
note_promise() {
  if grep -q '"grace_seconds":3600' feed/public/index.json; then
    cp feed/public/index.json "$(mktemp -p promised)"
  fi
}

# Whatever feeds and batches follow an index, a partner can finish it within its grace period.
for graces in "0s" "0s 0s" "0s 1h 0s"; do
  for limit in 40 100; do
    for between in nothing recover batch; do
      begin_case "feeds with a limit of $limit and periods of $graces follow, with $between between"
      mkdir promised
      make_feed feed 40 1h
      note_promise
      echo '{"op":"delete","id":"e"}' | "$PROGRAM" apply feed - > /dev/null
      note_promise

      for grace in $graces; do
        make_feed new $limit $grace
        replace_feed
        rm -r old
        note_promise
        case $between in
          recover) "$PROGRAM" recover feed ;;
          batch) echo '{"op":"delete","id":"c"}' | "$PROGRAM" apply feed - ;;
        esac
        note_promise
      done

      echo '{"op":"delete","id":"a"}' | "$PROGRAM" apply feed -
      for index in promised/*; do finish_reading "$index" > /dev/null; done
    done
  done
done
