#!/usr/bin/env python3
"""Replaces a feed as README.md says to, and checks that partners can finish what they began."""
import hashlib
import json
import os
import time
from itertools import product
from pathlib import Path

from helpers import begin_case, shell, succeed
from replacement import (
    fetch_shards, fingerprint, live_index, make_feed, put, replace_feed, script_for,
)

LINE_OF_C = '{"id":"c","variants":[]}\n'
SHARD_OF_C = f"public/shards/{hashlib.sha256(LINE_OF_C.encode()).hexdigest()}.jsonl"
THREE_INTACT = "generation 1: 3 products in 3 shards, all intact\n"
THREE_IN_GRACE = "0 shards removed, 3 still in grace\n"


def make_small_feed(folder, limit, grace="1h"):
    """Makes a feed of a, c and e. A limit of 40 gives each a shard."""
    make_feed(folder, ["a", "c", "e"], f"--max-shard-size {limit} --grace {grace}")


def delete(feed, id):
    succeed(f"shardfeed apply {feed} -", json.dumps({"op": "delete", "id": id}))


begin_case("partners can finish reading the old feed")
make_feed("feed", ["cap"])
retired = live_index()
put("feed", ["mug"])
wanted = {index: fetch_shards(index) for index in [retired, live_index()]}
make_feed("new", ["hat", "mug"], "--max-shard-size 40")
replace_feed()
assert succeed("shardfeed recover feed") == "0 shards removed, 2 still in grace\n"
assert {index: fetch_shards(index) for index in wanted} == wanted
assert succeed("shardfeed verify feed") == "generation 1: 2 products in 2 shards, all intact\n"

begin_case("the new feed has a shorter grace period")
make_small_feed("feed", 40)
make_small_feed("new", 100, "1s")
replace_feed()
succeed("shardfeed recover feed")
time.sleep(2)
assert succeed("shardfeed recover feed") == THREE_IN_GRACE

begin_case("the feed is a link")
make_small_feed("first", 40)
os.symlink("first", "feed")
make_small_feed("new", 100, "0s")
replace_feed()
assert os.readlink("feed") == "new"
assert succeed("shardfeed recover feed") == THREE_IN_GRACE

begin_case("a damaged feed doesn't take the place of a good one")
make_small_feed("feed", 100)
make_small_feed("new", 40)
os.remove(f"new/{SHARD_OF_C}")
assert shell(script_for("new")).returncode == 3
assert succeed("shardfeed verify feed") == "generation 1: 3 products in 1 shard, all intact\n"

for problem, damage in [
    ("a damaged shard", f"echo junk > feed/{SHARD_OF_C}"),
    ("lost its public folder", "rm -r feed/public; mkdir -p feed/public/shards"),
    ("the wrong state", """sed -i 's/"name":"5/"name":"6/' feed/public/index.json"""),
]:
    begin_case(f"a backup gets a feed going again that has {problem}")
    make_small_feed("feed", 40)
    succeed(f"cp -a feed new; {damage}")
    assert shell("shardfeed verify feed").returncode == 3
    replace_feed()
    assert succeed("shardfeed verify feed") == THREE_INTACT
    assert put("feed", ["g"]).startswith("generation 2: 4 products in 4 shards (")

FATES = {
    "intact": lambda path: None,
    "altered": lambda path: path.write_text(LINE_OF_C.replace("c", "x")),
    "cut": lambda path: os.truncate(path, 10),
    "missing": os.remove,
}

# If either feed has a shard intact, partners get it intact. The old feed is never changed.
FEEDS = ["feed", "new"]
for list_c, spoiled, fate in product([FEEDS, ["feed"], ["new"], []], FEEDS, FATES):
    begin_case(f"a shard that's in the index of {list_c} is {fate} in {spoiled}")
    for folder in FEEDS:
        make_small_feed(folder, 40)
        if folder not in list_c:
            delete(folder, "c")

    FATES[fate](Path(spoiled, SHARD_OF_C))
    before = fingerprint("feed")
    replace_feed()
    succeed("shardfeed recover feed; shardfeed verify feed")
    assert Path("feed", SHARD_OF_C).read_text() == LINE_OF_C
    assert fingerprint("old") == before

# Whatever feeds and batches follow an index, a partner can finish it within its grace period.
for graces, limit, between in product(
    [["0s"], ["0s", "0s"], ["0s", "1h", "0s"]], [40, 100], ["nothing", "recover", "batch"]
):
    begin_case(f"feeds of limit {limit} and periods {graces} follow, with {between} between")
    make_small_feed("feed", 40)
    seen = [live_index()]
    delete("feed", "e")
    seen.append(live_index())

    for grace in graces:
        make_small_feed("new", limit, grace)
        replace_feed()
        succeed("rm -r old")
        seen.append(live_index())
        if between == "recover":
            succeed("shardfeed recover feed")
        elif between == "batch":
            delete("feed", "c")
        seen.append(live_index())

    delete("feed", "a")
    for index in seen:
        if json.loads(index)["grace_seconds"] == 3600:
            fetch_shards(index)
