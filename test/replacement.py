"""What the tests of README.md's script for replacing a feed share. Each has its own subject:

replace_shards.py  The old feed's shards and promises come along, even if either feed is damaged.
replace_files.py   The owner's files come along.
replace_live.py    One whole catalog is served throughout, whatever runs and wherever the feeds are.
"""
import json
import re
import shutil
import threading
from concurrent.futures import ThreadPoolExecutor
from contextlib import contextmanager
from pathlib import Path

from helpers import TOP, shell, succeed

README = (Path(__file__).resolve().parent.parent / "README.md").read_text()
SCRIPT = re.search(r"^## Replacing a feed.*?^```sh\n(.*?)^```", README, re.S | re.M)[1]

# Each stage of the script lasts long enough to be seen, as on a busy machine.
(TOP / "slow").mkdir()
for tool in ["cp", "ln", "mv", "rm"]:
    (TOP / "slow" / tool).write_text(f'#!/bin/sh\n{shutil.which(tool)} "$@" && sleep 0.2\n')
    (TOP / "slow" / tool).chmod(0o755)


def script_for(new):
    return f'PATH="{TOP}/slow:$PATH"\n' + re.sub(r"\bnew\b", new, SCRIPT)


def replace_feed():
    succeed(script_for("new"))


def put(feed, ids):
    lines = [json.dumps({"op": "put", "product": {"id": id, "variants": []}}) for id in ids]
    return succeed(f"shardfeed apply {feed} -", "\n".join(lines))


def make_feed(folder, ids, options=""):
    succeed(f"shardfeed init {folder} {options}")
    put(folder, ids)


def fingerprint(folder):
    return succeed(f"cd {folder}; find . -type f -exec sha256sum {{}} + | sort")


def live_index():
    return Path("feed/public/index.json").read_text()


def live_ids():
    return [json.loads(line)["id"] for line in succeed("shardfeed cat feed").splitlines()]


def fetch_shards(index):
    names = [shard["name"] for shard in json.loads(index)["shards"]]
    return [Path("feed/public/shards", name).read_bytes() for name in names]


def read_as_partner(index):
    """Fetches every shard of an index, and returns the ids."""
    return [json.loads(line)["id"] for line in b"".join(fetch_shards(index)).splitlines()]


def partner(*catalogs):
    """Each call finishes the index that's live now, and checks that a new reader gets a catalog."""
    first = live_index()

    def look():
        assert read_as_partner(first) == catalogs[0]
        assert read_as_partner(live_index()) in catalogs

    return look


@contextmanager
def repeating(*actions):
    """Does each action over and over, in a thread of its own, and passes on its failure."""
    done = threading.Event()

    def repeat(action):
        while not done.is_set():
            action()

    with ThreadPoolExecutor(len(actions)) as pool:
        runs = [pool.submit(repeat, action) for action in actions]
        try:
            yield
        finally:
            done.set()
    for run in runs:
        run.result()


def replace_or_stop(new, catalog):
    """The script has to put in this catalog, or else say why not and leave the live feed alone."""
    was, files = live_ids(), fingerprint("feed")
    with repeating(partner(was, catalog)):
        outcome = shell(script_for(new))
    if outcome.returncode == 0:
        assert live_ids() == catalog
    else:
        assert outcome.stderr and fingerprint("feed") == files, outcome.stderr
    return outcome.returncode == 0
