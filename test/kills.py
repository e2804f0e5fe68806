#!/usr/bin/env python3
"""Kills the built program at random moments, while a partner keeps reading the feed."""
import hashlib
import json
import os
import random
import subprocess
import threading
import time
from concurrent.futures import ThreadPoolExecutor
from pathlib import Path

PROGRAM = os.environ["PROGRAM"]
PUBLIC = Path("feed/public")
IDS = [f"{number:04}" for number in range(1000)]
LIMIT = 4000


def start_batch(version):
    """Gives every product this version, and a size that makes shards split and join."""
    with open("batch", "w") as batch:
        for id in IDS:
            product = {"id": id, "version": version, "pad": "x" * (version % 3 * 60), "variants": []}
            print(json.dumps({"op": "put", "product": product}), file=batch)
    return subprocess.Popen([PROGRAM, "apply", "feed", "batch"], stdout=subprocess.DEVNULL)


def fetch_version(index):
    """Checks every shard of an index, and returns the one version that its products have."""
    products = []
    for shard in json.loads(index)["shards"]:
        contents = (PUBLIC / "shards" / shard["name"]).read_bytes()
        assert shard["name"] == hashlib.sha256(contents).hexdigest() + ".jsonl"
        assert len(contents) == shard["bytes"] <= LIMIT
        products += map(json.loads, contents.splitlines())
    assert [product["id"] for product in products] == IDS
    [version] = {product["version"] for product in products}
    return version


def keep_reading(done):
    seen = set()
    while not done.is_set():
        index = (PUBLIC / "index.json").read_bytes()
        fetch_version(index)
        seen.add(index)
    return seen


subprocess.run([PROGRAM, "init", "feed", "--max-shard-size", str(LIMIT)], check=True)
started = time.monotonic()
assert start_batch(0).wait() == 0
run_time = time.monotonic() - started

done = threading.Event()
with ThreadPoolExecutor() as pool:
    partner = pool.submit(keep_reading, done)
    try:
        for version in range(1, 60):
            run = start_batch(version)
            time.sleep(random.uniform(0, 4 * run_time))
            run.kill()
            assert run.wait() in (0, -9)
        assert start_batch(60).wait() == 0
    finally:
        done.set()

# Every index that the partner saw is still in its grace period.
for index in partner.result():
    fetch_version(index)
assert fetch_version((PUBLIC / "index.json").read_bytes()) == 60
assert not list(Path("feed").rglob(".*")), "a half-written file was left behind"
