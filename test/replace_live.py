#!/usr/bin/env python3
"""Replaces a feed as README.md says to, and checks that one whole catalog is served throughout."""
import os
import subprocess
import tempfile
from contextlib import contextmanager, suppress
from pathlib import Path
from subprocess import DEVNULL

from helpers import TOP, begin_case, succeed
from replacement import live_ids, make_feed, partner, repeating, replace_feed, replace_or_stop


@contextmanager
def running(command):
    """Starts a command over and over. A run that waits for the lock doesn't hold up the next."""
    runs = []

    def start():
        run = subprocess.Popen(command.split(), stdin=DEVNULL, stdout=DEVNULL, stderr=DEVNULL)
        runs.append(run)
        with suppress(subprocess.TimeoutExpired):
            run.wait(0.1)

    try:
        with repeating(start):
            yield
    finally:
        for run in runs:
            run.wait()


def try_layout(layout, path, has_to_work):
    """The layout's commands rearrange `feed` and `new`, and leave the new feed at this path."""
    begin_case(f"the script works or stops, after {layout}")
    make_feed("feed", ["a"])
    make_feed("new", ["a", "b"])
    succeed(layout)
    has_worked = replace_or_stop(path, ["a", "b"])
    assert has_worked or not has_to_work
    assert has_worked or succeed(f"shardfeed verify {path}")


begin_case("a job runs init during the script")
make_feed("feed", ["a"])
make_feed("new", ["a", "b"])
with running("shardfeed init feed"):
    replace_feed()
assert live_ids() == ["a", "b"]

for command in ["init feed", "apply feed -", "recover feed", "set feed --grace 2h", "verify feed"]:
    begin_case(f"one whole catalog is served throughout, while a job runs {command}")
    make_feed("feed", ["a"])
    make_feed("new", ["a", "b"])
    with repeating(partner(["a"], ["a", "b"])), running(f"shardfeed {command}"):
        replace_feed()
    assert live_ids() == ["a", "b"]

for layout, path, has_to_work in [
    ("mkdir backups; mv new backups", "backups/new", True),
    ("mv new/public new/www; ln -s www new/public", "new", True),
    ("mv feed first; ln -s first feed", "new", True),
    ("mkdir backups; mv new backups/a; ln -s a backups/new", "backups/new", False),
    ("mv new/public new/www; ln -s $PWD/new/www new/public", "new", False),
    ("mv new/public/shards new/a; ln -s ../../new/a new/public/shards", "new", False),
    ("mv new feed", "feed/new", False),
    ("mkdir -p old/public", "new", False),
]:
    try_layout(layout, path, has_to_work)

if not os.access("/dev/shm", os.W_OK) or os.stat("/dev/shm").st_dev == TOP.stat().st_dev:
    Path(os.environ["SKIP_FILE"]).write_text("the last three cases need a second file system")
    raise SystemExit

with tempfile.TemporaryDirectory(dir="/dev/shm") as other_disk:
    begin_case("a backup is restored from another disk")
    many = [f"{number:04}" for number in range(300)]
    make_feed("feed", ["a"])
    make_feed(f"{other_disk}/backup", many, "--max-shard-size 40")
    replace_or_stop(f"{other_disk}/backup", many)

    for layout, path, has_to_work in [
        ("mv feed first; ln -s first feed; mv new $AWAY", "$AWAY/new", True),
        ("mv new $AWAY; ln -s $AWAY/new new", "new", False),
    ]:
        os.environ["AWAY"] = tempfile.mkdtemp(dir=other_disk)
        try_layout(layout, path, has_to_work)
