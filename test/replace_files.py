#!/usr/bin/env python3
"""Replaces a feed as README.md says to, and checks that each of the owner's files comes along."""
import os
import random
import re
import stat
from contextlib import suppress
from pathlib import Path

from helpers import begin_case, succeed
from replacement import (
    live_ids, live_index, make_feed, read_as_partner, repeating, replace_feed, replace_or_stop,
)

HASHED = "0" * 64 + ".jsonl"
FILES = [".htaccess", "sample.jsonl", "index.json", "retired.json", HASHED, "-a b\n", "\udcff"]
FOLDERS = ["docs", ".git", "public", "shards"]
PROGRAMS = re.compile(r"retired\.json|public(/index\.json|/shards(/[0-9a-f]{64}\.jsonl)?)?")


def scatter(rng, feed):
    """Gives a feed some files of its owner's, of every kind and with any permissions."""
    for _ in range(25):
        base = rng.choice(["", "public", "public/shards"])
        place = Path(base, *rng.choices(FOLDERS, k=rng.randrange(3)), rng.choice(FILES))
        path = feed / place
        if PROGRAMS.fullmatch(str(place)) or os.path.lexists(path):
            continue
        path.parent.mkdir(parents=True, exist_ok=True)
        if not PROGRAMS.fullmatch(str(place.parent)) and place.parent != Path():
            path.parent.chmod(rng.choice([0o700, 0o755, 0o2770, 0o1777]))
        kind = rng.choice(["file", "file", "file", "link", "pipe"])
        if kind == "link":
            path.symlink_to(rng.choice(["nowhere", "./index.json", "..", "/"]))
        elif kind == "pipe":
            os.mkfifo(path)
        else:
            path.write_bytes(rng.randbytes(rng.choice([0, 10, 300_000])))
            with suppress(OSError):  # Not every file system has these.
                os.setxattr(path, "user.label", rng.randbytes(4))
        if os.geteuid() == 0:
            os.lchown(path, rng.randrange(3), rng.randrange(3))
        if kind != "link":
            path.chmod(rng.choice([0o400, 0o600, 0o640, 0o666, 0o755, 0o2750]))


def owners_files(feed, folder=Path()):
    """All that can be seen of each of the owner's files and folders, by its place in a feed."""
    found = {}
    for name in os.listdir(feed / folder):
        place, path = folder / name, feed / folder / name
        details = path.lstat()
        is_programs = PROGRAMS.fullmatch(str(place))
        if stat.S_ISDIR(details.st_mode) or (is_programs and path.is_dir()):
            found |= owners_files(feed, place)
        if is_programs:
            continue
        found[place] = [details.st_mode, details.st_uid, details.st_gid]
        if stat.S_ISLNK(details.st_mode):
            found[place] += [os.readlink(path)]
        if stat.S_ISREG(details.st_mode):
            labels = {label: os.getxattr(path, label) for label in os.listxattr(path)}
            found[place] += [path.read_bytes(), details.st_mtime_ns, labels]
    return found


begin_case("the owner's files come along, wherever they are")
make_feed("feed", ["a", "c", "e"], "--max-shard-size 40")
make_feed("new", ["a", "c", "e"], "--max-shard-size 100")
places = [".htpasswd", "public/.htaccess", "public/shards/.htaccess", "public/shards/sample.jsonl"]
for place in places:
    Path("feed", place).write_text(place)
replace_feed()
assert all(Path("feed", place).read_text() == place for place in places)

for seed in range(30):
    begin_case(f"the owner's files are in place as the new feed goes live, with seed {seed}")
    rng, feed = random.Random(seed), Path("feed")
    make_feed("feed", ["a"])
    make_feed("new", ["a", "b"])
    if seed % 5 == 0:
        feed.rename("first")
        feed.symlink_to("first")
    scatter(rng, feed)
    scatter(rng, Path("new"))
    was = owners_files(feed)
    wanted = owners_files(Path("new")) | was

    def check_once_live():
        if read_as_partner(live_index()) == ["a", "b"]:
            assert owners_files(feed) == wanted

    with repeating(check_once_live):
        replace_feed()
    assert live_ids() == ["a", "b"] and owners_files(feed) == wanted
    assert owners_files(Path("first" if feed.is_symlink() else "old")) == was

for linked in [["feed"], ["new"], ["feed", "new"]]:
    begin_case(f"the owner's files stay in place, if the folders of {linked} are links")
    make_feed("feed", ["a"])
    make_feed("new", ["a", "b"])
    for feed in linked:
        succeed(f"cd {feed}; mv public/shards store; ln -s ../store public/shards")
        succeed(f"cd {feed}; mv public www; ln -s www public")
    places = ["public/.htaccess", "public/shards/.htaccess"]
    places += ["www/.htpasswd", "store/.htpasswd"] if "feed" in linked else []
    for place in places:
        Path("feed", place).write_text(place)
    assert replace_or_stop("new", ["a", "b"])
    assert all(Path("feed", place).read_text() == place for place in places)
