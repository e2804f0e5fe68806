#!/usr/bin/env python3
"""Replaces a feed as README.md says to, while other programs are using it."""
import json
import os
import random
import re
import shutil
import stat
import subprocess
import tempfile
import threading
from concurrent.futures import ThreadPoolExecutor
from contextlib import contextmanager, suppress
from pathlib import Path
from subprocess import DEVNULL

from helpers import TOP, begin_case, shell, succeed

README = (Path(__file__).resolve().parent.parent / "README.md").read_text()
STEPS = re.search(r"^## Replacing a feed.*?^```sh\n(.*?)^```", README, re.S | re.M)[1]
FINGERPRINT = "find feed/ -type f -exec sha256sum {} + | sort"
started = []

# Any state that the steps pass through lasts long enough to be seen, as on a busy machine.
for tool in ["cp", "ln", "mv", "rm"]:
    (TOP / "commands" / tool).write_text(f'#!/bin/sh\n{shutil.which(tool)} "$@" && sleep 0.2\n')
    (TOP / "commands" / tool).chmod(0o755)


def start(command):
    """Runs a command. If it waits for the lock, it's left for `repeating` to see it end."""
    run = subprocess.Popen(command.split(), stdin=DEVNULL, stdout=DEVNULL, stderr=DEVNULL)
    started.append(run)
    with suppress(subprocess.TimeoutExpired):
        run.wait(0.1)


def make_feed(folder, ids, options=""):
    lines = [json.dumps({"op": "put", "product": {"id": id, "variants": []}}) for id in ids]
    succeed(f"shardfeed init {folder} {options}; shardfeed apply {folder} -", "\n".join(lines))


def live_ids():
    return [json.loads(line)["id"] for line in succeed("shardfeed cat feed").splitlines()]


def read_as_partner(index):
    """Fetches every shard of an index, and returns the ids."""
    shards = json.loads(index)["shards"]
    contents = "".join(Path("feed/public/shards", shard["name"]).read_text() for shard in shards)
    return [json.loads(line)["id"] for line in contents.splitlines()]


def partner(*catalogs):
    """Each call finishes the index that's live now, and checks that a new reader gets a catalog."""
    first = Path("feed/public/index.json").read_text()

    def look():
        assert read_as_partner(first) == catalogs[0]
        assert read_as_partner(Path("feed/public/index.json").read_text()) in catalogs

    return look


@contextmanager
def repeating(*actions):
    """Does each action over and over, in a thread of its own, and passes on its failure."""
    done = threading.Event()

    def repeat(action):
        while not done.is_set():
            action()

    with ThreadPoolExecutor(len(actions)) as pool:
        runs = [pool.submit(repeat, action) for action in actions]
        try:
            yield
        finally:
            done.set()
            pool.shutdown()
            while started:
                started.pop().wait()
    for run in runs:
        run.result()


def replace_or_stop(steps, catalog):
    """The steps have to put in this catalog, or else say why not and leave the live feed alone."""
    was, files = live_ids(), succeed(FINGERPRINT)
    with repeating(partner(was, catalog)):
        outcome = shell(steps)
    if outcome.returncode == 0:
        assert live_ids() == catalog
    else:
        assert outcome.stderr and succeed(FINGERPRINT) == files, outcome.stderr
    return outcome.returncode == 0


begin_case("a job runs init during the steps")
make_feed("feed", ["a"])
make_feed("new", ["a", "b"])
with repeating(lambda: start("shardfeed init feed")):
    succeed(STEPS)
assert live_ids() == ["a", "b"]

for command in ["init feed", "apply feed -", "recover feed", "set feed --grace 2h", "verify feed"]:
    begin_case(f"one whole catalog is served throughout, while a job runs {command}")
    make_feed("feed", ["a"])
    make_feed("new", ["a", "b"])
    with repeating(partner(["a"], ["a", "b"]), lambda: start(f"shardfeed {command}")):
        succeed(STEPS)
    assert live_ids() == ["a", "b"]

HASHED = "0" * 64 + ".jsonl"
FILES = [".htaccess", "sample.jsonl", "index.json", "retired.json", HASHED, "-a b\n", "\udcff"]
FOLDERS = ["docs", ".git", "public", "shards"]
PROGRAMS = re.compile(r"retired\.json|public(/index\.json|/shards(/[0-9a-f]{64}\.jsonl)?)?")


def scatter(rng, feed):
    """Gives a feed some files of its owner's, of every kind and with any permissions."""
    for _ in range(25):
        base = rng.choice(["", "public", "public/shards"])
        place = Path(base, *rng.choices(FOLDERS, k=rng.randrange(3)), rng.choice(FILES))
        path = feed / place
        if PROGRAMS.fullmatch(str(place)) or os.path.lexists(path):
            continue
        path.parent.mkdir(parents=True, exist_ok=True)
        if not PROGRAMS.fullmatch(str(place.parent)) and place.parent != Path():
            path.parent.chmod(rng.choice([0o700, 0o755, 0o2770, 0o1777]))
        kind = rng.choice(["file", "file", "file", "link", "pipe"])
        if kind == "link":
            path.symlink_to(rng.choice(["nowhere", "./index.json", "..", "/"]))
        elif kind == "pipe":
            os.mkfifo(path)
        else:
            path.write_bytes(rng.randbytes(rng.choice([0, 10, 300_000])))
            with suppress(OSError):  # Not every file system has these.
                os.setxattr(path, "user.label", rng.randbytes(4))
        if os.geteuid() == 0:
            os.lchown(path, rng.randrange(3), rng.randrange(3))
        if kind != "link":
            path.chmod(rng.choice([0o400, 0o600, 0o640, 0o666, 0o755, 0o2750]))


def own_files(feed, folder=Path()):
    """All that can be seen of each of the owner's files and folders, by its place in a feed."""
    found = {}
    for name in os.listdir(feed / folder):
        place, path = folder / name, feed / folder / name
        details = path.lstat()
        is_programs = PROGRAMS.fullmatch(str(place))
        if stat.S_ISDIR(details.st_mode) or (is_programs and path.is_dir()):
            found |= own_files(feed, place)
        if is_programs:
            continue
        found[place] = [details.st_mode, details.st_uid, details.st_gid]
        if stat.S_ISLNK(details.st_mode):
            found[place] += [os.readlink(path)]
        if stat.S_ISREG(details.st_mode):
            labels = {label: os.getxattr(path, label) for label in os.listxattr(path)}
            found[place] += [path.read_bytes(), details.st_mtime_ns, labels]
    return found


for seed in range(30):
    begin_case(f"the owner's files are in place as the new feed goes live, with seed {seed}")
    rng, feed = random.Random(seed), Path("feed")
    make_feed("feed", ["a"])
    make_feed("new", ["a", "b"])
    if seed % 5 == 0:
        feed.rename("first")
        feed.symlink_to("first")
    scatter(rng, feed)
    scatter(rng, Path("new"))
    was = own_files(feed)
    wanted = own_files(Path("new")) | was

    def check_once_live():
        if read_as_partner(Path("feed/public/index.json").read_text()) == ["a", "b"]:
            assert own_files(feed) == wanted

    with repeating(check_once_live):
        succeed(STEPS)
    assert live_ids() == ["a", "b"] and own_files(feed) == wanted
    assert own_files(Path("first" if feed.is_symlink() else "old")) == was

for linked in [["feed"], ["new"], ["feed", "new"]]:
    begin_case(f"the owner's files stay in place, if the folders of {linked} are links")
    make_feed("feed", ["a"])
    make_feed("new", ["a", "b"])
    for feed in linked:
        succeed(f"cd {feed}; mv public/shards store; ln -s ../store public/shards")
        succeed(f"cd {feed}; mv public www; ln -s www public")
    places = ["public/.htaccess", "public/shards/.htaccess"]
    places += ["www/.htpasswd", "store/.htpasswd"] if "feed" in linked else []
    for place in places:
        Path("feed", place).write_text(place)
    assert replace_or_stop(STEPS, ["a", "b"])
    assert all(Path("feed", place).read_text() == place for place in places)

if not os.access("/dev/shm", os.W_OK) or os.stat("/dev/shm").st_dev == TOP.stat().st_dev:
    Path(os.environ["SKIP_FILE"]).write_text("there's no second file system for the last cases")
    raise SystemExit

MANY = [f"{number:04}" for number in range(300)]

with tempfile.TemporaryDirectory(dir="/dev/shm") as other_disk:
    begin_case("a backup is restored from another disk")
    make_feed("feed", ["a"])
    make_feed(f"{other_disk}/backup", MANY, "--max-shard-size 40")
    replace_or_stop(re.sub(r"\bnew\b", f"{other_disk}/backup", STEPS), MANY)

    # Each layout is made from `feed` and `new`, and comes with the new feed's path.
    for layout, path, has_to_work in [
        ("mkdir backups; mv new backups", "backups/new", True),
        ("mv new/public new/www; ln -s www new/public", "new", True),
        ("mv feed first; ln -s first feed", "new", True),
        ("mv feed first; ln -s first feed; mv new $AWAY", "$AWAY/new", True),
        ("mv new $AWAY; ln -s $AWAY/new new", "new", False),
        ("mkdir backups; mv new backups/a; ln -s a backups/new", "backups/new", False),
        ("mv new/public new/www; ln -s $PWD/new/www new/public", "new", False),
        ("mv new/public/shards new/a; ln -s ../../new/a new/public/shards", "new", False),
        ("mv new feed", "feed/new", False),
        ("mkdir -p old/public", "new", False),
    ]:
        begin_case(f"the steps work or stop, after {layout}")
        os.environ["AWAY"] = tempfile.mkdtemp(dir=other_disk)
        make_feed("feed", ["a"])
        make_feed("new", ["a", "b"])
        succeed(layout)
        has_worked = replace_or_stop(re.sub(r"\bnew\b", path, STEPS), ["a", "b"])
        assert has_worked or not has_to_work
        assert has_worked or succeed(f"shardfeed verify {path}")
