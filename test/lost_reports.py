#!/usr/bin/env python3
"""Runs the built program with a standard stream that can't be written."""
import fcntl
import os
import subprocess
import time

from helpers import begin_case, shell, succeed

LOSE_B = "rm feed/public/shards/17d44e56*"


def begin_with_feed(title):
    """Starts with a shard for each of a, b and c, and a step from $STATE that deleted d."""
    begin_case(title)
    os.environ["STATE"] = succeed(r"""
        shardfeed init feed --max-shard-size 40 --keep-changes 1
        printf '{"op":"put","product":{"id":"%s","variants":[]}}\n' a b c d > batch
        shardfeed apply feed batch > /dev/null
        grep -oP '"state":"\K\w+' feed/public/index.json
        echo '{"op":"delete","id":"d"}' | shardfeed apply feed - > /dev/null
    """).strip()


begin_with_feed("a repair can't name what was lost")
assert shell(f'{LOSE_B}; shardfeed apply feed /dev/null --repair 2>/dev/full').returncode == 101
assert succeed('shardfeed verify feed') == "generation 3: 2 products in 2 shards, all intact\n"

begin_with_feed("changes can't give the state that it reached")
assert shell('shardfeed changes feed $STATE 2>/dev/full').returncode == 101

REFUSED = """echo '{"op":"put_variant","id":"z","variant":{"sku":"x"}}' > batch"""
LOSE_INDEX = "cp -a feed new; rm feed/public/index.json"

# Each run comes with what to do first, and its exit code when all is written.
RUNS = [
    ("", "--help", 0),
    ("", "init other", 0),
    ("", "apply feed batch", 0),
    ("", "set feed --grace 2h", 0),
    ("", "recover feed", 0),
    ("", "cat feed", 0),
    ("", "verify feed", 0),
    ("", "changes feed $STATE", 0),
    (LOSE_B, "apply feed /dev/null --repair", 0),
    (LOSE_INDEX, "inherit new feed", 0),
    (LOSE_INDEX, "replace feed --with new --save-as old", 0),
    (REFUSED, "apply feed batch", 1),
    ("", "apply feed missing", 2),
    ("", "frobnicate", 2),
    (LOSE_B, "verify feed", 3),
    ("", f"changes feed {'0' * 64}", 4),
]


def run_case(setup, arguments, redirection="", **streams):
    """Returns the exit code as a shell shows it, what was written, and what's published."""
    begin_with_feed(f"{arguments} {redirection} {streams}")
    succeed(setup)
    outcome = shell(f'shardfeed {arguments} {redirection} || exit $?', **streams)
    published = shell("cat feed/public/index.json").stdout
    return outcome.returncode, {"stdout": outcome.stdout, "stderr": outcome.stderr}, published


reader, closed_pipe = os.pipe()
os.close(reader)

# The exit code is only 0 or 1 if nothing was lost. Other codes, and what's published, don't change.
for setup, arguments, usual_code in RUNS:
    code, written, published = run_case(setup, arguments)
    assert code == usual_code
    for number, stream in [(1, "stdout"), (2, "stderr")]:
        for redirection, streams, code_if_lost in [
            (f"{number}>/dev/full", {}, 101),
            (f"{number}>&-", {}, 101),
            ("", {stream: closed_pipe}, 141),
        ]:
            code, _, now = run_case(setup, arguments, redirection, **streams)
            wanted = code_if_lost if written[stream] and usual_code <= 1 else usual_code
            assert code == wanted, code
            assert now == published

begin_with_feed("a run can't say that it has waited 10 s for the lock")
lock = os.open("feed", os.O_RDONLY)
fcntl.flock(lock, fcntl.LOCK_EX)
with open("/dev/full", "w") as full:
    waiting = subprocess.Popen([os.environ["PROGRAM"], "recover", "feed"], stderr=full)
time.sleep(15)
os.close(lock)
assert waiting.wait() == 101
