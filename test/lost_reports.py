#!/usr/bin/env python3
"""Runs the built program with a standard stream that can't be written."""
import os
import subprocess
import tempfile

TOP = os.getcwd()
LOSE_B = "rm feed/public/shards/17d44e56*"


def shell(command, **streams):
    return subprocess.run(["sh", "-ec", command], text=True, **streams)


def output_of(command):
    return shell(command, stdout=subprocess.PIPE, check=True).stdout


def begin_case(title):
    """Starts with a shard for each of a, b and c, and a step from $STATE that deleted d."""
    print(title, flush=True)
    os.chdir(tempfile.mkdtemp(dir=TOP))
    os.environ["STATE"] = output_of(r"""
        "$PROGRAM" init feed --max-shard-size 40 --keep-changes 1
        printf '{"op":"put","product":{"id":"%s","variants":[]}}\n' a b c d > batch
        "$PROGRAM" apply feed batch > /dev/null
        grep -oP '"state":"\K\w+' feed/public/index.json
        echo '{"op":"delete","id":"d"}' | "$PROGRAM" apply feed - > /dev/null
    """).strip()


begin_case("a repair can't name what was lost")
assert shell(f'{LOSE_B}; "$PROGRAM" apply feed /dev/null --repair 2>/dev/full').returncode == 101
assert output_of('"$PROGRAM" verify feed') == "generation 3: 2 products in 2 shards, all intact\n"

begin_case("changes can't give the state that it reached")
assert shell('"$PROGRAM" changes feed $STATE 2>/dev/full').returncode == 101
