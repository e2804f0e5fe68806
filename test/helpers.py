"""What the Python scripts share. It has no #! line, so that it isn't run as a test."""
import os
import subprocess
import tempfile
from pathlib import Path

TOP = Path.cwd()

# Commands call the built program by its name, as they do in README.md.
(TOP / "commands").mkdir()
(TOP / "commands/shardfeed").symlink_to(os.environ["PROGRAM"])
os.environ["PATH"] = f"{TOP}/commands:{os.environ['PATH']}"


def begin_case(title):
    """Moves to an empty folder."""
    print(title, flush=True)
    os.chdir(tempfile.mkdtemp(dir=TOP))


def shell(command, input="", **streams):
    """Captures each output stream, unless the caller sends it elsewhere."""
    streams = {"stdout": subprocess.PIPE, "stderr": subprocess.PIPE} | streams
    return subprocess.run(["sh", "-ec", command], input=input, text=True, **streams)


def succeed(command, input=""):
    """Returns the standard output of a command that has to exit with 0."""
    outcome = shell(command, input)
    assert outcome.returncode == 0, outcome.stderr
    return outcome.stdout
