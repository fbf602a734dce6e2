# What the Python scripts here share: running the built program, $PROGRAM, and running their scenes.
import contextlib
import json
import os
import subprocess
import sys
import tempfile
import time

PROGRAM = os.path.abspath(os.environ["PROGRAM"])
SCENES = {}


def scene(function):
    SCENES[function.__name__] = function
    return function


def run_scenes():
    """Runs the scenes that the command line names, or all of them. Each starts in a new folder that
    has only an empty logs/."""
    start = os.getcwd()
    for name in sys.argv[1:] or SCENES:
        print(name, flush=True)
        with tempfile.TemporaryDirectory(dir=start) as folder:
            os.chdir(folder)
            os.mkdir("logs")
            SCENES[name]()
            os.chdir(start)


def qso(minute, call, region="MA", tag="QSO", khz=14025):
    clock = f"{minute // 60:02}{minute % 60:02}"
    return f"{tag}: {khz} CW 2027-01-09 {clock} W1AW 599 CT {call} 599 {region}\n"


def write(name, text, mode="w"):
    with open(f"logs/{name}", mode) as file:
        file.write(text)


@contextlib.contextmanager
def watching(*options, through=(), **streams):
    """Runs `watch logs out` until the block ends, and then kills it."""
    watcher = subprocess.Popen([*through, PROGRAM, "watch", "logs", "out", *options], **streams)
    try:
        yield watcher
    finally:
        watcher.kill()
        watcher.wait()


def board():
    try:
        with open("out/score.json") as file:
            return json.load(file)
    except FileNotFoundError:
        return {"score": None, "contacts": None, "warnings": []}


def wait_for(test, seconds=20):
    deadline = time.monotonic() + seconds
    while not test(board()):
        assert time.monotonic() < deadline, str(board())[:2000]
        time.sleep(0.01)
