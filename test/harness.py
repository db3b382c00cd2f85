"""What the scripts share. Each script plays the board itself, and has the built program watch it."""
import contextlib
import json
import os
import subprocess
import sys
import time
from pathlib import Path

PROGRAM = os.environ["PROGRAM"]
HERE = os.getcwd()
ME = str(os.getpid())

# The scripts misuse descriptor 2, so their own failures have to go elsewhere.
sys.stderr = os.fdopen(os.dup(2), "w")


def run(*arguments, code=0):
    result = subprocess.run([PROGRAM, *arguments], capture_output=True, text=True, timeout=60)
    assert result.returncode == code, result
    return result.stdout + result.stderr


def entries(history):
    if not os.path.exists(history):
        return []
    with open(history, encoding="utf-8") as file:
        return [json.loads(line) for line in file if line.endswith("\n")]


def stays(history, descriptor, pid=None):
    """Returns the latest entry for each of a slot's stays."""
    latest = {}
    for entry in entries(history):
        slot = entry.get("slot")
        if slot and (slot["process"]["pid"], slot["descriptor"]) == (pid or os.getpid(), descriptor):
            latest[entry["first"]["number"]] = entry
    return list(latest.values())


def wait_until(condition):
    deadline = time.monotonic() + 30
    while not condition():
        assert time.monotonic() < deadline, "timed out"
        time.sleep(0.01)


@contextlib.contextmanager
def watching(history, *arguments):
    watcher = subprocess.Popen(
        [PROGRAM, "watch", history, "--every", "10ms", *arguments], stderr=sys.stderr
    )
    try:
        wait_until(lambda: entries(history))
        yield watcher
    finally:
        watcher.terminate()
        watcher.wait(30)


def watch_once(history="seen"):
    run("watch", history, "--pid", ME, "--samples", "1")


def watch_while(history, meanwhile, samples=500, every="1us"):
    """Keeps calling `meanwhile` during a watch of this script, which has to succeed in silence."""
    command = [PROGRAM, "watch", history, "--pid", ME, "--every", every, "--samples", str(samples)]
    with subprocess.Popen(command, stdout=subprocess.PIPE, stderr=subprocess.STDOUT) as watcher:
        while watcher.poll() is None:
            meanwhile()
        printed = watcher.stdout.read()
    assert (watcher.returncode, printed) == (0, b""), printed


def append_to(path):
    return os.open(path, os.O_WRONLY | os.O_CREAT | os.O_APPEND, 0o644)


def put_in(descriptor, path):
    opened = append_to(path)
    if opened != descriptor:
        os.dup2(opened, descriptor)
        os.close(opened)


def silence(*descriptors):
    """Whatever the script was given in its message slots would otherwise show in a report."""
    for descriptor in descriptors:
        put_in(descriptor, os.devnull)


def enter_board(name, folders=("messages",), log_slot=2):
    """Moves to a new board's folder, which has one known text in `texts`, and opens its log."""
    for folder in folders:
        os.makedirs(f"{HERE}/{name}/{folder}")
    os.chdir(f"{HERE}/{name}")
    Path("texts").write_text("modem: no carrier\n")
    silence(1, 2)
    put_in(log_slot, "error.log")
