#!/usr/bin/env python3
"""Moves, links and removes sampled files at random, and compares reports and sweeps with models."""
import ctypes
import os
import random
import re
import select
import time

from harness import HERE, append_to, run, silence, watch_once

# As whole paths in byte order, these sort otherwise than by folder, or as text.
DATA = [b"data", b"data/a", b"data/a/deep", b"data/a.b", b"data/\xff", b"data/\xef\xbf\xbd"]
DATA += [b"data/logs/kept"]
LOGS = [b"data/logs"]
FOLDERS = DATA + LOGS + [b"spool", b"spool/beyond"]
PLACES = ["--data", "data", "--log", "data/logs", "--data", "data/logs/kept"]
IN_OPEN = 0x20

libc = ctypes.CDLL(None)


def quoted(path):
    return '"' + repr(os.getcwdb() + b"/" + path)[2:-1] + '"'


def fresh_path():
    return b"%s/%d" % (random.choice(FOLDERS), random.getrandbits(60))


def is_in(folders, path):
    return os.path.dirname(path) in folders


def disturb(path):
    """Returns the paths that then lead to the file."""
    paths = [path]
    if random.random() < 0.6:
        paths = [fresh_path()]
        os.rename(path, paths[0])
    if random.random() < 0.2:
        # Another file takes its place, and often its inode.
        os.remove(paths[0])
        os.close(append_to(paths[0]))
        return []
    for _ in range(random.randrange(4)):
        paths.append(fresh_path())
        random.choice([os.link, os.symlink])(os.path.abspath(paths[0]), paths[-1])
    return paths


def add_clutter():
    """Returns a descriptor that hears of any opening of a file that no sample saw."""
    os.symlink("../spool/beyond", "data/folder")
    os.symlink("nowhere", "data/broken")
    os.symlink("loop", "data/loop")
    os.symlink("stranger/below", "data/below")
    os.mkfifo("data/pipe")
    listener = libc.inotify_init1(os.O_NONBLOCK)
    for path in [b"data/stranger", b"data/pipe"]:
        assert libc.inotify_add_watch(listener, path, IN_OPEN) > 0
    return listener


def stray_link():
    return f"Not seen: {quoted(b'data/folder')} is a link to a folder that no --data or --log covers"


def check_sweep(logs):
    """No data was in a message slot, so every file among the data is swept but the logs."""
    names = [b"%s/%s" % (folder, name) for folder in DATA for name in os.listdir(folder)]
    first_names = {}
    for name in sorted(filter(os.path.isfile, names)):
        first_names.setdefault(os.stat(name).st_ino, name)

    expected, swept = [], 0
    for inode, name in first_names.items():
        offset = random.randrange(-20, 20)
        if offset >= 0:
            with open(name, "wb") as file:
                file.write(b"." * offset + b"no carrier")
        if inode not in logs:
            swept += 1
            if offset >= 0:
                expected += [f'DAMAGED: "{repr(name)[2:-1]}"', f'  byte {offset}: "no carrier"']

    expected.append(f"Swept {swept} files: {len(expected) // 2} damaged, 0 with old damage")
    with open("texts", "w") as file:
        file.write("no carrier\n")
    listener = libc.inotify_init1(os.O_NONBLOCK)
    assert libc.inotify_add_watch(listener, b"data/pipe", IN_OPEN) > 0
    report = run("report", "seen", "texts", *PLACES, "--slot", "2", "--sweep", code=1)
    gap, _, *lines = report.splitlines()
    assert gap == stray_link() and lines == expected, (report, expected)
    assert not select.select([listener], [], [], 0)[0], "a named pipe was opened"
    os.close(listener)


def check_board():
    for folder in FOLDERS:
        os.makedirs(folder, exist_ok=True)
    os.close(append_to("data/stranger"))
    sampled = {append_to(path): path for path in [fresh_path() for _ in range(40)]}
    watch_once()

    # The kernel's clock has to tick before a new file can have another time of birth.
    time.sleep(0.02)
    expected, logs = {}, set()
    for descriptor, path in sampled.items():
        os.close(descriptor)
        among_data = [now for now in disturb(path) if is_in(DATA, now)]
        if is_in(LOGS, path):
            logs.update(os.stat(now).st_ino for now in among_data)
        if not is_in(LOGS, path) and (among_data or is_in(DATA, path)):
            has_moved = among_data and path not in among_data
            now = f", now {quoted(min(among_data))}" if has_moved else ""
            expected[descriptor] = f"file {quoted(path)}{now}"

    listener = add_clutter()
    slots = [word for descriptor in sampled for word in ["--slot", str(descriptor)]]
    report = run("report", "seen", *PLACES, *slots, code=1)
    found = re.findall(r"in descriptor (\d+) .*\n.*\n  new: (.*), first in", report)
    assert {int(descriptor): file for descriptor, file in found} == expected, (report, expected)
    assert re.findall("Not seen.*", report) == [stray_link()], report
    assert not select.select([listener], [], [], 0)[0], "a file that no sample saw was opened"
    os.close(listener)
    check_sweep(logs)


silence(1, 2)
for seed in range(30):
    random.seed(seed)
    os.mkdir(f"{HERE}/{seed}")
    os.chdir(f"{HERE}/{seed}")
    check_board()
