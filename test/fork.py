#!/usr/bin/env python3
"""Watches a real board that has its log on descriptor 3, and forks."""
import os
import shutil
import signal
import subprocess
from pathlib import Path

from harness import HERE, run, stays, wait_until, watching

# A process of the board's runs this to give its pid, and wait until it has been sampled.
POSE = "read pid _ </proc/self/stat; echo $pid; read _"


def report_on(history, child, code):
    """Returns the last process to pose, and the report's lines up to their sample numbers."""
    Path("messages/1.msg").write_text("Welcome!\n")
    command = ["sh", "-c", f"exec 3>>error.log; {POSE}; ({child}); exit"]
    with subprocess.Popen(command, stdin=subprocess.PIPE, stdout=subprocess.PIPE) as board:
        pid = int(board.stdout.readline())
        with watching(history, "--pid", str(pid)) as watcher:
            while line := next_pose(board, watcher):
                pid = int(line)
                wait_until(lambda: stays(history, 0, pid))

    report = run("report", history, "texts", "--data", "messages", "--log", "error.log", code=code)
    return pid, [line.split(", first in")[0] for line in report.splitlines()]


def next_pose(board, watcher):
    """Holds the watcher still, so that no sample sees what the board does between poses."""
    watcher.send_signal(signal.SIGSTOP)
    try:
        os.waitpid(watcher.pid, os.WUNTRACED)
        os.write(board.stdin.fileno(), b"\n")
        return board.stdout.readline()
    finally:
        watcher.send_signal(signal.SIGCONT)


def one_suspect(pid, found):
    return [
        f'SUSPECT: a data file is in descriptor 3 of "sh" (pid {pid})',
        "  old: in no sample",
        f'  new: file "{HERE}/messages/1.msg"',
        f'In "{HERE}/messages/1.msg"',
        f"  {found}",
        "0 dangerous changes, 1 suspect, 0 rotations, 0 ordinary reuses",
    ]


def a_child_loses_the_logs_slot():
    child = f"exec 3>&-; exec 3>>messages/1.msg; echo 'modem: no carrier' >&3; {POSE}"
    pid, report = report_on("child", child, code=1)
    assert report == one_suspect(pid, 'byte 9: "modem: no carrier"'), report


def a_child_passes_on_a_slot_that_it_has_closed():
    child = f"exec 3>&-; {POSE}; (exec 3>>messages/1.msg; {POSE}); exit"
    pid, report = report_on("grandchild", child, code=1)
    assert report == one_suspect(pid, "no known text"), report


def another_program_inherits_nothing():
    os.symlink(shutil.which("sh"), "door")
    _, report = report_on("other", f"exec 3>>messages/1.msg; exec ./door -c '{POSE}'", code=0)
    assert report == ["0 dangerous changes, 0 suspects, 0 rotations, 0 ordinary reuses"], report
    assert "1 suspect," in run("report", "other", "--data", "messages", "--slot", "3", code=1)


os.mkdir("messages")
Path("texts").write_text("modem: no carrier\n")
another_program_inherits_nothing()
a_child_loses_the_logs_slot()
a_child_passes_on_a_slot_that_it_has_closed()
