#!/usr/bin/env python3
"""Watches a healthy board that keeps closing and reopening its log."""
import os
import subprocess
import time

from harness import HERE, PROGRAM, append_to, run, stays

os.mkdir("messages")
os.dup2(os.open("/dev/null", os.O_WRONLY), 1)
os.close(2)
append_to("error.log")

options = ["--pid", str(os.getpid()), "--every", "20ms", "--samples", "1000"]
pipes = {"stdout": subprocess.PIPE, "stderr": subprocess.STDOUT}
with subprocess.Popen([PROGRAM, "watch", "seen", *options], **pipes) as watcher:
    while watcher.poll() is None:
        os.close(2)
        assert append_to("error.log") == 2
        time.sleep(0.005)

    printed = watcher.stdout.read()

report = run("report", "seen", "--data", "messages", "--log", "error.log")
assert report.startswith("0 dangerous changes, 0 suspects, 0 rotations, "), report
assert {tuple(stay["paths"]) for stay in stays("seen", 2)} == {(f"{HERE}/error.log",)}
assert (watcher.returncode, printed) == (0, b""), printed
