#!/usr/bin/env python3
"""Watches a healthy board that keeps closing and reopening its log."""
import os
import time

from harness import HERE, append_to, run, silence, stays, watch_while


def reopen_log():
    os.close(2)
    assert append_to("error.log") == 2
    time.sleep(0.005)


os.mkdir("messages")
silence(1)
reopen_log()
watch_while("seen", reopen_log, samples=1000, every="20ms")

report = run("report", "seen", "--data", "messages", "--log", "error.log")
assert report.startswith("0 dangerous changes, 0 suspects, 0 rotations, "), report
assert {tuple(stay["paths"]) for stay in stays("seen", 2)} == {(f"{HERE}/error.log",)}
