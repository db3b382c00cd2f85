#!/usr/bin/env python3
"""Damages a real draft on descriptor 2, and moves it among the messages once it's closed."""
import os
from pathlib import Path

from harness import HERE, ME, append_to, run, stays, wait_until, watching

os.mkdir("messages")
Path("draft").write_text("Welcome!\n")
Path("texts").write_text("modem: no carrier\n")
log = append_to("error.log")
os.close(2)
assert append_to("draft") == 2
os.write(2, b"modem: no carrier\n")

with watching("seen", "--pid", ME):
    os.dup2(log, 2)
    wait_until(lambda: len(stays("seen", 2)) == 2)
    os.rename("draft", "messages/3.msg")
    Path("draft").write_text("The next draft quotes modem: no carrier")
    reader = os.open("messages/3.msg", os.O_RDONLY)
    wait_until(lambda: [f"{HERE}/messages/3.msg"] in [s["paths"] for s in stays("seen", reader)])

report = run("report", "seen", "texts", "--data", "messages", "--log", "error.log", code=1)
assert [line.split(" at 2")[0] for line in report.splitlines()[2:-1]] == [
    f'  new: file "{HERE}/draft", later "{HERE}/messages/3.msg", first in sample 1',
    f'In "{HERE}/messages/3.msg"',
    '  byte 9: "modem: no carrier"',
], report
