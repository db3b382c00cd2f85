#!/usr/bin/env python3
"""Reports on a damaged board whose folders have changed since the watch."""
import itertools
import os

from harness import HERE, append_to, run


def check_every_spelling():
    tops = ["bbs", "./bbs/", f"{HERE}/bbs", "other/../bbs", "other/up/bbs"]
    for top, data in itertools.product(tops, ["messages", "messages/", "messages/./1.msg"]):
        places = ["--data", f"{top}/{data}", "--log", f"{top}/messages/error.log"]
        assert run("report", "seen", *places, code=1) == expected, places


os.makedirs("bbs/messages")
os.mkdir("other")
os.symlink("..", "other/up")
os.dup2(append_to("bbs/messages/error.log"), 1)
os.dup2(append_to("bbs/messages/1.msg"), 2)
run("watch", "seen", "--pid", str(os.getpid()), "--samples", "1")
expected = run("report", "seen", "--data", "bbs", "--log", "bbs/messages/error.log", code=1)
assert "0 dangerous changes, 1 suspect," in expected, expected

# Each part of the paths is moved away, and then has a link in its place that leads somewhere or not.
for part in ["bbs", "bbs/messages", "bbs/messages/1.msg", "bbs/messages/error.log"]:
    os.rename(part, "moved")
    for target in ["moved", "other", "nowhere"]:
        os.symlink(f"{HERE}/{target}", part)
        check_every_spelling()
        os.remove(part)

    check_every_spelling()
    os.rename("moved", part)
