#!/usr/bin/env python3
"""Reports on a damaged board whose folders have changed since the watch."""
import itertools
import os

from harness import HERE, append_to, run, watch_once

IS_STRAY = "is a link to a folder that no --data or --log covers"


def stray_links(place):
    if os.path.realpath(place) == f"{HERE}/other":
        return ["other/up"]
    return ["bbs/messages/1.msg"] if os.path.isdir(f"{place}/1.msg") else []


def check_every_spelling():
    tops = ["bbs", "./bbs/", f"{HERE}/bbs", "other/../bbs", "other/up/bbs"]
    for top, data in itertools.product(tops, ["messages", "messages/", "messages/./1.msg"]):
        places = ["--data", f"{top}/{data}", "--log", f"{top}/messages/error.log"]
        gaps = [f'Not seen: "{HERE}/{link}" {IS_STRAY}\n' for link in stray_links(f"bbs/{data}")]
        assert run("report", "seen", *places, code=1) == "".join([*finding, *gaps, counts]), places


os.makedirs("bbs/messages")
os.mkdir("other")
os.symlink("..", "other/up")
os.dup2(append_to("bbs/messages/error.log"), 1)
os.dup2(append_to("bbs/messages/1.msg"), 2)
watch_once()
expected = run("report", "seen", "--data", "bbs", "--log", "bbs/messages/error.log", code=1)
assert "0 dangerous changes, 1 suspect," in expected, expected
*finding, counts = expected.splitlines(keepends=True)

# Each part of the paths is moved away, and then has a link in its place that leads somewhere or not.
for part in ["bbs", "bbs/messages", "bbs/messages/1.msg", "bbs/messages/error.log"]:
    os.rename(part, "moved")
    for target in ["moved", "other", "nowhere"]:
        os.symlink(f"{HERE}/{target}", part)
        check_every_spelling()
        os.remove(part)

    check_every_spelling()
    os.rename("moved", part)
