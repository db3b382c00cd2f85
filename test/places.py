#!/usr/bin/env python3
"""Reports on a damaged board whose folders have changed since the watch."""
import os

from harness import append_to, run

os.makedirs("bbs/messages")
os.dup2(append_to("bbs/messages/1.msg"), 2)
run("watch", "seen", "--pid", str(os.getpid()), "--samples", "1")

os.rename("bbs/messages", "moved")
os.symlink("../moved", "bbs/messages")
run("report", "seen", "--data", "bbs/messages", code=1)
