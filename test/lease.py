#!/usr/bin/env python3
"""Checks that a watch leaves the board's leases alone."""
import fcntl
import os
import signal

from harness import append_to, run

# Breaking a lease sends SIGIO, which kills a process that doesn't handle it.
signals = []
signal.signal(signal.SIGIO, lambda number, _: (signals.append(number), os.close(held)))

held = append_to("1.msg")
fcntl.fcntl(held, fcntl.F_SETLEASE, fcntl.F_WRLCK)
run("watch", "seen", "--pid", str(os.getpid()), "--samples", "1")
assert signals == [], signals
