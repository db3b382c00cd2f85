#!/usr/bin/env python3
"""Swaps two files in a descriptor while it's read, and checks that neither gets the other's path."""
import os

from harness import HERE, append_to, run, stays, watch_while


def swap():
    os.dup2(second, slot)
    os.dup2(first, slot)


first, second = append_to("first"), append_to("second")
path_of = {os.stat(name).st_ino: f"{HERE}/{name}" for name in ["first", "second"]}
slot = os.dup(first)
watch_while("seen", swap)

assert stays("seen", slot)
for stay in stays("seen", slot):
    assert stay["paths"] == [path_of[stay["occupant"]["file"]["inode"]]], stay
run("history", "seen")
