#!/usr/bin/env python3
"""Damages real files on descriptor 2 that no sample sees under their names among the data."""
import os
from pathlib import Path

from harness import ME, enter_board, put_in, run, silence, stays, wait_until, watch_once, watching

PLACES = ["--data", "messages", "--log", "error.log"]


def watch_damage_to(path):
    with watching("seen", "--pid", ME):
        put_in(2, path)
        os.write(2, b"modem: no carrier\n")
        wait_until(lambda: len(stays("seen", 2)) == 2)
    silence(2)


def check_finding(sampled, now):
    sampled, now = f"{os.getcwd()}/{sampled}", f"{os.getcwd()}/{now}"
    report = run("report", "seen", "texts", *PLACES, code=1)
    *lines, summary = [line.split(", first in")[0] for line in report.splitlines()[2:]]
    occupant = f'file "{sampled}", now "{now}"'
    assert lines == [f"  new: {occupant}", f'In "{now}"', '  byte 0: "modem: no carrier"'], report
    assert summary.startswith("1 dangerous change, 0 suspects, 0 rotations, "), report
    assert f"DANGEROUS   {occupant}\n" in run("history", "seen", *PLACES)


def a_draft_is_renamed(board, draft):
    enter_board(board, ["messages/sub"])
    watch_damage_to(draft)
    os.rename(draft, "messages/sub/3.msg")
    check_finding(draft, "messages/sub/3.msg")


def a_file_is_linked_in():
    enter_board("linked")
    watch_damage_to("outside")
    os.link("outside", "messages/b.msg")
    os.symlink("../outside", "messages/a.msg")
    check_finding("outside", "messages/a.msg")


def an_unnamed_file_is_given_a_name():
    enter_board("unnamed")
    os.dup2(os.open(".", os.O_TMPFILE | os.O_WRONLY, 0o644), 2)
    watch_once()

    # Python follows the link only if it's given a src_dir_fd, which an absolute path ignores.
    os.link("/proc/self/fd/2", "messages/1.msg", src_dir_fd=1, follow_symlinks=True)
    report = run("report", "seen", "--data", "messages", code=1)
    occupant = f'unnamed file #{os.fstat(2).st_ino}, now "{os.getcwd()}/messages/1.msg"'
    assert occupant in report and "Not seen" not in report, report


def a_rotated_log_stays_a_log():
    enter_board("rotated")
    watch_once()
    os.rename("error.log", "messages/error.log")
    Path("error.log").touch()
    report = run("report", "seen", "texts", *PLACES)
    assert report == "0 dangerous changes, 0 suspects, 0 rotations, 0 ordinary reuses\n", report


a_rotated_log_stays_a_log()
a_draft_is_renamed("outside", "draft")
a_draft_is_renamed("inside", "messages/3.tmp")
a_file_is_linked_in()
an_unnamed_file_is_given_a_name()
