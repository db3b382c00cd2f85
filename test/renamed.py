#!/usr/bin/env python3
"""Damages real files on descriptor 2 that no sample sees under their names among the data."""
import os
from pathlib import Path

from harness import HERE, append_to, run, stays, wait_until, watching

ME = str(os.getpid())
PLACES = ["--data", "messages", "--log", "error.log"]


def enter_board(name):
    os.makedirs(f"{HERE}/{name}/messages/sub")
    os.chdir(f"{HERE}/{name}")
    Path("texts").write_text("modem: no carrier\n")
    put_in_descriptor_two("error.log")


def put_in_descriptor_two(path):
    opened = append_to(path)
    os.dup2(opened, 2)
    os.close(opened)


def watch_damage_to(path):
    with watching("seen", "--pid", ME):
        put_in_descriptor_two(path)
        os.write(2, b"modem: no carrier\n")
        wait_until(lambda: len(stays("seen", 2)) == 2)
    os.dup2(quiet, 2)


def check_finding(sampled, now):
    sampled, now = f"{os.getcwd()}/{sampled}", f"{os.getcwd()}/{now}"
    report = run("report", "seen", "texts", *PLACES, code=1)
    *lines, summary = [line.split(", first in")[0] for line in report.splitlines()[2:]]
    occupant = f'file "{sampled}", now "{now}"'
    assert lines == [f"  new: {occupant}", f'In "{now}"', '  byte 0: "modem: no carrier"'], report
    assert summary.startswith("1 dangerous change, 0 suspects, 0 rotations, "), report
    assert f"DANGEROUS   {occupant}\n" in run("history", "seen", *PLACES)


def a_draft_is_renamed(board, draft):
    enter_board(board)
    watch_damage_to(draft)
    os.rename(draft, "messages/sub/3.msg")
    check_finding(draft, "messages/sub/3.msg")


def a_file_is_linked_in():
    enter_board("linked")
    watch_damage_to("outside")
    os.link("outside", "messages/b.msg")
    os.symlink("../outside", "messages/a.msg")
    check_finding("outside", "messages/a.msg")


def an_unnamed_file_is_given_a_name():
    enter_board("unnamed")
    os.dup2(os.open(".", os.O_TMPFILE | os.O_WRONLY, 0o644), 2)
    run("watch", "seen", "--pid", ME, "--samples", "1")
    os.link("/proc/self/fd/2", "messages/1.msg", src_dir_fd=quiet, follow_symlinks=True)
    report = run("report", "seen", "--data", "messages", code=1)
    occupant = f'unnamed file #{os.fstat(2).st_ino}, now "{os.getcwd()}/messages/1.msg"'
    assert occupant in report and "Not seen" not in report, report


def a_rotated_log_stays_a_log():
    enter_board("rotated")
    run("watch", "seen", "--pid", ME, "--samples", "1")
    os.rename("error.log", "messages/error.log")
    Path("error.log").touch()
    report = run("report", "seen", "texts", *PLACES)
    assert report == "0 dangerous changes, 0 suspects, 0 rotations, 0 ordinary reuses\n", report


quiet = os.open("/dev/null", os.O_WRONLY)
os.dup2(quiet, 1)
a_rotated_log_stays_a_log()
a_draft_is_renamed("outside", "draft")
a_draft_is_renamed("inside", "messages/3.tmp")
a_file_is_linked_in()
an_unnamed_file_is_given_a_name()
