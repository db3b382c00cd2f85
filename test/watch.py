#!/usr/bin/env python3
"""Watches real processes through the real /proc."""
import os
import shutil
import socket
import subprocess

from harness import (
    HERE, ME, PROGRAM, append_to, entries, run, stays, wait_until, watch_once, watching
)


def every_kind_of_occupant():
    connection = socket.socket(socket.AF_UNIX)
    expected = {
        append_to("odd \n name"): ("file", True, [f"{HERE}/odd \n name"]),
        append_to("removed"): ("file", True, []),
        append_to("removed (deleted)"): ("file", True, [f"{HERE}/removed (deleted)"]),
        os.open(".", os.O_RDONLY): ("folder", False, [HERE]),
        os.open("/dev/null", os.O_RDWR): ("device", True, ["/dev/null"]),
        os.pipe()[0]: ("pipe", False, []),
        connection.fileno(): ("socket", True, []),
    }
    os.remove("removed")
    run("watch", "kinds", "--pid", ME, "--samples", "3", "--every", "1ms")
    for descriptor, wanted in expected.items():
        [stay] = stays("kinds", descriptor)
        occupant = stay["occupant"]
        assert (occupant["kind"], occupant["is_writable"], stay["paths"]) == wanted, stay
        assert (stay["first"]["number"], stay["last"]["number"]) == (1, 3), stay


def a_process_that_starts_later_is_found_by_name_or_by_descent():
    name = f"bbs{ME}"
    os.symlink(shutil.which("sh"), name)
    with watching("named", "--name", name) as watcher, watching("family", "--pid", ME):
        with subprocess.Popen([f"./{name}", "-c", "read line"], stdin=subprocess.PIPE) as child:
            wait_until(lambda: stays("named", 0, child.pid) and stays("family", 0, child.pid))
        wait_until(lambda: "ending" in stays("named", 0, child.pid)[-1])
    assert stays("named", 0, child.pid)[-1]["ending"]["cause"] == "exited"
    assert stays("named", 2) == []
    assert watcher.returncode == 0 and entries("named")[-1]["type"] == "stopped"


def a_mistyped_name_is_not_called_clean():
    name = f"tosser{ME}"
    os.symlink(shutil.which("sh"), name)
    os.mkdir("messages")
    pipes = {"stdin": subprocess.PIPE, "stdout": subprocess.PIPE, "stderr": subprocess.DEVNULL}
    with subprocess.Popen([f"./{name}", "-c", "read line"], **pipes):
        run("watch", "mistyped", "--name", name, "--name", "toser", "--samples", "1")
    report = run("report", "mistyped", "--data", "messages", code=3)
    assert report.splitlines()[:-1] == ['Not seen: no process was named "toser"'], report


def the_history_never_takes_descriptor_two_itself():
    command = [PROGRAM, "watch", "own", "--pid", ME]
    with subprocess.Popen(command, preexec_fn=lambda: os.close(2)) as watcher:
        try:
            wait_until(lambda: entries("own"))
            assert os.path.realpath(f"/proc/{watcher.pid}/fd/2") != f"{HERE}/own"
        finally:
            watcher.terminate()


def mistakes_leave_no_file():
    assert "no process 99999999" in run("watch", "unused", "--pid", "99999999", code=2)
    assert "--pid or --name" in run("watch", "unused", code=2)
    assert "longer than 0s" in run("watch", "unused", "--pid", ME, "--every", "0s", code=2)
    assert not os.path.exists("unused")


def lost_output_is_a_failure():
    watched = append_to("watched")
    watch_once("lost")
    report = ["report", "lost", "--data", "watched"]
    alarm = [*report, "--slot", str(watched)]
    for arguments in [alarm, report, ["history", "lost"], ["search", "lost", "lost"]]:
        with open("/dev/full", "w") as full:
            result = subprocess.run([PROGRAM, *arguments], stdout=full, stderr=subprocess.PIPE)
        assert result.returncode == 2 and b"fdtwo: " in result.stderr, result


every_kind_of_occupant()
a_process_that_starts_later_is_found_by_name_or_by_descent()
a_mistyped_name_is_not_called_clean()
the_history_never_takes_descriptor_two_itself()
mistakes_leave_no_file()
lost_output_is_a_failure()
