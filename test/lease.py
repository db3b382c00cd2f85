#!/usr/bin/env python3
"""Checks that a watch, a look through the data, a sweep and a save all leave leases alone."""
import contextlib
import fcntl
import itertools
import os
import random
import signal
import subprocess
from pathlib import Path

from harness import HERE, ME, PROGRAM, append_to, run, stays, watch_once, watch_while

LEASES = [(os.O_RDONLY, fcntl.F_RDLCK), (os.O_RDONLY, fcntl.F_WRLCK), (os.O_RDWR, fcntl.F_WRLCK)]

# Access mode 3 allows neither reading nor writing.
WAYS_TO_OPEN = [os.O_RDONLY, os.O_WRONLY, os.O_RDWR, 3, os.O_PATH, os.O_PATH | os.O_NOFOLLOW]


def on_broken_lease(*_):
    raise AssertionError("the board was sent SIGIO")


def watch_leased_file(name, access, lease, is_locked):
    """The lease is held through two descriptors, and through a child's descriptor 2."""
    path = f"{HERE}/messages/{name}"
    Path(path).write_text("Welcome!\nmodem: no carrier\n")
    held = os.open(path, access)
    copy = os.dup(held)
    if is_locked:
        fcntl.flock(held, fcntl.LOCK_SH)
    fcntl.fcntl(held, fcntl.F_SETLEASE, lease)
    with subprocess.Popen(["cat"], stdin=subprocess.PIPE, stderr=held):
        run("watch", name, "--pid", ME, "--samples", "2", "--every", "1ms")

    assert fcntl.fcntl(held, fcntl.F_GETLEASE) == lease
    for descriptor in [held, copy]:
        assert [stay["paths"] for stay in stays(name, descriptor)] == [[path]]
        os.close(descriptor)

    report = run("report", name, "texts", "--data", "messages", code=1)
    assert report.splitlines()[3:-1] == [f'In "{path}"', '  byte 9: "modem: no carrier"'], report


def watch_leased_file_that_has_a_path_descriptor():
    """An O_PATH descriptor doesn't stand in the way of a write lease, and doesn't show it."""
    Path("messages/1.msg").write_text("Welcome!\n")
    handle = os.open("messages/1.msg", os.O_PATH)
    held = os.open("messages/1.msg", os.O_RDWR)
    fcntl.fcntl(held, fcntl.F_SETLEASE, fcntl.F_WRLCK)
    with subprocess.Popen(["cat"], stdin=subprocess.PIPE, pass_fds=[handle]) as other:
        for pid in [os.getpid(), other.pid]:
            run("watch", f"seen-{pid}", "--pid", str(pid), "--samples", "2", "--every", "1ms")
            seen = stays(f"seen-{pid}", handle, pid)
            assert [stay["paths"] for stay in seen] == [[f"{HERE}/messages/1.msg"]], seen

    assert fcntl.fcntl(held, fcntl.F_GETLEASE) == fcntl.F_WRLCK
    os.close(held)
    os.close(handle)


def watch_any_descriptor(flags, is_removed):
    """Only a write lease keeps a watch from the file, and so from its time of birth."""
    name = f"any-{flags}-{is_removed}"
    Path(name).touch()
    held = os.open(name, os.O_RDONLY)
    other = os.open(name, flags)
    if is_removed:
        os.remove(name)

    for lease in [fcntl.F_UNLCK, fcntl.F_RDLCK, fcntl.F_WRLCK]:
        # Linux says which descriptors a lease can go along with.
        with contextlib.suppress(BlockingIOError):
            fcntl.fcntl(held, fcntl.F_SETLEASE, lease)
        before = fcntl.fcntl(held, fcntl.F_GETLEASE)
        watch_once(f"{name}-{lease}")
        assert fcntl.fcntl(held, fcntl.F_GETLEASE) == before
        [stay] = stays(f"{name}-{lease}", other)
        assert stay["paths"] == ([] if is_removed else [f"{HERE}/{name}"]), stay
        assert (stay["occupant"]["file"].get("born") is None) == (before == fcntl.F_WRLCK), stay

    os.close(held)
    os.close(other)


def watch_file_that_lost_its_name():
    """It has another name, so it could be taken for a descriptor that's changing."""
    held = append_to("lost")
    os.link("lost", "found")
    os.remove("lost")
    watch_once("nameless")
    [stay] = stays("nameless", held)
    assert stay["paths"] == [] and stay["occupant"]["file"]["born"], stay
    os.close(held)


def watch_changing_descriptors():
    """A leased file comes and goes between any two of the calls that read a descriptor."""
    held = os.open("coming", os.O_RDWR | os.O_CREAT, 0o644)
    fcntl.fcntl(held, fcntl.F_SETLEASE, fcntl.F_WRLCK)
    choices = [held, os.open("coming", os.O_PATH), append_to("going"), append_to("staying")]
    slots = [os.dup(held) for _ in range(4)]

    def change_slots():
        for slot in slots:
            if random.random() < 0.2:
                os.close(slot)
            os.dup2(random.choice(choices), slot)

    watch_while("changing", change_slots)
    assert all(stays("changing", slot) for slot in slots)
    assert fcntl.fcntl(held, fcntl.F_GETLEASE) == fcntl.F_WRLCK
    for descriptor in choices + slots:
        os.close(descriptor)


def look_through_leased_data():
    """The file is sampled before it's leased, so it has a time of birth to compare."""
    held = os.open("draft", os.O_RDWR | os.O_CREAT, 0o644)
    watch_once("before")
    os.rename("draft", "messages/draft")
    fcntl.fcntl(held, fcntl.F_SETLEASE, fcntl.F_WRLCK)
    run("history", "before", "--data", "messages")
    report = run("report", "before", "--data", "messages", "--slot", str(held), code=3)
    assert f'Not seen: "{HERE}/messages/draft" couldn\'t be examined' in report, report
    assert fcntl.fcntl(held, fcntl.F_GETLEASE) == fcntl.F_WRLCK


def save_over_leased_file():
    """The file has left its sampled path, so only opening it would show that it's the board's."""
    held = os.open("spool", os.O_RDWR | os.O_CREAT, 0o644)
    watch_once("spooled")
    os.rename("spool", "spool.1")
    fcntl.fcntl(held, fcntl.F_SETLEASE, fcntl.F_WRLCK)
    refusal = run("report", "spooled", "--data", "texts", "--output", "spool.1", code=2)
    assert refusal == "fdtwo: the report can't be saved at spool.1: it's busy\n", refusal
    assert fcntl.fcntl(held, fcntl.F_GETLEASE) == fcntl.F_WRLCK
    os.close(held)


def sweep_leased_data(is_taken_during_sweep):
    """No sample sees the leased file, which has two names."""
    top = f"swept-{is_taken_during_sweep}"
    os.mkdir(top)
    Path(f"{top}/1.msg").write_text("modem: no carrier\n" * 20_000 if is_taken_during_sweep else "")
    Path(f"{top}/2.msg").write_text("modem: no carrier\n")
    os.link(f"{top}/2.msg", f"{top}/3.msg")
    watch_once(f"{top}/seen")
    held = os.open(f"{top}/2.msg", os.O_RDWR)
    if not is_taken_during_sweep:
        fcntl.fcntl(held, fcntl.F_SETLEASE, fcntl.F_WRLCK)

    command = [PROGRAM, "report", f"{top}/seen", "texts", "--data", top, "--sweep"]
    with subprocess.Popen(command, stdout=subprocess.PIPE, text=True) as report:
        if is_taken_during_sweep:
            # The first file's offsets fill the pipe, so the sweep waits there.
            assert any(line.startswith("DAMAGED") for line in report.stdout)
            fcntl.fcntl(held, fcntl.F_SETLEASE, fcntl.F_WRLCK)
        *_, before, gap, count = report.stdout.read().splitlines()

    assert fcntl.fcntl(held, fcntl.F_GETLEASE) == fcntl.F_WRLCK
    assert gap.startswith(f'Not seen: "{top}/2.msg" ') and "Not seen" not in before, (before, gap)
    assert count == f"Swept 1 file: {int(is_taken_during_sweep)} damaged, 0 with old damage", count
    assert report.returncode == (1 if is_taken_during_sweep else 3)
    os.close(held)


signal.signal(signal.SIGIO, on_broken_lease)
os.mkdir("messages")
Path("texts").write_text("modem: no carrier\n")
for number, ((access, lease), is_locked) in enumerate(itertools.product(LEASES, [False, True])):
    watch_leased_file(str(number), access, lease, is_locked)
watch_leased_file_that_has_a_path_descriptor()
for flags, is_removed in itertools.product(WAYS_TO_OPEN, [False, True]):
    watch_any_descriptor(flags, is_removed)
watch_file_that_lost_its_name()
watch_changing_descriptors()
look_through_leased_data()
save_over_leased_file()
sweep_leased_data(False)
sweep_leased_data(True)
