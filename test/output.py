#!/usr/bin/env python3
"""Saves reports on a real disk, beside a board whose files go by many names."""
import os
import resource
import stat
import subprocess
from pathlib import Path

from harness import ME, PROGRAM, append_to, enter_board, run, wait_until, watch_once

TEXT = "modem: no carrier\n"
REPORT = ["report", "seen", "texts", "--data", "messages", "--log", "logs", "--slot", "2", "--sweep"]


def enter_watched_board(name):
    """Its descriptor 2 has a log that no option declares."""
    enter_board(name, ["messages", "logs", "reports"])
    for path in ["messages/1.msg", "logs/calls"]:
        Path(path).write_text(TEXT)
    watch_once()


def files():
    """Returns what would show a change to any file here."""
    found = {path: path.lstat() for path in Path().rglob("*") if not path.is_dir()}
    return {path: (it.st_ino, it.st_mode, it.st_size, it.st_ctime_ns) for path, it in found.items()}


def check_refused(output, why=""):
    before = files()
    said = run(*REPORT, "--output", output, code=2)
    assert output in said and why in said and files() == before, (output, said)


def check_saved(output):
    printed = run(*REPORT, code=1)
    assert run(*REPORT, "--output", output, code=1) == ""
    assert Path(output).read_text() == printed, output
    assert os.lstat(output).st_mode == stat.S_IFREG | 0o600, output


def a_report_is_private_whatever_it_replaces():
    enter_watched_board("private")
    check_saved("report.txt")
    for mode in [0o666, 0o444]:
        os.chmod("report.txt", mode)
        check_saved("report.txt")

    check_saved("messages/../report.txt")


def only_a_regular_file_is_replaced():
    enter_watched_board("special")
    os.mkfifo("pipe")
    os.symlink("pipe", "linked")
    os.symlink("/proc/self/fd/1", "stdout")  # A slip mustn't be able to replace /dev/stdout itself.
    for output in ["pipe", "linked", "reports", "reports/", "nowhere/", "texts/x", "stdout"]:
        check_refused(output)


def the_boards_files_are_kept_under_any_name():
    enter_watched_board("named")
    os.makedirs("elsewhere/sub")
    for name in ["message", "log", "sub/2.msg"]:
        Path(f"elsewhere/{name}").write_text(TEXT)
    os.symlink("../elsewhere/message", "messages/3.msg")
    os.symlink("../elsewhere/log", "logs/linked")
    os.symlink("../elsewhere/sub", "messages/sub")
    os.symlink("messages", "folder")
    os.symlink("messages/1.msg", "soft")
    os.link("messages/1.msg", "hard")
    os.rename("error.log", "error.log.1")
    Path("error.log").write_text(TEXT)

    linked_in = ["elsewhere/message", "elsewhere/log", "messages/sub/2.msg"]
    for output in [*linked_in, "folder/1.msg", "hard", "error.log", "error.log.1"]:
        check_refused(output, "one of the board's files")
    for output in ["messages/3.msg", "soft"]:
        check_refused(output, "it's a link")


def a_linked_folder_is_the_boards():
    enter_watched_board("disk2")
    for top in ["messages", "logs"]:
        os.makedirs(f"{top}2/sub")
        os.symlink(f"../{top}2", f"{top}/general")
        Path(f"{top}2/1.msg").write_text("precious")
        for name in ["1.msg", "new.txt", "sub/2.msg"]:
            check_refused(f"{top}2/{name}")


def a_free_name_of_the_boards_is_refused():
    enter_watched_board("free")
    os.rename("error.log", "error.log.1")
    os.symlink("../reports/n.txt", "messages/2.msg")
    for output in ["error.log", "messages/mon.txt", "logs/nightly.txt", "reports/n.txt"]:
        check_refused(output)


def a_link_is_never_replaced():
    enter_watched_board("link")
    check_saved("report.txt")
    for number, target in enumerate(["report.txt", "nowhere", "/proc/self/fd/1"]):
        link = f"link{number}"
        os.symlink(target, link)
        with open("printed", "w") as printed:
            before = files()
            command = [PROGRAM, *REPORT, "--output", link]
            ran = subprocess.run(command, stdout=printed, stderr=subprocess.PIPE, text=True)
        assert ran.returncode == 2 and link in ran.stderr and files() == before, ran
        for ending in ["/", "/."]:
            check_refused(link + ending)

    os.symlink("reports", "folder")
    check_saved("folder/report.txt")


def a_report_may_have_the_inode_of_a_removed_log():
    enter_watched_board("reused")
    held = append_to("gone.log")
    run("watch", "again", "--pid", ME, "--samples", "20", "--every", "1ms")
    os.rename("again", "seen")
    os.close(held)
    os.remove("gone.log")
    Path("report.txt").write_text("stale")
    check_saved("report.txt")


def a_long_report_is_whole_or_absent():
    enter_watched_board("long")
    nightly = [PROGRAM, *REPORT, "--output", "reports/nightly.txt"]
    check_saved(nightly[-1])
    last = Path(nightly[-1]).read_text()
    Path("messages/2.msg").write_text(TEXT * 1_000_000)

    # A limit on the size of files stands in for a full disk.
    def limit():
        resource.setrlimit(resource.RLIMIT_FSIZE, (100_000, 100_000))

    before = files()
    full = subprocess.run(nightly, preexec_fn=limit, capture_output=True, text=True, timeout=60)
    assert full.returncode == 2 and nightly[-1] in full.stderr and files() == before, full

    # The sweep is kept busy by a huge file with nothing in it.
    with open("messages/3.msg", "wb") as file:
        file.truncate(1 << 38)
    with subprocess.Popen(nightly) as killed:
        try:
            wait_until(lambda: any(it.stat().st_size > 100_000 for it in Path("reports").iterdir()))
        finally:
            killed.kill()
    os.remove("messages/3.msg")
    assert Path(nightly[-1]).read_text() == last

    check_saved(nightly[-1])
    assert os.listdir("reports") == ["nightly.txt"]


a_report_is_private_whatever_it_replaces()
only_a_regular_file_is_replaced()
the_boards_files_are_kept_under_any_name()
a_linked_folder_is_the_boards()
a_free_name_of_the_boards_is_refused()
a_link_is_never_replaced()
a_report_may_have_the_inode_of_a_removed_log()
a_long_report_is_whole_or_absent()
