#!/usr/bin/env python3
"""Damages real files, mostly between samples, and checks what a sweep says of them."""
import os
import re
import subprocess
import time
from pathlib import Path

from harness import (
    ME, PROGRAM, append_to, enter_board, run, silence, stays, wait_until, watch_once, watching
)

TEXT = "modem: no carrier"
HIT = f'  byte 0: "{TEXT}"'
REPORT = ["report", "seen", "texts", "--data", "messages", "--log", "error.log", "--sweep"]
LOG_SLOT = 50


def swept(code):
    """Returns the lines after the report's own."""
    return re.split(r" ordinary reuses?\n", run(*REPORT, code=code))[1].splitlines()


def was_two_seen_closed():
    return any(stay.get("ending", {}).get("cause") == "closed" for stay in stays("seen", 2))


def each_brief_mishap_is_shown_once():
    enter_board("brief", log_slot=LOG_SLOT)
    with watching("seen", "--pid", ME):
        os.close(2)
        wait_until(was_two_seen_closed)
        for number in range(40):
            # A few are held for long enough to be sampled.
            assert append_to(f"messages/{number}.msg") == 2
            os.write(2, TEXT.encode())
            time.sleep(0.05 if number % 10 == 0 else 0)
            os.close(2)
        silence(2)

    report = run(*REPORT, code=1)
    shown = re.findall(rf'^(?:In|DAMAGED:) ".*messages/(\d+).msg"\n{HIT}$', report, re.M)
    assert sorted(map(int, shown)) == list(range(40)) and report.count(TEXT) == 40, report
    assert re.search(rf"^VACANT: descriptor 2 of .* \(pid {ME}\)", report, re.M), report


def a_finding_is_not_swept_under_another_name():
    enter_board("finding", log_slot=LOG_SLOT)
    os.close(2)
    assert append_to("messages/1.msg") == 2
    os.write(2, TEXT.encode())
    watch_once()
    os.link("messages/1.msg", "messages/0.msg")
    report = run(*REPORT, code=1)
    assert f'/messages/1.msg"\n{HIT}\n' in report and report.count(TEXT) == 1, report
    assert report.endswith("Swept 0 files: 0 damaged, 0 with old damage\n"), report


def a_file_goes_by_its_first_name():
    enter_board("linked", log_slot=LOG_SLOT)
    watch_once()
    Path("messages/c.msg").write_text(TEXT)
    os.link("messages/c.msg", "messages/b.msg")
    os.symlink("c.msg", "messages/a.msg")
    os.mkfifo("messages/pipe")
    expected = ['DAMAGED: "messages/a.msg"', HIT, "Swept 1 file: 1 damaged, 0 with old damage"]
    assert swept(code=1) == expected


def a_linked_folder_is_not_seen_until_it_is_named():
    enter_board("disk2", log_slot=LOG_SLOT)
    os.mkdir("disk2")
    os.symlink("../disk2", "messages/general")
    os.mkdir("messages/2027")
    os.symlink("2027", "messages/latest")
    Path("disk2/1.msg").write_text(TEXT)
    watch_once()

    link = f"{os.getcwd()}/messages/general"
    gap = f'Not seen: "{link}" is a link to a folder that no --data or --log covers'
    for command in [REPORT, REPORT[:-1]]:
        report = run(*command, code=3)
        assert [line for line in report.splitlines() if "Not seen" in line] == [gap], report

    for place in ["disk2", "messages/general"]:
        run(*REPORT[:-1], "--data", place)
        report = run(*REPORT, "--data", place, code=1)
        assert f'DAMAGED: "{place}/1.msg"\n{HIT}\n' in report and "Not seen" not in report, report


def a_broken_link_is_not_seen_if_it_is_a_place():
    enter_board("unmounted", log_slot=LOG_SLOT)
    watch_once()
    for link in ["gone", "messages/broken"]:
        os.symlink("nowhere", link)
    assert run(*REPORT, "--data", "gone", code=3).splitlines()[-2:] == [
        'Not seen: "gone" couldn\'t be examined: no such file or folder',
        "Swept 0 files: 0 damaged, 0 with old damage",
    ]
    run(*REPORT[:-1], "--data", "gone")


def a_rotated_log_is_not_swept():
    enter_board("rotated", log_slot=LOG_SLOT)
    os.write(LOG_SLOT, TEXT.encode())
    watch_once()
    os.rename("error.log", "messages/error.log")
    assert swept(code=0) == ["Swept 0 files: 0 damaged, 0 with old damage"]

    # This message usually gets the log's inode, once the kernel's clock has ticked.
    silence(LOG_SLOT)
    time.sleep(0.02)
    os.remove("messages/error.log")
    Path("messages/error.log").write_text(TEXT)
    assert swept(code=1)[:2] == ['DAMAGED: "messages/error.log"', HIT]


def backdating_hides_nothing():
    enter_board("backdated", log_slot=LOG_SLOT)
    Path("messages/1.msg").write_text(TEXT)
    time.sleep(2.1)
    with watching("seen", "--pid", ME):
        Path("messages/2.msg").write_text(TEXT)
        os.utime("messages/2.msg", (time.time() - 365 * 86400,) * 2)

    count = "Swept 2 files: 1 damaged, 1 with old damage"
    old = ['OLD DAMAGE: "messages/1.msg"', HIT]
    assert swept(code=1) == [*old, 'DAMAGED: "messages/2.msg"', HIT, count]
    os.remove("messages/2.msg")
    assert swept(code=0) == [*old, "Swept 1 file: 0 damaged, 1 with old damage"]


def text_that_is_written_ahead_of_the_search_is_fresh(is_clock_wrong):
    enter_board(f"ahead-{is_clock_wrong}", log_slot=LOG_SLOT)
    Path("messages/base").write_text(TEXT * 20_000)
    os.truncate("messages/base", 100_000_000)
    time.sleep(0.02 if is_clock_wrong else 2.1)
    watch_once()
    if is_clock_wrong:
        # Even the new text is then from before the first sample, going by the times.
        Path("seen").write_text(re.sub(r'"time":"\d+', '"time":"2999', Path("seen").read_text()))

    with subprocess.Popen([PROGRAM, *REPORT], stdout=subprocess.PIPE, text=True) as report:
        # The old offsets fill the pipe, so the sweep waits there.
        assert 'OLD DAMAGE: "messages/base"\n' in report.stdout
        with open("messages/base", "r+") as file:
            file.seek(99_000_000)
            file.write(TEXT)
        rest = report.stdout.read().splitlines()

    count = "Swept 1 file: 1 damaged, 0 with old damage"
    assert [line for line in rest if TEXT not in line] == ['DAMAGED: "messages/base"', count]
    assert rest[0] == HIT and rest[-2] == f'  byte 99000000: "{TEXT}"' and len(rest) == 20_003
    assert report.returncode == 1


def files_change_during_a_sweep():
    enter_board("busy", log_slot=LOG_SLOT)
    watch_once()
    for name in "acde":
        Path(f"messages/{name}").write_text(TEXT)
    Path("messages/b").write_text(TEXT * 20_000)
    os.link("messages/d", "messages/f")
    with subprocess.Popen([PROGRAM, *REPORT], stdout=subprocess.PIPE, text=True) as report:
        # The offsets in b fill the pipe, so the sweep waits there. Then c usually gets a's inode.
        assert 'DAMAGED: "messages/b"\n' in report.stdout
        os.remove("messages/a")
        Path("messages/packed").write_text(TEXT)
        os.rename("messages/packed", "messages/c")
        os.remove("messages/d")
        os.remove("messages/e")
        rest = [line for line in report.stdout.read().splitlines() if TEXT not in line]

    count = "Swept 4 files: 4 damaged, 0 with old damage"
    assert rest == ['DAMAGED: "messages/c"', 'DAMAGED: "messages/f"', count], rest


def the_texts_may_be_a_pipe():
    enter_board("piped", log_slot=LOG_SLOT)
    watch_once()
    Path("messages/1.msg").write_text(TEXT)
    command = [PROGRAM, *REPORT[:2], "/dev/stdin", *REPORT[3:]]
    report = subprocess.run(command, input=TEXT, capture_output=True, text=True, timeout=60)
    assert report.returncode == 1 and HIT in report.stdout, report


each_brief_mishap_is_shown_once()
a_finding_is_not_swept_under_another_name()
a_file_goes_by_its_first_name()
a_linked_folder_is_not_seen_until_it_is_named()
a_broken_link_is_not_seen_if_it_is_a_place()
a_rotated_log_is_not_swept()
backdating_hides_nothing()
text_that_is_written_ahead_of_the_search_is_fresh(is_clock_wrong=False)
text_that_is_written_ahead_of_the_search_is_fresh(is_clock_wrong=True)
files_change_during_a_sweep()
the_texts_may_be_a_pipe()
