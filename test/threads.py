#!/usr/bin/env python3
"""Watches real processes that have several threads."""
import os
import subprocess
import sys
import threading
from pathlib import Path

from harness import ME, run, wait_until

# The first thread exits, and leaves the work to a second.
SESSION = """
import ctypes, os, threading
os.dup2(os.open("messages/1.msg", os.O_WRONLY | os.O_APPEND), 2)
os.write(2, b"modem: no carrier")
threading.Thread(target=lambda: (os.read(0, 1), os._exit(0))).start()
ctypes.CDLL(None).pthread_exit(0)
"""


def a_process_outlives_its_first_thread():
    with subprocess.Popen([sys.executable, "-c", SESSION], stdin=subprocess.PIPE) as session:
        wait_until(lambda: ") Z " in Path(f"/proc/{session.pid}/stat").read_text())
        run("watch", "seen", "--pid", ME, "--samples", "2", "--every", "1ms")

    report = run("report", "seen", "texts", "--data", "messages", code=1)
    assert f"(pid {session.pid})" in report and 'byte 9: "modem: no carrier"' in report, report


def a_threads_id_is_refused():
    thread = threading.Thread(target=threading.Event().wait, daemon=True)
    thread.start()
    refusal = run("watch", "unused", "--pid", str(thread.native_id), "--samples", "1", code=2)
    assert refusal == f"fdtwo: there's no process {thread.native_id}\n", refusal


os.mkdir("messages")
Path("messages/1.msg").write_text("Welcome!\n")
Path("texts").write_text("modem: no carrier\n")
a_process_outlives_its_first_thread()
a_threads_id_is_refused()
