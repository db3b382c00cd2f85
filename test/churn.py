#!/usr/bin/env python3
"""Changes descriptors at random while they're read, and checks every occupant that's recorded."""
import os
import random
import time

from harness import append_to, stays, watch_while


def described(stay):
    return stay["occupant"], stay["paths"]


def hold_each_kind():
    os.mkfifo("chat")
    os.chmod("chat", 0o644)
    os.close(append_to("motd"))
    held = [
        append_to("error.log"),
        os.open("motd", os.O_RDONLY),
        append_to("removed"),
        os.open("/dev/null", os.O_WRONLY),
        os.open(".", os.O_RDONLY),
        os.open("chat", os.O_RDWR),
        os.pipe()[0],
    ]
    os.remove("removed")
    return held


def churn(choices, longest_pause):
    """Each slot gets one of its choices, with or without being closed first."""
    for slot, held in choices.items():
        if random.random() < 0.5:
            os.close(slot)
        os.dup2(random.choice(held), slot)
    until = time.perf_counter() + random.random() * longest_pause
    while time.perf_counter() < until:
        pass


# A watch of the descriptors at rest says what each occupant is.
held = hold_each_kind()
watch_while("rest", lambda: time.sleep(0.001), samples=1)
truth = {descriptor: described(stays("rest", descriptor)[0]) for descriptor in held}

# Each occupant has a slot in which it's only reopened, and they all share two more.
choices = {os.dup(descriptor): [descriptor] for descriptor in held}
choices |= {os.dup(held[0]): held for _ in range(2)}

for longest_pause in [0, 0.00003, 0.0001, 0.001]:
    history = f"seen-{longest_pause}"
    watch_while(history, lambda: churn(choices, longest_pause))
    for slot, possible in choices.items():
        for stay in stays(history, slot):
            assert described(stay) in [truth[one] for one in possible], stay

assert all(stays(history, slot) for slot in choices)
