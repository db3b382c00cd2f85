#!/usr/bin/env python3
"""Draws trees full of links, and places in them, and checks reports against what Linux follows."""
import os
import random
import re
from pathlib import Path

from harness import HERE, run

FOLDERS = ["a", "a/b", "a/b/c", "ab", "d", "d/e", "f", "f/g"]
TEXT = "no carrier"


def draw_tree():
    """Each folder has a damaged file. Links lead to folders, files, each other and free names."""
    for folder in FOLDERS:
        os.makedirs(folder)
        Path(f"{folder}/file").write_text(TEXT)
    links = [f"{random.choice(FOLDERS)}/link{number}" for number in range(random.randrange(9))]
    others = [f"{random.choice(FOLDERS)}/{name}" for name in ["file", "free", "free", "free/x"]]
    for link in links:
        target = random.choice(random.choice([FOLDERS, FOLDERS, others, links]))
        relative = os.path.relpath(target, os.path.dirname(link))
        os.symlink(random.choice([relative, os.path.abspath(target)]), link)
    return links


def draw_places(links):
    choices = FOLDERS + list(filter(os.path.isdir, links))
    roles = ["--data"] + random.choices(["--data", "--log"], k=random.randrange(3))
    return list(zip(roles, random.sample(choices, len(roles))))


def role_of(path, places):
    """The narrowest place decides, and data wins a tie."""
    spelled = [(to(place), role) for role, place in places for to in [os.path.abspath, os.path.realpath]]
    covering = [(-len(place), role) for place, role in spelled if Path(path).is_relative_to(place)]
    return min(covering)[1] if covering else None


def report(places, *options, code):
    named = [word for place in places for word in place]
    return run("report", f"{HERE}/seen", f"{HERE}/texts", *named, "--slot", "2", *options, code=code)


def check_unseen(links, places):
    """What's in a folder among the data is swept, is a log, or is behind a link that's named."""
    unseen = [
        os.path.abspath(link)
        for link in links
        if os.path.isdir(link)
        and role_of(os.path.abspath(link), places) == "--data"
        and role_of(os.path.realpath(link), places) is None
    ]

    plain = report(places, code=3 if unseen else 0)
    swept = report(places, "--sweep", code=1)
    for said in [plain, swept]:
        assert sorted(re.findall(r'^Not seen: "(.*)"', said, re.M)) == sorted(unseen), (places, said)

    damaged = set(map(os.path.realpath, re.findall(r'^DAMAGED: "(.*)"', swept, re.M)))
    for folder in map(os.path.realpath, FOLDERS):
        assert role_of(folder, places) != "--data" or f"{folder}/file" in damaged, (places, swept)


for descriptor in [1, 2]:
    os.dup2(os.open("/dev/null", os.O_WRONLY), descriptor)
Path("texts").write_text(f"{TEXT}\n")
run("watch", "seen", "--pid", str(os.getpid()), "--samples", "1")
for seed in range(60):
    random.seed(seed)
    os.mkdir(f"{HERE}/{seed}")
    os.chdir(f"{HERE}/{seed}")
    links = draw_tree()
    check_unseen(links, draw_places(links))
