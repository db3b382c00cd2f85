#!/usr/bin/env python3
"""Draws trees full of links, and places in them, and checks reports and saves against a model."""
import os
import random
import re
import subprocess
from pathlib import Path

from harness import HERE, PROGRAM, run, silence, watch_once

FOLDERS = ["a", "a/b", "a/b/c", "ab", "d", "d/e", "f", "f/g"]
TEXT = "no carrier"


def draw_tree():
    """Each folder has a damaged file. Links lead to folders, files, each other and free names."""
    for folder in FOLDERS:
        os.makedirs(folder)
        Path(f"{folder}/file").write_text(TEXT)
    links = [f"{random.choice(FOLDERS)}/link{number}" for number in range(random.randrange(9))]
    others = [f"{random.choice(FOLDERS)}/{name}" for name in ["file", "free", "free", "free/x"]]
    for link in links:
        target = random.choice(random.choice([FOLDERS, FOLDERS, others, links]))
        relative = os.path.relpath(target, os.path.dirname(link))
        os.symlink(random.choice([relative, os.path.abspath(target)]), link)
    return links


def draw_places(links):
    choices = FOLDERS + list(filter(os.path.isdir, links))
    roles = ["--data"] + random.choices(["--data", "--log"], k=random.randrange(3))
    return list(zip(roles, random.sample(choices, len(roles))))


def role_of(path, places):
    """The narrowest place decides, and data wins a tie."""
    spellings = [os.path.abspath, os.path.realpath]
    spelled = [(spell(place), role) for role, place in places for spell in spellings]
    covering = [(-len(place), role) for place, role in spelled if Path(path).is_relative_to(place)]
    return min(covering)[1] if covering else None


def report(places, *options, code):
    named = [word for place in places for word in place]
    return run("report", f"{HERE}/seen", f"{HERE}/texts", *named, "--slot", "2", *options, code=code)


def check_unseen(links, places):
    """What's in a folder among the data is swept, is a log, or is behind a link that's named."""
    unseen = [
        os.path.abspath(link)
        for link in links
        if os.path.isdir(link)
        and role_of(os.path.abspath(link), places) == "--data"
        and role_of(os.path.realpath(link), places) is None
    ]

    plain = report(places, code=3 if unseen else 0)
    swept = report(places, "--sweep", code=1)
    for said in [plain, swept]:
        assert sorted(re.findall(r'^Not seen: "(.*)"', said, re.M)) == sorted(unseen), (places, said)

    damaged = set(map(os.path.realpath, re.findall(r'^DAMAGED: "(.*)"', swept, re.M)))
    for folder in map(os.path.realpath, FOLDERS):
        assert role_of(folder, places) != "--data" or f"{folder}/file" in damaged, (places, swept)


def reached(places):
    """Returns the real path of each place, and of what each link inside one leads to."""
    tops = [place for _, place in places]
    inside = [path for top in tops for path in Path(top).resolve().rglob("link*")]
    return [os.path.realpath(path) for path in tops + inside]


def check_output(output, places):
    """Whether a name is refused is settled by putting a file there, and seeing what leads to it."""
    is_free = not os.path.lexists(output)
    if is_free:
        Path(output).touch()
    real = Path(os.path.realpath(output))
    is_refused = os.path.islink(output) or any(map(real.is_relative_to, reached(places)))
    if is_free:
        os.remove(output)

    before = os.lstat(os.path.dirname(output)).st_ctime_ns, sorted(Path().rglob("*"))
    named = [word for place in places for word in place]
    command = [PROGRAM, "report", f"{HERE}/seen", *named, "--slot", "2", "--output", output]
    ran = subprocess.run(command, capture_output=True, text=True, timeout=60)
    if is_refused:
        assert ran.returncode == 2 and output in ran.stderr, ran
        assert (os.lstat(os.path.dirname(output)).st_ctime_ns, sorted(Path().rglob("*"))) == before
    else:
        assert Path(output).read_text() == report(places, code=ran.returncode), ran
        if is_free:
            os.remove(output)


silence(1, 2)
Path("texts").write_text(f"{TEXT}\n")
watch_once()
for seed in range(60):
    random.seed(seed)
    os.mkdir(f"{HERE}/{seed}")
    os.chdir(f"{HERE}/{seed}")
    links = draw_tree()
    places = draw_places(links)
    check_unseen(links, places)

    # A place may be a broken link too.
    broken = [link for link in links if os.path.realpath(link).endswith("free")]
    if broken and random.random() < 0.5:
        places.append((random.choice(["--data", "--log"]), random.choice(broken)))
    for output in links + [f"{folder}/{name}" for folder in FOLDERS for name in ["file", "free"]]:
        check_output(output, places)
