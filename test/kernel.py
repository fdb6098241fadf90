#!/usr/bin/env python3
"""Checks the built program, $PROGRAM, against a real kernel. It runs in an empty folder."""
import os
import random
import shutil
import subprocess

os.environ["XDG_CONFIG_HOME"] = os.path.abspath("config")


def survey(top):
    run = subprocess.run([os.environ["PROGRAM"], "-0", top], stdout=subprocess.PIPE, check=True)
    return os.fsdecode(run.stdout).split("\0")[:-1]


def destination(link):
    try:
        return os.stat(link).st_ino
    except OSError as error:
        return error.strerror


def removal_breaks_no_link(seed):
    """Returns how many branches were removed."""
    rng = random.Random(seed)
    top = os.path.abspath(f"tangle-{seed}")
    folders, links = [top], []
    for _ in range(25):
        folders.append(f"{rng.choice(folders)}/{rng.choice('abcd')}")
        os.makedirs(folders[-1], exist_ok=True)

    for number in range(8):
        holder, detour, goal = rng.choice(folders), rng.choice(folders), rng.choice(folders + links)
        start = rng.choice([detour, os.path.relpath(detour, holder)])
        links.append(f"{holder}/{rng.choice(['link', '._litter', '._litter'])}{number}")
        os.symlink(f"{start}/{os.path.relpath(goal, detour)}{rng.choice(['', '/..'])}", links[-1])

    before = {link: destination(link) for link in links}
    branches = survey(top)
    for branch in branches:
        shutil.rmtree(branch)

    for link in filter(os.path.lexists, links):
        assert destination(link) == before[link], link
    return len(branches)


def follows_as_many_links_as_the_kernel():
    os.makedirs("chain/top/goal")
    os.symlink("top/goal", "chain/39")
    for number in range(39):
        os.symlink(str(number + 1), f"chain/{number}")

    os.symlink("../0", "chain/top/too-long")
    assert not os.path.exists("chain/top/too-long") and survey("chain/top") == ["chain/top/goal"]
    os.symlink("../1", "chain/top/longest")
    assert os.path.exists("chain/top/longest") and survey("chain/top") == []


def goes_deeper_than_a_path_can():
    start, depth = os.getcwd(), 1000
    for _ in range(depth):
        os.mkdir("deeper")
        os.chdir("deeper")

    os.mkdir("needed")
    os.mkdir("hollow")
    os.symlink("needed/file", "link")
    os.chdir(start)
    try:
        assert survey("deeper") == ["deeper/" * depth + "hollow"]
    finally:
        subprocess.run(["rm", "-r", "deeper"], check=True)


def ranks_a_wide_tree():
    for size in range(1, 201):
        for number in range(size):
            os.makedirs(f"wide/{size}/{number}")
    assert survey("wide") == [f"wide/{size}" for size in range(200, 0, -1)]


assert sum(removal_breaks_no_link(seed) for seed in range(200)) >= 200
follows_as_many_links_as_the_kernel()
goes_deeper_than_a_path_can()
ranks_a_wide_tree()
