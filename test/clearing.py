#!/usr/bin/env python3
"""Clears and puts back real folders with the built program, $PROGRAM. It runs in an empty folder."""
import os
import random
import shutil
import stat
import subprocess
import time

from support import deep_tree, finish, hollow, start, write


def snapshot(top):
    """Describes each entry below the top. A folder's time is left out if it has a document."""
    found = {}
    for folder, folders, files in os.walk(top):
        for path in (f"{folder}/{name}" for name in folders + files):
            entry = os.lstat(path)
            modified = None if os.path.exists(f"{path}/document") else entry.st_mtime_ns
            contents = os.readlink(path) if stat.S_ISLNK(entry.st_mode) else None
            if stat.S_ISREG(entry.st_mode):
                with open(path, "rb") as file:
                    contents = file.read()
            owner = (entry.st_uid, entry.st_gid)
            found[path[len(top):]] = (entry.st_ino, entry.st_mode, owner, modified, contents)
    return found


def any_name_returns_unchanged():
    names = ["a\nb", "\udcff", "\U0010feff", "\ufffd", '"\\', "-x", " ", "é" * 127, "old-paths.json"]
    for name in names:
        write(f"odd/{name}/{name}/Thumbs.db", "picture")
        os.symlink("/nowhere", f"odd/{name}/._link")
        os.chmod(f"odd/{name}/{name}", 0o2751)
        os.utime(f"odd/{name}", ns=(1, 123_456_789))
    before = snapshot("odd")

    table = hollow("odd", "--clear").splitlines()
    assert os.listdir("odd") == [".hollow"]
    assert stat.S_IMODE(os.stat("odd/.hollow/1").st_mode) & 0o777 == 0o700
    assert hollow("odd", "--held").splitlines() == [f"1  {row[16:]}" for row in table[1:-3]]

    os.rename("odd", "renamed")
    for name in names:
        assert hollow("renamed", "--restore", f"renamed/{name}").count("\n") == 1
    assert snapshot("renamed") == before


def goes_deeper_than_a_path_can():
    def fill():
        write("./document")
        os.mkdir("hollow")

    with deep_tree(fill) as bottom:
        for undoing in [["--undo"], ["--restore", f"{bottom}/hollow"]]:
            assert hollow("deeper", "--clear").endswith("Cleared 1 branch into batch 1.\n")
            assert hollow("deeper", *undoing) == f"Put back {bottom}/hollow\n"


def build_wide(top, count):
    for number in range(count):
        write(f"{top}/{number // 10}/document")
        write(f"{top}/{number // 10}/{'abcdefghij'[number % 10]}/Thumbs.db")
    return snapshot(top)


def many_branches_take_seconds():
    before = build_wide("wide", 10_000)
    started = time.monotonic()
    assert hollow("wide", "--clear").endswith("Cleared 10,000 branches into batch 1.\n")
    assert hollow("wide", "--held").count("\n") == 10_000
    assert hollow("wide", "--restore", "wide/7").count("\n") == 10
    assert hollow("wide", "--undo").count("\n") == 9_990
    assert time.monotonic() - started < 60
    assert snapshot("wide") == before


def a_long_chain_of_small_pieces_takes_seconds():
    """Each link splits the next branch, whose small piece has the next link."""
    os.makedirs("chain/start")
    os.makedirs("chain/maze/a")
    os.symlink("../5000", "chain/start/._link")
    for number in range(5000, 0, -1):
        os.makedirs(f"chain/{number}/piece")
        os.symlink(f"../../{number - 1}", f"chain/{number}/piece/._link")

    started = time.monotonic()
    ending = "Left out 5,001 smaller branches.\nCleared 1 branch into batch 1.\n"
    assert hollow("chain", "--clear", "--min-clicks=2").endswith(ending)
    assert time.monotonic() - started < 60
    assert hollow("chain", "--held") == "1  chain/maze\n"


def a_late_file_stays_in_its_place():
    """The table is longer than a pipe, so nothing moves until it has been read."""
    build_wide("late", 10)
    for number in range(1000):
        os.mkdir(f"late/{'x' * 200}{number}")

    process = start("late", "--clear")
    process.stdout.read(1)
    write("late/0/j/thesis")
    os.symlink("../a", "late/0/j/link")
    output, _ = finish(process, exit_code=1)
    assert output.endswith("Cleared 1,008 branches into batch 1.\n")
    assert sorted(os.listdir("late/0")) == ["a", "document", "j"]


def killed_and_rival_runs_lose_nothing():
    rng, before = random.Random(1), build_wide("busy", 500)
    for _ in range(40):
        options = [rng.choice(["--clear", "--undo", "--restore=busy"]) for _ in range(3)]
        rivals = [start("busy", option) for option in options]
        time.sleep(rng.uniform(0, 0.08))
        rng.choice(rivals).kill()
        for rival in rivals:
            errors = rival.communicate()[1]
            assert errors in [b"", b"hollow: there's nothing to put back\n"], errors

    hollow("busy", "--clear")
    assert hollow("busy", "--restore", "busy").count("\n") == 500
    assert snapshot("busy") == before


def planted_links_change_nothing_outside():
    for planted in ["", "/1", "/1/branches", "/1/branches/0", "/1/old-paths.json"]:
        os.makedirs("planted/top/old")
        os.makedirs("planted/outside")
        hollow("planted/top", "--clear")
        os.rename(f"planted/top/.hollow{planted}", "planted/outside/moved")
        os.symlink(os.path.abspath("planted/outside/moved"), f"planted/top/.hollow{planted}")
        os.mkdir("planted/top/new")

        before = snapshot("planted/outside")
        for option in ["--clear", "--undo", "--undo", "--restore=planted"]:
            assert start("planted/top", option).wait() in [0, 1, 2]
            assert snapshot("planted/outside") == before, (planted, option)
        shutil.rmtree("planted")


def a_new_folder_is_not_taken_for_the_one_that_it_replaced():
    """A disk may give it the old one's inode."""
    write("reused/a/document")
    os.mkdir("reused/a/old")
    time.sleep(0.05)  # A disk's clock ticks every few milliseconds.
    hollow("reused", "--clear")
    shutil.rmtree("reused/a")
    os.mkdir("reused/a")
    assert hollow("reused", "--undo", exit_code=1) == "" and os.listdir("reused/a") == []


def a_copied_drive_needs_anyway():
    write("original/a/document")
    os.mkdir("original/a/old")
    hollow("original", "--clear")
    subprocess.run(["cp", "-a", "original", "copied"], check=True)
    assert hollow("copied", "--undo", exit_code=1) == ""
    assert hollow("copied", "--undo", "--anyway") == "Put back copied/a/old\n"


a_new_folder_is_not_taken_for_the_one_that_it_replaced()
a_copied_drive_needs_anyway()
any_name_returns_unchanged()
goes_deeper_than_a_path_can()
many_branches_take_seconds()
a_long_chain_of_small_pieces_takes_seconds()
a_late_file_stays_in_its_place()
killed_and_rival_runs_lose_nothing()
planted_links_change_nothing_outside()
