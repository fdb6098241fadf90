#!/usr/bin/env python3
"""Checks the built program, $PROGRAM, against a real kernel. It runs in an empty folder."""
import collections
import os
import random
import shutil
import stat

from support import deep_tree, hollow, write


def survey(top, *options):
    return hollow("-0", top, *options).split("\0")[:-1]


def destination(link):
    try:
        return os.stat(link).st_ino
    except OSError as error:
        return error.strerror


def removal_breaks_no_link(seed, *options):
    """Returns how many branches were removed."""
    rng = random.Random(seed)
    top = os.path.abspath(f"tangle-{seed}")
    folders, links = [top], []
    for _ in range(25):
        folders.append(f"{rng.choice(folders)}/{rng.choice('abcd')}")
        os.makedirs(folders[-1], exist_ok=True)

    for number in range(8):
        holder, detour, goal = rng.choice(folders), rng.choice(folders), rng.choice(folders + links)
        start = rng.choice([detour, os.path.relpath(detour, holder)])
        links.append(f"{holder}/{rng.choice(['link', '._litter', '._litter'])}{number}")
        os.symlink(f"{start}/{os.path.relpath(goal, detour)}{rng.choice(['', '/..'])}", links[-1])

    before = {link: destination(link) for link in links}
    branches = survey(top, *options)
    for branch in branches:
        shutil.rmtree(branch)

    for link in filter(os.path.lexists, links):
        assert destination(link) == before[link], link
    return len(branches)


CACHES = ["@eaDir", ".thumbnails"]
DOTTED = [".git", ".hollow", ".AppleDouble"]
SERIES = ["1", "2", "3", "4"]
LITTER = ["Thumbs.db", ".DS_Store", "._a", ".Parent"]
MARKERS = [".keep", ".hgkeep"]
FILES = [*LITTER, *LITTER, *MARKERS, "file", "Thumbs.db.bak", "@eaDir"]
LAYOUTS = [["cur/", "new/", "tmp/"], ["HEAD", "objects/", "refs/"]]


def within(path, folder):
    return f"{path}/".startswith(f"{folder}/")


def is_folder(path):
    return os.path.isdir(path) and not os.path.islink(path)


def entries_below(folder):
    """Returns each path below the folder, in the order of a walk."""
    paths = []
    for name in sorted(os.listdir(folder)):
        path = f"{folder}/{name}"
        paths += [path, *entries_below(path)] if is_folder(path) else [path]
    return paths


def draw_drive(rng, top):
    folders = [top]
    for _ in range(rng.randint(5, 40)):
        name = rng.choice([*"abab", *SERIES, *SERIES, *CACHES, *DOTTED, "Thumbs.db"])
        folders.append(f"{rng.choice([top, *folders[:8], *folders])}/{name}")
        os.makedirs(folders[-1], exist_ok=True)

    # Some layouts lack a part, or have one of the wrong kind or a level too deep.
    for _ in range(rng.randint(0, 2)):
        holder = rng.choice(folders)
        for part in rng.choice(LAYOUTS):
            name = rng.choice([str.lower, str.upper])(part.rstrip("/"))
            path = rng.choice([*[f"{holder}/{name}"] * 9, f"{holder}/a/{name}"])
            if os.path.lexists(path) or rng.random() < 0.1:
                continue

            os.makedirs(os.path.dirname(path), exist_ok=True)
            if part.endswith("/") == (rng.random() < 0.9):
                os.mkdir(path)
                folders.append(path)
            elif rng.random() < 0.3:
                os.symlink(".", path)
            else:
                write(path)

    targets = list(folders)
    for _ in range(rng.randint(0, 20)):
        holder = rng.choice(folders)
        path = f"{holder}/{rng.choice(FILES)}"
        if os.path.lexists(path):
            continue

        kind = rng.choice(["empty", "empty", "empty", "text", "text", "link", "link", "special"])
        if kind == "link":
            target = rng.choice(targets) + rng.choice(["", "", "/..", "/missing"])
            relative = os.path.relpath(top, holder) + target[len(top):]
            os.symlink(rng.choice([target, relative]), path)
        elif kind == "special":
            os.mknod(path, 0o644 | rng.choice([stat.S_IFIFO, stat.S_IFSOCK]))
        else:
            write(path, "words" if kind == "text" else "")
        targets.append(path)


def folders_entered(link):
    """Returns the folders on the link's way. Drawn links lead to older ones, and never loop."""
    target = os.readlink(link)
    at = "" if target.startswith("/") else os.path.dirname(link)
    entered = set()
    for name in target.split("/"):
        at = f"{at}/{name}"
        if os.path.islink(at):
            entered |= folders_entered(at)
        if not os.path.isdir(at):
            break
        at = os.path.realpath(at)
        entered.add(at)
    return entered


class Drive:
    """What SPEC.md, README.md and NOTES.md say of a drawn drive, read slowly from the disk."""

    def __init__(self, top):
        self.top = top
        paths = [path for path in entries_below(top) if "/.hollow/" not in path]
        self.folders = [top, *filter(is_folder, paths)]
        files = [path for path in paths if not is_folder(path)]
        self.links = list(filter(os.path.islink, files))
        self.markers = [path for path in files if os.path.basename(path) in MARKERS]
        self.litter = [path for path in files if path not in self.markers and self.is_litter(path)]
        self.content = [path for path in files if path not in self.markers + self.litter]
        self.on_purpose = list(filter(self.purpose, self.folders))

    def is_in_cache(self, path):
        return any(name in CACHES for name in path[len(self.top):].split("/")[:-1])

    def is_litter(self, path):
        is_covered = os.path.basename(path) in LITTER or self.is_in_cache(path)
        return is_covered and (os.path.islink(path) or os.path.isfile(path))

    def folders_in(self, root):
        return [path for path in self.folders if within(path, root)]

    def is_filled(self, folder):
        return any(within(path, folder) for path in self.content)

    def purpose(self, folder):
        parent, name = os.path.split(folder)
        if name in [".git", ".hollow"]:
            return "keep rule"

        held = [entry.lower() + "/" * is_folder(f"{folder}/{entry}") for entry in os.listdir(folder)]
        if any(all(part.lower() in held for part in layout) for layout in LAYOUTS):
            return "layout"
        if self.is_filled(folder):
            return None
        if folder in map(os.path.dirname, self.markers):
            return "marker"

        members = list(filter(is_folder, (f"{parent}/{member}" for member in SERIES)))
        filled = [at for at, member in enumerate(members) if self.is_filled(member)]
        if folder in members and filled:
            if 2 * len(filled) >= len(members) or members.index(folder) == filled[-1] + 1:
                return "series"
        return None

    def precious(self):
        """Returns the paths that have to survive, whatever the links do."""
        skeletons = [path for root in self.on_purpose for path in self.folders_in(root)]
        return [self.top, *self.content, *self.markers, *skeletons]

    def clicks(self, root):
        return 1 + sum(not self.is_in_cache(path) for path in self.folders_in(root)[1:])

    def ranking(self, left_out=()):
        """Returns the clicks, the count of litter and the path of each hollow branch."""
        needed = {*self.precious(), *(path for root in left_out for path in self.folders_in(root))}
        for _ in self.links:
            for link in self.links:
                if any(within(path, os.path.dirname(link)) for path in needed):
                    needed |= folders_entered(link)

        empty = [root for root in self.folders if not any(within(path, root) for path in needed)]
        rows = []
        for root in empty:
            if os.path.dirname(root) not in empty:
                litter = sum(within(path, root) for path in self.litter)
                rows.append((self.clicks(root), litter, root))
        return sorted(rows, key=lambda row: -row[0])

    def without_small(self, min_clicks):
        """Returns the ranking once every small branch stays."""
        left_out = []
        while small := [root for clicks, _, root in self.ranking(left_out) if clicks < min_clicks]:
            left_out += small
        return self.ranking(left_out)


def snapshot(top):
    stats = {path: os.lstat(path) for path in [top, *entries_below(top)]}
    return {path: (found.st_ino, found.st_ctime_ns) for path, found in stats.items()}


def removal_loses_only_litter(seed):
    """Returns what the drawn drive put to the test."""
    top = os.path.realpath(f"drive-{seed}")
    draw_drive(random.Random(seed), top)
    if os.path.isdir(f"{top}/.hollow"):
        write(f"{top}/.hollow/notes")  # An undoing removes one that's empty.

    drive, before = Drive(top), snapshot(top)
    expected, precious = drive.ranking(), drive.precious()
    destinations = {link: destination(link) for link in drive.links}
    purposes = list(map(drive.purpose, drive.on_purpose))

    branches = survey(top)
    rows = [line.split(None, 2) for line in hollow(top).splitlines() if line.startswith(" ")]
    assert snapshot(top) == before, top
    assert branches == [root for _, _, root in expected], top
    assert [(int(clicks), int(litter), root) for clicks, litter, root in rows] == expected, top

    # A clearing takes just the listed branches, and its undoing brings back the very same entries.
    hollow(top, "--clear")
    gone = [path for path in before if "/.hollow/" not in f"{path}/" and not os.path.lexists(path)]
    assert gone == [path for path in before if any(within(path, root) for root in branches)], top
    if branches:
        assert hollow(top, "--undo") == "".join(f"Put back {root}\n" for root in branches), top
        assert all(os.lstat(path).st_ino == before[path][0] for path in gone), top

    for branch in branches:
        shutil.rmtree(branch)

    assert all(map(os.path.lexists, precious)), top
    for link in filter(os.path.lexists, drive.links):
        assert destination(link) == destinations[link], link

    return [
        *purposes,
        *("removed litter" for path in drive.litter if not os.path.lexists(path)),
        *("pipe or socket in a cache" for path in drive.content if drive.is_in_cache(path)),
    ]


def small_branches_stay_with_what_they_need(seed):
    """Returns whether a link in a small branch spared any part of a large one."""
    rng, top = random.Random(seed), os.path.realpath(f"small-{seed}")
    draw_drive(rng, top)

    # Few of those branches are large, so add a corner that has only folders and litter links.
    folders = [f"{top}/corner"]
    for _ in range(20):
        folders.append(f"{rng.choice([folders[0], *folders])}/{rng.choice([*'abcde', '@eaDir'])}")
        os.makedirs(folders[-1], exist_ok=True)
    write(f"{top}/corner/file")
    for holder in sorted(set(rng.sample(folders[1:], 6))):
        os.symlink(rng.choice(folders), f"{holder}/._a")

    drive, min_clicks = Drive(top), rng.randint(2, 4)
    whole, expected = drive.ranking(), drive.without_small(min_clicks)
    destinations = {link: destination(link) for link in drive.links}
    assert hollow(top, "--spared", "--min-clicks=1") == hollow(top, "--spared"), top

    lines = hollow(top, "--clear", f"--min-clicks={min_clicks}").splitlines()
    rows = [line.split(None, 2) for line in lines if line.startswith(" ")]
    assert [(int(clicks), int(litter), root) for clicks, litter, root in rows] == expected, top

    gone = [path for path in drive.folders if not os.path.lexists(path)]
    assert set(gone) == {path for _, _, root in expected for path in drive.folders_in(root)}, top
    for link in filter(os.path.lexists, drive.links):
        assert destination(link) == destinations[link], link

    remaining = {path for _, _, root in whole for path in drive.folders_in(root)} - set(gone)
    small = {path for path in remaining if drive.clicks(path) < min_clicks}
    count = sum(os.path.dirname(path) not in small for path in small)
    said = [int(line.split()[2]) for line in lines if line.startswith("Left out ")]
    assert said == ([count] if count else []), top
    return expected != [row for row in whole if row[0] >= min_clicks]


def follows_as_many_links_as_the_kernel():
    os.makedirs("chain/top/goal")
    os.symlink("top/goal", "chain/39")
    for number in range(39):
        os.symlink(str(number + 1), f"chain/{number}")

    os.symlink("../0", "chain/top/too-long")
    assert not os.path.exists("chain/top/too-long") and survey("chain/top") == ["chain/top/goal"]
    os.symlink("../1", "chain/top/longest")
    assert os.path.exists("chain/top/longest") and survey("chain/top") == []


def goes_deeper_than_a_path_can():
    def fill():
        for name in ["needed", "hollow", "passed", "reached"]:
            os.mkdir(name)
        os.symlink("needed/file", "link")
        os.symlink("../reached", "passed/._onward")
        os.symlink("passed/._onward", "chain")

    with deep_tree(fill) as bottom:
        assert survey("deeper") == [f"{bottom}/hollow"]


def follows_names_that_are_not_utf8():
    for folder in [b"near\xfe", b"far\xff", b"unused\xfd"]:
        os.makedirs(b"bytes/top/" + folder)
    os.symlink(b"near\xfe", "bytes/top/direct")
    os.symlink(b"top/far\xff", "bytes/outside")
    os.symlink("../outside", "bytes/top/indirect")
    assert survey("bytes/top") == [os.fsdecode(b"bytes/top/unused\xfd")]


def ranks_a_wide_tree():
    for size in range(1, 201):
        for number in range(size):
            os.makedirs(f"wide/{size}/{number}")
    assert survey("wide") == [f"wide/{size}" for size in range(200, 0, -1)]


assert sum(removal_breaks_no_link(seed) for seed in range(200)) >= 200
tried = collections.Counter(case for seed in range(400) for case in removal_loses_only_litter(seed))
assert len(tried) == 6 and min(tried.values()) >= 20, tried
assert sum(removal_breaks_no_link(seed, "--min-clicks=2") for seed in range(200, 400)) >= 100
assert sum(map(small_branches_stay_with_what_they_need, range(200))) >= 20
follows_as_many_links_as_the_kernel()
goes_deeper_than_a_path_can()
follows_names_that_are_not_utf8()
ranks_a_wide_tree()
