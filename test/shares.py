#!/usr/bin/env python3
"""Has strace make a real disk answer $PROGRAM as a share may. It runs in an empty folder."""
import os
import shutil
import sys

from support import finish, hollow, start, write

STRACE = ["strace", "-f", "-o", "/dev/null"]


def missing(name, calls="all", when=""):
    """Returns an strace command under which these calls say that the name doesn't exist."""
    return [*STRACE, "-P", name, "-e", f"inject={calls}:error=ENOENT{when}"]


def a_folder_that_goes_missing_is_never_cleared():
    """From some call on, the drive says that Smith doesn't exist, though it still lists it."""
    for calls in ["all", "%%stat", "openat2"]:
        write("d/clients/Smith/contract.pdf")
        _, warnings = finish(start("d", "--clear", under=missing("Smith", calls)), exit_code=1)
        assert "can't read d/clients/Smith: " in warnings, (calls, warnings)
        assert os.listdir("d") == ["clients"]

        # These start in the survey, in the look before the move or in the one after it.
        os.remove("d/clients/Smith/contract.pdf")
        for first in range(1, 4):
            share = missing("Smith", calls, f":when={first}+")
            _, warnings = finish(start("d", "--clear", under=share), exit_code=1)
            assert "Smith" in warnings, (share, warnings)
            assert os.listdir("d") == ["clients"]
        shutil.rmtree("d")


def a_batch_that_goes_missing_is_not_called_empty():
    os.makedirs("held/old")
    hollow("held", "--clear")
    for name in ["1", "branches"]:
        for option in ["--held", "--undo", "--restore=held"]:
            output, warnings = finish(start("held", option, under=missing(name)), exit_code=1)
            assert output == "", (name, option, output)
            assert "can't read held/.hollow/1: " in warnings, (name, option, warnings)
    assert hollow("held", "--undo") == "Put back held/old\n"


def a_drive_with_no_times_of_creation_needs_anyway():
    os.makedirs("timeless/old")
    share = [*STRACE, "-e", "inject=statx:error=ENOSYS"]
    hollow("timeless", "--clear", under=share)
    _, warnings = finish(start("timeless", "--undo", under=share), exit_code=1)
    assert "can't tell" in warnings, warnings
    assert hollow("timeless", "--undo", "--anyway", under=share) == "Put back timeless/old\n"


if not shutil.which("strace") or start("--help", under=STRACE).wait() != 0:
    write(os.environ["SKIP_FILE"], "strace is missing, or may not trace here")
    sys.exit()

a_folder_that_goes_missing_is_never_cleared()
a_batch_that_goes_missing_is_not_called_empty()
a_drive_with_no_times_of_creation_needs_anyway()
