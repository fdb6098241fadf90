#!/usr/bin/env python3
"""Has strace make a real disk answer $PROGRAM as a share may. It runs in an empty folder."""
import os
import shutil
import subprocess
import sys

os.environ["XDG_CONFIG_HOME"] = os.path.abspath("config")


def traced(faults, *arguments):
    command = ["strace", "-f", "-o", "/dev/null", *faults, os.environ["PROGRAM"], *arguments]
    return subprocess.run(command, capture_output=True, text=True)


def write(path):
    os.makedirs(os.path.dirname(path), exist_ok=True)
    open(path, "w").close()


def a_folder_that_goes_missing_is_never_cleared():
    """From some call on, the drive says that Smith doesn't exist, though it still lists it."""
    for calls in ["all", "%%stat", "openat2"]:
        write("d/clients/Smith/contract.pdf")
        result = traced(["-P", "Smith", "-e", f"inject={calls}:error=ENOENT"], "d", "--clear")
        assert result.returncode == 1 and "can't read d/clients/Smith: " in result.stderr, result
        assert os.listdir("d") == ["clients"]

        # These start in the survey, in the look before the move or in the one after it.
        os.remove("d/clients/Smith/contract.pdf")
        for first in range(1, 4):
            fault = f"inject={calls}:error=ENOENT:when={first}+"
            result = traced(["-P", "Smith", "-e", fault], "d", "--clear")
            assert result.returncode == 1 and "Smith" in result.stderr, (fault, result)
            assert os.listdir("d") == ["clients"]
        shutil.rmtree("d")


def a_batch_that_goes_missing_is_not_called_empty():
    os.makedirs("held/old")
    assert traced([], "held", "--clear").returncode == 0
    for name in ["1", "branches"]:
        for option in ["--held", "--undo", "--restore=held"]:
            result = traced(["-P", name, "-e", "inject=all:error=ENOENT"], "held", option)
            assert (result.returncode, result.stdout) == (1, ""), result
            assert "can't read held/.hollow/1: " in result.stderr, result
    assert traced([], "held", "--undo").stdout == "Put back held/old\n"


def a_drive_with_no_times_of_creation_needs_anyway():
    os.makedirs("timeless/old")
    fault = ["-e", "inject=statx:error=ENOSYS"]
    assert traced(fault, "timeless", "--clear").returncode == 0
    result = traced(fault, "timeless", "--undo")
    assert result.returncode == 1 and "can't tell" in result.stderr, result
    assert traced(fault, "timeless", "--undo", "--anyway").stdout == "Put back timeless/old\n"


if not shutil.which("strace") or traced([], "--help").returncode != 0:
    with open(os.environ["SKIP_FILE"], "w") as file:
        file.write("strace is missing, or may not trace here")
    sys.exit()

a_folder_that_goes_missing_is_never_cleared()
a_batch_that_goes_missing_is_not_called_empty()
a_drive_with_no_times_of_creation_needs_anyway()
