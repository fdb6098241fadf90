"""What the scripts here share. Each runs in an empty folder, with the built program in $PROGRAM."""
import contextlib
import os
import subprocess

# The built-in rules apply, whatever list this user has.
os.environ["XDG_CONFIG_HOME"] = os.path.abspath("config")


def start(*arguments, under=()):
    """Starts the program. `under` is a command to run it with, such as strace."""
    command = [*under, os.environ["PROGRAM"], *arguments]
    return subprocess.Popen(command, stdout=subprocess.PIPE, stderr=subprocess.PIPE)


def finish(process, exit_code=0):
    """Waits for the program to exit with this code, and returns its output and its warnings."""
    output, warnings = map(os.fsdecode, process.communicate())
    assert process.returncode == exit_code, (process.args, process.returncode, warnings)
    return output, warnings


def hollow(*arguments, exit_code=0, under=()):
    """Runs the program, which has to exit with this code, and returns its output."""
    return finish(start(*arguments, under=under), exit_code)[0]


def write(path, text=""):
    os.makedirs(os.path.dirname(path), exist_ok=True)
    with open(path, "w") as file:
        file.write(text)


@contextlib.contextmanager
def deep_tree(fill):
    """Nests folders named deeper until no path can reach the last, and calls `fill` in that one.

    Gives the path of the last folder, and removes them all afterward.
    """
    origin, depth = os.getcwd(), 1000
    for _ in range(depth):
        os.mkdir("deeper")
        os.chdir("deeper")
    fill()
    os.chdir(origin)
    try:
        yield "/".join(["deeper"] * depth)
    finally:
        subprocess.run(["rm", "-r", "deeper"], check=True)
