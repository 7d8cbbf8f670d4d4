#!/usr/bin/env python3
# Runs $PROGRAM on files that something else is using, which takes real files and streams.
import itertools
import os
import random
import subprocess

PROGRAM = os.environ["PROGRAM"]
SILVA = b"Autos 0012345.2026.104-86, que\n"
SOUZA = b"Autos 0481907.2025.031-32, que\n"
LINE_COUNTS = [20_000, 60_000]  # One core takes the first size, and they all share the second.
ROUTES = ["name", "link", "hard link", "standard input", "/dev/stdin"]
rng = random.Random(1)


def write(name, contents):
    with open(name, "wb") as file:
        file.write(contents)


def start(route, before, after, output):
    """Starts the program on some files, of which it reaches 'day' by that route."""
    if os.path.lexists("alias"):
        os.remove("alias")
    (os.link if route == "hard link" else os.symlink)("day", "alias")
    name = {"name": "day", "standard input": "-", "/dev/stdin": route}.get(route, "alias")
    with open("day", "rb") as day:
        command = [PROGRAM, "docket", *before, name, *after]
        return subprocess.Popen(command, stdin=day, stdout=output, stderr=subprocess.PIPE)


def check_list_is_not_an_input(route, line_count, mode, is_first):
    """Wherever the list goes, it has only the other notices' rows, and the run says so."""
    write("other", SILVA)
    expected = subprocess.run([PROGRAM, "docket", "other"], capture_output=True, check=True).stdout
    write("day", SILVA * line_count)
    with open("day", mode) as output:
        earlier_size = output.tell()
        run = start(route, *(([], ["other"]) if is_first else (["other"], [])), output)
    messages = run.communicate()[1]
    with open("day", "rb") as output:
        is_right = output.read()[earlier_size:] == expected
    assert is_right and run.returncode == 1, (route, line_count, mode, is_first, messages)


def overwrite(file, line_count):
    file.seek(rng.randrange(line_count) * len(SILVA))
    file.write(SOUZA)


def extend(file, _line_count):
    file.seek(0, os.SEEK_END)
    file.write(SOUZA)


def cut(file, line_count):
    file.truncate(rng.randrange(line_count) * len(SILVA))


def cut_and_refill(file, line_count):
    file.truncate(0)
    file.write(SOUZA * line_count)


def leave_alone(_file, _line_count):
    pass


def check_change_is_not_silent(route, line_count, change):
    """The run fails if the file was changed in any way, and otherwise lists all of it."""
    write("day", SILVA * line_count)
    os.utime("day", (0, 0))  # So a change can't fall in the same tick of the disk's clock.
    run = start(route, [], [], subprocess.PIPE)

    # Once there's a row, the sieve has begun, and the full pipe keeps it from finishing.
    listed = run.stdout.readline() + run.stdout.readline()
    with open("day", "r+b") as file:
        change(file, line_count)
    listed += run.stdout.read()
    messages = run.communicate()[1]
    is_whole = run.returncode == 0 and listed.count(b"\ncertain") == line_count
    is_right = is_whole if change is leave_alone else run.returncode == 1
    assert is_right, (route, line_count, change.__name__, messages)


write("docket", b"0012345.2026.104-86 Silva\n0481907.2025.031-32 Souza\n")
for case in itertools.product(ROUTES, LINE_COUNTS, ["wb", "ab"], [False, True]):
    check_list_is_not_an_input(*case)

changes = [overwrite, extend, cut, cut_and_refill, leave_alone]
for case in itertools.product(ROUTES, LINE_COUNTS, changes):
    check_change_is_not_silent(*case)

# A device may be on both sides, as a terminal is. This one is read, and found to be empty.
with open(os.devnull, "wb") as output:
    run = subprocess.run([PROGRAM, "docket", os.devnull], stdout=output, stderr=subprocess.PIPE)
assert run.returncode == 1 and b"it's empty or blank" in run.stderr, run.stderr
