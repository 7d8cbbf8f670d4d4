#!/usr/bin/env python3
# Checks that $PROGRAM knows which files aren't text, have blank pages or aren't UTF-8, whatever
# their size and however they arrive.
import itertools
import os
import random
import subprocess
import time

COMMAND = [os.environ["PROGRAM"], "docket"]
SILVA = b"Autos 0012345.2026.104-86\n"
BLANKS = " \t\r\n\f\u00a0\u2009\u2028\ufeff".encode()
PROSE = "Intime-se o réu, em 5 dias.\n".encode()
rng = random.Random(1)


def with_zero(text):
    at = rng.randrange(len(text))
    return text[:at] + b"\0" + text[at:]


def cases(padding):
    """Returns some files, each with a word of the reason that it fails, if it should."""
    return [
        (b"%PDF-1.7\n" + padding + SILVA, b"PDF"),
        (b"%PDF 1.7\n" + padding + SILVA, None),
        (b"x" + b"%PDF-" * (len(padding) // 5), None),
        (b" " * 1023 + b"\0" + padding + SILVA, b"zero byte"),
        (b" " * 1024 + b"\0" * len(padding), b"zero byte"),
        (SILVA + padding + b"\0", b"zero byte"),
        *((with_zero(PROSE * (len(padding) // 30 + 1)) + SILVA, b"zero byte") for _ in range(8)),
        (padding, b"blank"),
        (padding + b"x", None),
        (padding + SILVA + padding, None),
    ]


def by_name(contents):
    with open("day", "wb") as file:
        file.write(contents)
    run = subprocess.run([*COMMAND, "day"], capture_output=True)
    return run.returncode, run.stdout, run.stderr


def by_slow_pipe(contents):
    pipe = subprocess.PIPE
    run = subprocess.Popen(COMMAND, stdin=pipe, stdout=pipe, stderr=pipe, bufsize=0)
    for at in range(12):
        run.stdin.write(contents[at : at + 1])
        time.sleep(0.002)
    rows, messages = run.communicate(contents[12:])
    return run.returncode, rows, messages


with open("docket", "wb") as file:
    file.write(b"0012345.2026.104-86 Silva\n")

# One core takes the first size, and they all share the second.
for copies, route in itertools.product([1, 100_000], [by_name, by_slow_pipe]):
    for contents, reason in cases(BLANKS * copies):
        code, rows, messages = route(contents)
        is_right = code == 0 if reason is None else code == 1 and reason in messages
        is_sifted = rows.count(b"\ncertain") == contents.count(SILVA)
        assert is_right and is_sifted, (copies, route.__name__, contents[:12], messages)
        assert reason is None or b"blank pages" not in messages, messages
        assert b"it isn't UTF-8," not in messages, messages

# Some of the pages are longer than the part of a file that one core takes.
for count, route in itertools.product([5, 1000], [by_name, by_slow_pipe]):
    blank = sorted(rng.sample(range(1, count + 1), count // 50 + 1))
    lengths = rng.choices([1, 100, 30_000], [50, 50, 1], k=count)
    pages = [BLANKS.replace(b"\f", b"") if n + 1 in blank else PROSE for n in range(count)]
    code, _, messages = route(b"".join(p * n + b"\f" for p, n in zip(pages, lengths)) + SILVA)
    warning = f"blank pages: {len(blank)} (the first is page {blank[0]})\n".encode()
    assert code == 0 and messages.count(warning) == 1 and messages.count(b"\n") == 2, messages

# Reads end inside characters of every size, and bad bytes are put where they do.
for copies, route in itertools.product([2, 200_000], [by_name, by_slow_pipe]):
    for lead in range(13):
        good = ("😀é–€x" * copies).encode()
        good = b"x" * lead + good + SILVA + good
        at = min(128 * 1024 * rng.randrange(20) + rng.randrange(-4, 4), len(good)) % (len(good) + 1)
        bad = good[:at] + rng.choice([b"\x96", b"\xc2", b"\xf0\x9f\x98"]) + good[at:]
        for contents, warnings in [(good, 0), (bad, 1), (good + b"\xc3", 1)]:
            code, _, messages = route(contents)
            assert code == 0 and messages.count(b"isn't UTF-8") == warnings, (lead, at, messages)
