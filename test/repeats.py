#!/usr/bin/env python3
# Runs $PROGRAM with --once on large files, by name and through a pipe. It must leave out exactly the
# repeats that were planted, whether the pages are short or the cores have to share one.
import os
import random
import subprocess

from case_numbers import write_large_docket

MENTIONS = 100_000
PROSE = "Intime-se a parte autora para que no prazo de 15 dias se manifeste sobre os autos.\n" * 6
rng = random.Random(1)


def write_pile(docket, mentions_per_page):
    """Returns whether each mention should be listed."""
    listed, are_listed, page = set(), [], 1
    with open("pile", "w") as pile:
        for _ in range(MENTIONS):
            number = rng.choice(docket[:mentions_per_page])
            is_certain = rng.random() < 0.5
            text, first_page = number if is_certain else number.replace(".", ","), page
            if rng.random() < 1 / mentions_per_page:
                text, page = f"{text[:5]}\n\fCaderno\n{text[5:]}", page + 1
            pile.write(f"Processo {text} e\n{PROSE}")

            place = (number, first_page, page)
            are_listed.append((place, True) not in listed and (place, is_certain) not in listed)
            listed.add((place, is_certain))
    return are_listed


def run(*arguments, **options):
    command = [os.environ["PROGRAM"], "docket", *arguments]
    done = subprocess.run(command, check=True, capture_output=True, encoding="utf-8", **options)
    return done.stdout.replace("\tpile\t", "\t-\t").split("\n")[1:-1], done.stderr


def check(docket, mentions_per_page):
    are_listed = write_pile(docket, mentions_per_page)
    rows, _ = run("pile")
    assert len(rows) == MENTIONS and 10_000 < sum(are_listed) < MENTIONS - 10_000

    kept = [row for row, is_listed in zip(rows, are_listed) if is_listed]
    certain = sum(row.startswith("certain") for row in kept)
    figures = f"{certain} certain, {len(kept) - certain} for review, {MENTIONS - len(kept)} left out"
    expected = (kept, f"sieve: {figures}, {MENTIONS} seen\n")
    assert run("--once", "pile") == expected, "a file gives other rows than were planted"
    with subprocess.Popen(["cat", "pile"], stdout=subprocess.PIPE) as cat:
        assert run("--once", stdin=cat.stdout) == expected, "a pipe gives other rows"


docket = write_large_docket(rng)
for mentions_per_page in [4, MENTIONS]:
    check(docket, mentions_per_page)
