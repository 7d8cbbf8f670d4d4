#!/usr/bin/env python3
# Checks that no text of look-alike letters stalls $PROGRAM. 100 KB should take a second at most.
import os
import random
import resource
import subprocess

from case_numbers import new_number, with_check

LETTERS = "OoDQGIli|!TZzBASsbgq"
MEANINGS = {"G": "60", "T": "71", "Z": "27", "B": "83", "S": "58", "g": "98"}
FAMILIES = ["G", "TZz", "BSsg"]  # Letters whose meanings overlap.
LAYOUTS = ["N" * 79 + "\n", "NNNNNNN.NNNN.NNN-NN ", "NNNNNNN.NNNN.NNN-", "NNNNNNNNNNNNNN-NN."]
SIZE = 100_000
MOST_SECONDS = 2  # Of the processor's time. This leaves room for a slow machine.
rng = random.Random(1)


def number_of(digits):
    """Returns a case that a run of one letter could be a scan of."""
    while True:
        number = with_check("".join(rng.choices(digits, k=14)))
        if set(number[-2:]) <= set(digits):
            return number


def seconds_used():
    usage = resource.getrusage(resource.RUSAGE_CHILDREN)
    return usage.ru_utime + usage.ru_stime


def check(docket, layout, letters):
    text = "".join(rng.choice(letters) if c == "N" else c for c in layout * (SIZE // len(layout)))
    start = seconds_used()
    command = [os.environ["PROGRAM"], "--near", docket]
    subprocess.run(command, input=text.encode(), capture_output=True, check=True, timeout=60)
    seconds = seconds_used() - start
    assert seconds <= MOST_SECONDS, f"{docket}, {letters} in {layout!r}: {seconds:.1f} s"


DOCKETS = {
    "single": ["4958549.2024.547-05"],
    "ordinary": [new_number(rng) for _ in range(20_000)],
    "unlucky": [number_of(digits) for digits in MEANINGS.values() for _ in range(3)],
}
for name, cases in DOCKETS.items():
    with open(name, "w") as file:
        file.write("\n".join(cases))

    # Text that follows the pattern would be a mention of an unlucky case, with hundreds of rows.
    for layout in LAYOUTS[:1] if name == "unlucky" else LAYOUTS:
        for letters in [*LETTERS, *FAMILIES[1:], "SZBG", LETTERS]:
            check(name, layout, letters)
