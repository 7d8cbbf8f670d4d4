#!/usr/bin/env python3
# Runs $PROGRAM on a large day: a docket of 20,000 cases, and about 65,000 pages of notices. It must
# list exactly the cases that were planted, both without footers and with them, and with --near
# exactly the near misses too. An argument multiplies the pages, for timing.
import os
import random
import subprocess
import sys
import time

from case_numbers import new_number, write_large_docket

WORDS = """Intime-se a parte autora para que no prazo de 15 dias se manifeste sobre os documentos de
fls. 128/131. Procedimento do Juizado Especial Cível - Indenização por Dano Moral - MARIA DA SILVA
Telefonia Brasil S.A. Vistos, etc. Defiro o pedido e condeno o réu ao pagamento de R$ 4.500,00 nos
termos do art. 14 da Lei 8.078/90, com juros desde 12/03/2026. ADV: JOÃO SOUZA (OAB 123456/SP)
audiência de conciliação sentença recurso consumidor contrato cobrança indevida Cumpra-se.""".split()
LETTERS = {"0": "O", "1": "l", "2": "Z", "5": "S", "6": "G", "8": "B"}
NOTICES = 6000
rng = random.Random(1)


def page_break(footer):
    return f"\n{footer}\fDiário da Justiça Eletrônico - Caderno 3 - Página {rng.randrange(9999)}\n\n"


def scanned(number, footer):
    text = "".join(LETTERS.get(c, c) if rng.random() < 0.02 else c for c in number)
    at = rng.randrange(1, len(text))
    gap = rng.choices(["", " ", "\n", page_break(footer)], [80, 10, 9, 1])[0]
    hyphen = rng.choice(["", "", "-", "\u00ad", "\u2010"]) if "\n" in gap else ""
    return text[:at] + hyphen + gap + text[at:], text == number and not hyphen


def with_fault(number, footer):
    """Faults go in the year, where the words around the number can't suggest another reading."""
    at = rng.randrange(8, 12)
    reason, text = rng.choice([
        ("extra character", number[:at] + rng.choice("§'7") + number[at:]),
        ("wrong character", number[:at] + rng.choice("°x") + number[at + 1:]),
        ("lost punctuation", number.replace(".", "").replace("-", rng.choice(["", "-"]))),
        ("lost digit", number[:at] + number[at + 1:]),
    ])
    at = rng.randrange(1, len(text))
    return text[:at] + rng.choice(["", " ", "\n", page_break(footer)]) + text[at:], reason


def write_pile(docket, copies, footer):
    """Returns the verdict, number and first page of each of our cases, and the same for each near
    miss, with its reason for a verdict."""
    parts, planted, near, breaks = [], [], [], 0
    for index in range(NOTICES):
        is_ours = rng.random() < 0.01
        number = rng.choice(docket) if is_ours else new_number(rng)
        text, is_exact = scanned(number, footer)
        if is_ours:
            planted.append(("certain" if is_exact else "review", number, breaks + 1))
        elif rng.random() < 0.01:
            number = rng.choice(docket)
            text, reason = with_fault(number, footer)
            near.append((reason, number, breaks + 1))
        lines = (" ".join(rng.choices(WORDS, k=12)) for _ in range(rng.randrange(2, 14)))
        end = page_break(footer) if index % 6 == 5 else "\n"
        notice = f"Processo {text} - " + "\n".join(lines) + end
        breaks += notice.count("\f")
        parts.append(notice)

    block = "".join(parts).encode()
    with open("pile", "wb") as pile:
        for _ in range(copies):
            pile.write(block)
    return [
        [(v, number, page + n * breaks) for n in range(copies) for v, number, page in rows]
        for rows in [planted, near]
    ]


def run_timed(name, command, **options):
    start = time.monotonic()
    run = subprocess.run(command, check=True, capture_output=True, encoding="utf-8", **options)
    print(f"{name}: {os.path.getsize('pile') / 1e6:.0f} MB in {time.monotonic() - start:.2f} s")
    return run


def check_day(docket, copies, footer):
    expected, near = write_pile(docket, copies, footer)
    options = ["--footer-lines", str(footer.count("\n"))] if footer else []

    command = [os.environ["PROGRAM"], "docket", *options]
    run = run_timed("file", [*command, "pile"])

    rows = [line.split("\t") for line in run.stdout.split("\n")[1:-1]]
    ours = [(row[0], row[1], int(row[4].split()[0])) for row in rows if row[2].startswith("Client")]
    assert len(expected) > 1000 and ours == expected, "the list differs from what was planted"
    assert run.stderr.endswith(f" {NOTICES * copies - len(near)} seen\n"), run.stderr

    with_near = run_timed("file, with --near", [*command, "--near", "pile"])
    assert with_near.stdout.startswith(run.stdout), "--near changed the other rows"
    rows = [line.split("\t") for line in with_near.stdout[len(run.stdout):].split("\n")[:-1]]
    listed = [(row[5], row[1], int(row[4].split()[0])) for row in rows if row[0] == "near"]
    assert len(near) > 1000 and listed == near, "the near rows differ from what was planted"
    assert with_near.stderr == run.stderr.replace("review,", f"review, {len(near)} near,")

    with subprocess.Popen(["cat", "pile"], stdout=subprocess.PIPE) as cat:
        piped = run_timed("pipe, with --near", [*command, "--near"], stdin=cat.stdout)
    assert piped.stdout == with_near.stdout.replace("\tpile\t", "\t-\t"), "a pipe gives other rows"


docket = write_large_docket(rng)
copies = 64 * int(sys.argv[1] if len(sys.argv) > 1 else 1)
for footer in ["", "Publicação Oficial do Tribunal\n– 86 –\n"]:
    check_day(docket, copies, footer)
