#!/usr/bin/env python3
# Runs $PROGRAM on a large day: a docket of 20,000 cases, and about 65,000 pages of notices. It must
# list exactly the cases that were planted, both without footers and with them. An argument
# multiplies the pages, for timing.
import os
import random
import subprocess
import sys
import time

WORDS = """Intime-se a parte autora para que no prazo de 15 dias se manifeste sobre os documentos de
fls. 128/131. Procedimento do Juizado Especial Cível - Indenização por Dano Moral - MARIA DA SILVA
Telefonia Brasil S.A. Vistos, etc. Defiro o pedido e condeno o réu ao pagamento de R$ 4.500,00 nos
termos do art. 14 da Lei 8.078/90, com juros desde 12/03/2026. ADV: JOÃO SOUZA (OAB 123456/SP)
audiência de conciliação sentença recurso consumidor contrato cobrança indevida Cumpra-se.""".split()
LETTERS = {"0": "O", "1": "l", "2": "Z", "5": "S", "6": "G", "8": "B"}
NOTICES = 6000
rng = random.Random(1)


def new_number():
    body = f"{rng.randrange(10**7):07}{rng.randrange(2015, 2028)}{rng.randrange(1000):03}"
    return f"{body[:7]}.{body[7:11]}.{body[11:]}-{98 - int(body) * 100 % 97:02}"


def page_break(footer):
    return f"\n{footer}\fDiário da Justiça Eletrônico - Caderno 3 - Página {rng.randrange(9999)}\n\n"


def scanned(number, footer):
    text = "".join(LETTERS.get(c, c) if rng.random() < 0.02 else c for c in number)
    at = rng.randrange(1, len(text))
    gap = rng.choices(["", " ", "\n", page_break(footer)], [80, 10, 9, 1])[0]
    hyphen = rng.choice(["", "", "-", "\u00ad", "\u2010"]) if "\n" in gap else ""
    return text[:at] + hyphen + gap + text[at:], text == number and not hyphen


def write_pile(docket, copies, footer):
    """Returns the verdict, number and first page of each of our cases."""
    parts, planted, breaks = [], [], 0
    for index in range(NOTICES):
        is_ours = rng.random() < 0.01
        number = rng.choice(docket) if is_ours else new_number()
        text, is_exact = scanned(number, footer)
        if is_ours:
            planted.append(("certain" if is_exact else "review", number, breaks + 1))
        lines = (" ".join(rng.choices(WORDS, k=12)) for _ in range(rng.randrange(2, 14)))
        end = page_break(footer) if index % 6 == 5 else "\n"
        notice = f"Processo {text} - " + "\n".join(lines) + end
        breaks += notice.count("\f")
        parts.append(notice)

    block = "".join(parts).encode()
    with open("pile", "wb") as pile:
        for _ in range(copies):
            pile.write(block)
    return [(v, number, page + n * breaks) for n in range(copies) for v, number, page in planted]


def check_day(docket, copies, footer):
    expected = write_pile(docket, copies, footer)
    options = ["--footer-lines", str(footer.count("\n"))] if footer else []

    start = time.monotonic()
    command = [os.environ["PROGRAM"], "docket", "pile", *options]
    run = subprocess.run(command, check=True, capture_output=True, encoding="utf-8")
    print(f"{os.path.getsize('pile') / 1e6:.0f} MB in {time.monotonic() - start:.2f} s")

    rows = [line.split("\t") for line in run.stdout.split("\n")[1:-1]]
    ours = [(row[0], row[1], int(row[4].split()[0])) for row in rows if row[2].startswith("Client")]
    assert len(expected) > 1000 and ours == expected, "the list differs from what was planted"
    assert run.stderr.endswith(f" {NOTICES * copies} seen\n"), run.stderr


docket = [new_number() for _ in range(20_000)]
with open("docket", "w") as file:
    file.writelines(f"{number} Client {index}\n" for index, number in enumerate(docket))
copies = 64 * int(sys.argv[1] if len(sys.argv) > 1 else 1)
for footer in ["", "Publicação Oficial do Tribunal\n– 86 –\n"]:
    check_day(docket, copies, footer)
