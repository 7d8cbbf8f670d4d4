#!/usr/bin/env python3
# Writes the load that the sieve is tuned for: FOLDER/docket, with 20,000 labelled cases, and
# FOLDER/pile, with about 500 MB of notices.
#
#     bench/load.py FOLDER [MEGABYTES [FOOTER_LINES]]
import pathlib
import random
import sys

sys.path.append(str(pathlib.Path(__file__).resolve().parent.parent / "test"))
from case_numbers import new_number

WORDS = """a a o o de de de da do dos das que que e em no na para por com se ao à os as não parte
autora réu ré prazo dias manifeste sobre documentos fls. Procedimento Juizado Especial Cível
Indenização Dano Moral MARIA SILVA JOÃO SOUZA Telefonia Brasil S.A. Vistos, etc. Defiro pedido,
condeno pagamento termos art. Lei juros desde ADV: audiência conciliação sentença recurso consumidor
contrato cobrança indevida decisão petição inicial, custas honorários advocatícios. execução título
obrigação apelação acórdão trânsito julgado. disposto Código Civil sob pena multa diária isso
Ante exposto, após, conclusos. Banco agência nº § 1º""".split()
HYPHENATED = """Intime-se Cite-se Cumpra-se. Publique-se. arquivem-se manifeste-se segunda-feira
fazê-lo citá-los ex-empregado boa-fé má-fé -""".split()
LETTERS = ["OoDQG", "Ili|!T", "Zz", "B", "A", "Ss", "bG", "TZz", "BSsg", "qg"]
BLOCK_BYTES = 25_000_000  # The pile repeats a block of this size.
rng = random.Random(1)


def digits(count):
    return f"{rng.randrange(10**count):0{count}}"


def word():
    kind = rng.randrange(200)
    if kind < 7:
        return rng.choice(HYPHENATED)
    if kind < 9:
        return f"{rng.randrange(1, 29):02}/{rng.randrange(1, 13):02}/{rng.randrange(2015, 2028)}"
    if kind < 11:
        return f"R$ {rng.randrange(1, 99)}.{digits(3)},{digits(2)}"
    if kind == 11:
        return f"CPF {digits(3)}.{digits(3)}.{digits(3)}-{digits(2)}"
    if kind == 12:
        return f"CNPJ {digits(2)}.{digits(3)}.{digits(3)}/0001-{digits(2)}"
    if kind == 13:
        return f"CEP {digits(5)}-{digits(3)}"
    return rng.choice(WORDS)


def with_letters(number):
    characters = list(number)
    count = rng.choices([1, 2, 3, rng.randrange(5, 13)], [60, 30, 5, 5])[0]
    for at in rng.sample([at for at, c in enumerate(number) if c.isdigit()], count):
        characters[at] = rng.choice(LETTERS[int(number[at])])
    return "".join(characters)


def page_break(page):
    footer = ["Publicação Oficial do Tribunal de Justiça - Lei nº 11.419/06\n"] * footer_lines
    if footer:
        footer[-1] = f"{page - 1:>33}\n"
    return f"\n{''.join(footer)}\fDiário da Justiça Eletrônico - Caderno 3 - Edição 4127 - Página {page}\n"


def block(docket):
    parts, size, page, page_start, line_start = [], 0, 0, -5000, 0
    while size < BLOCK_BYTES:
        if rng.randrange(85) > 0:
            text = word()
        else:
            text = rng.choice(docket) if rng.random() < 0.02 else new_number(rng)
            if rng.random() < 0.2:
                text = with_letters(text)
            if rng.random() < 0.2:
                gap = rng.choice(" \n") if size - page_start < 3850 else page_break(page + 1)
                at = rng.randrange(1, len(text))
                text = text[:at] + gap + text[at:]

        size += len(text.encode()) + 1
        if "\f" not in text and size - page_start > 4096:
            text += page_break(page + 1)
            size += len(page_break(page + 1).encode())
        else:
            text += "\n" if size - line_start > 66 else " "
        if "\f" in text:
            page, page_start = page + 1, size
        if "\n" in text:
            line_start = size
        parts.append(text)
    return "".join(parts).encode()


folder = sys.argv[1]
megabytes = int(sys.argv[2]) if len(sys.argv) > 2 else 500
footer_lines = int(sys.argv[3]) if len(sys.argv) > 3 else 0
docket = [new_number(rng) for _ in range(20_000)]
with open(f"{folder}/docket", "w", encoding="utf-8") as file:
    for index, number in enumerate(docket):
        file.write(f"{number} Cliente {index} v. {rng.choice(['Banco Azul', 'Aérea Sul', 'Fone'])}\n")

notices = block(docket)
with open(f"{folder}/pile", "wb") as file:
    for _ in range(megabytes * 1_000_000 // BLOCK_BYTES):
        file.write(notices)
