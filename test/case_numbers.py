# Makes case numbers and dockets for the scripts here, and for bench/load.py.


def with_check(body):
    """Writes 14 digits in the pattern, with the two that make them pass the check."""
    return f"{body[:7]}.{body[7:11]}.{body[11:]}-{98 - int(body) * 100 % 97:02}"


def new_number(rng):
    return with_check(f"{rng.randrange(10**7):07}{rng.randrange(2015, 2028)}{rng.randrange(1000):03}")


def write_large_docket(rng):
    """Writes 20,000 labelled cases to the file `docket`, and returns their numbers."""
    numbers = [new_number(rng) for _ in range(20_000)]
    with open("docket", "w") as file:
        file.writelines(f"{number} Client {index}\n" for index, number in enumerate(numbers))
    return numbers
