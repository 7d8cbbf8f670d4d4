# Case Number Sieve

Finds a firm's case numbers in the text of scanned legal notices, despite stray spaces, line breaks,
page headings and letters mistaken for digits. It lists each match with its page and context.

## Running it
    stet build -o tmp/sieve
    tmp/sieve demo/docket.txt demo/notices.txt

That prints these rows, separated by tabs. The file and most of the context are left out here.

| verdict | number | case | page | reason | context |
|-|-|-|-|-|-|
| certain | 1555088.2026.007-59 | Lima v. Aérea Sul | 1 | exact | …processo [15550 88.20 26.007-59], da… |
| certain | 0481907.2025.031-32 | Souza v. Banco Azul | 1 to 2 | exact | …autos [04819 07.2025.031-32], no… |
| review | 0012345.2026.104-86 | Silva v. Fone | 2 | repair 1 of 2 | …processo [OO1Z345.2026.104-BG]. … |
| review | 0017345.2026.104-30 | (not on the docket) | 2 | repair 2 of 2 | …processo [OO1Z345.2026.104-BG]. … |

- **A case number** is `NNNNNNN.YYYY.CCC-DD`, and passes its check if its 16 digits leave 1 when
  divided by 97.
- **The docket** has a number on each line, and then any label. Lines that begin with `#` are comments.
- **The notices** are any number of UTF-8 text files, or standard input. A form feed ends each page.
- **A page's heading** is the first line after the form feed that isn't blank. Set `--heading-lines N`
  if your headings are longer, or to 0 if there are none. With the wrong setting, numbers that are
  broken near the top of a page are missed.
- **The exit code** is 0 if everything was read, even with no matches. It's 1 if a file couldn't be
  read, 2 for a bad docket or option, and 3 if the list couldn't be written.

| Digit | 0 | 1 | 2 | 3 | 4 | 5 | 6 | 7 | 8 | 9 |
|-|-|-|-|-|-|-|-|-|-|-|
| May be scanned as | O o D Q G | I l i \| ! T | Z z | B | A | S s | b G | T Z z | B S s g | q g |

## How it works
Vector code skips the prose (src/prose.stet). The remaining bytes go through a table of classes, and
advance every partial reading at once, each with its running remainder (src/readings.stet). There's
room for one reading of each length, so none is ever dropped. A letter's second meaning is only tried
once a reading is complete (src/repairs.stet).

On one core of a Xeon, 925 MB of notices with 1.5 million numbers take about a second against a docket
of 20,000 cases. Memory doesn't grow with the notices. The slowest text is a number written wholly in
letters that have two meanings, which takes about 0.4 ms.

## What's proved
- A match is marked certain only if the characters found for it are all digits, dots and dashes, and
  its number is then exactly those digits and passes the check.
- A match holds every repair of its characters that passes the check, by the table above, and no others.
- Each form feed begins a page and a heading. While the sieve is in a heading, a number that's under
  way in the body doesn't change.

## What's only tested
Finding the characters, the running remainders, telling where a heading ends, comparing with the
docket, a match's page and context, and printing the rows. Tests compare the matches with those of a
plain model, on randomly damaged scans in chunks of random sizes, and check that 230 MB of notices
give exactly the cases that were planted. Indexes and sums that aren't proved are checked at run time.
