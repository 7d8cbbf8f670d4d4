# Case Number Sieve

Finds a firm's case numbers in the text of scanned legal notices, despite stray spaces, line breaks,
dashes, page headings, footers and letters mistaken for digits. It lists each match with its page and
context, and with `--near` each near miss too. `--once` leaves out a page's repeats of a case.

## Running it
    stet build -o tmp/sieve
    tmp/sieve demo/docket.txt demo/notices.txt

That prints these rows, separated by tabs. The file and most of the context are left out here.

| verdict | number | case | page | reason | context |
|-|-|-|-|-|-|
| certain | 1555088.2026.007-59 | Lima v. Aérea Sul | 1 | exact | …processo [15550 88.20 26.007-59], da… |
| certain | 0481907.2025.031-32 | Souza v. Banco Azul | 1 to 2 | exact | …autos [04819 07.2025.031-32], no… |
| review | 0012345.2026.104-86 | Silva v. Fone | 2 | repair 1 of 2 | …processo [OO1Z345.2026.104-BG]. … |
| review | 0017345.2026.104-30 | (not on the docket) | 2 | repair 2 of 2 | …processo [OO1Z345.2026.104-BG]. … |

- **A case number** is `NNNNNNN.YYYY.CCC-DD`, and passes its check if its 16 digits leave 1 when
  divided by 97.
- **A number that directly touches another digit** goes to review, since it may be part of a longer one.
- **A space** is a tab or any of Unicode's spaces, or the invisible U+200B to U+200F, U+2060 or U+FEFF.
- **A dash** is `-`, U+2010 to U+2015, U+2212 or the soft hyphen U+00AD, and any of them may stand for
  the number's own. A stray one inside a number is passed over if it stands alone, or is one of two at
  the place of the number's own. A longer run ends the number, whatever spaces or breaks are in it. A
  stray dash, or an own one other than `-`, is a repair, as a comma for a dot is.
- **The docket** has a number on each line, and then any label. Lines that begin with `#` are comments.
- **The notices** are any number of UTF-8 text files, or standard input. A form feed ends each page.
  Each file's pages count from 1, and its first has no heading. One that can't be read doesn't stop the
  others.
- **A page's heading** is the first line after the form feed that isn't blank. Set `--heading-lines N`
  if your headings are longer, or to 0 if there are none.
- **A page's footer** is its last `--footer-lines N` lines that aren't blank or its heading, or all of
  them if it has fewer. N is 0 by default, and a last page with no form feed has no footer. A number
  that carries on to a later page passes over the footer, which isn't a repair. On the page where a
  number ends, the footer is ordinary text.
- **A file that isn't text** is still sifted, but counts as one that couldn't be read. That's one that
  begins with `%PDF-`, has a zero byte anywhere, or is empty or blank.
- **A blank page** ends in a form feed, and has only spaces and line ends. A file of text with any gets
  one warning, such as `blank pages: 2 (the first is page 3)`.
- **A file of text with any byte that isn't UTF-8** gets one warning too. Its encoding isn't guessed.
- **A `case` or `file` cell** that would begin with `"`, `=`, `+`, `-` or `@` gets `'` before it, so that
  a spreadsheet takes it for plain text. Standard input is still `-`.
- **The exit code** is 0 if everything was read, even with no matches. It's 1 if a file couldn't be
  read, 2 for a bad docket or option, and 3 if the list couldn't be written. It's also 1 if a file
  changed during the run, or is the one that the list goes to. Read the warnings on standard error too,
  since they don't change the code. A pipe whose writer failed looks like one that finished.

| Digit | 0 | 1 | 2 | 3 | 4 | 5 | 6 | 7 | 8 | 9 |
|-|-|-|-|-|-|-|-|-|-|-|
| May be scanned as | O o D Q G | I l i \| ! T | Z z | B | A | S s | b G | T Z z | B S s g | q g |

## Near misses
`--near` also lists text that would be listed for one of our cases, but for one of these faults. The
best comes first.

| reason | The fault | 0012345.2026.104-86 scanned as |
|-|-|-|
| extra character | One too many inside the number | 00123§45.2026.104-86 |
| wrong character | One in another's place. The first or last has to touch the rest | 0012845.2026.104-86 |
| lost punctuation | Any of the dots and the dash are missing | 0012345202610486 |
| lost digit | One digit is missing | 0012345.226.104-86 |

- **The row** has the verdict `near`, and the docket's number and label. Text that's near several of our
  cases gets a row for each. A file's near rows follow its other rows, in the order that they end, and
  then by number. The summary counts them, as in `1 certain, 0 for review, 2 near, 40 seen`.
- **Spaces, breaks, look-alikes, commas, dashes, headings and footers** are seen through as above.
- **Each case gets one row in each place.** Two readings are in the same place if they share ten of the
  text's characters. A near miss is left out if its place has a mention of the same case, a number
  that's certain or would be on our docket, or a better near miss of the same case. Of two with the same
  fault, the better ends first, or else is shorter.

## Repeats
`--once` leaves out a mention if its case has already been listed for the same page of the same file,
with a verdict at least as good. The rows that stay are unchanged, and in the same order.

- **`certain` is better than `review`,** so a certain mention is still listed after one for review.
- **The same page** has the same page column, so `1`, `1 to 2` and `2` are three pages. A mention in a
  heading or a footer counts as any other. Each file starts afresh, even one that's named twice.
- **A mention with several repairs** is only left out if every one has been listed for that page,
  whether or not it's on the docket. Otherwise it keeps all its rows.
- **Near rows** are never repeats, and make nothing else one.
- **The summary** reads `2 certain, 1 for review, 3 left out, 40 seen`, or with `--near`
  `2 certain, 1 for review, 1 near, 3 left out, 40 seen`. Its first two figures leave the repeats out.

## Limits
These are missed, with no warning:
- A number that's broken across a page with no heading or no footer, or a shorter one than the options
  say. Lines of the body are then passed over in its place. That also loses a number that's broken
  between the first two lines of a page with no heading.
- A number that's broken across a longer heading or footer than the options say. The extra lines count
  as body, so their digits may even be taken for the number's.
- Without `--near`, a number with a wrong, lost or extra digit, a lost dot or dash, too long a run of
  dashes, or any other stray character.
- With `--near`, a number with two of those faults, or with one that turns it into another number that
  would be certain. Lost dots and a lost dash count as one fault, and so does one dash too many.
- A number in any other pattern, such as the courts' real one of 20 digits.
- A number that's broken where columns stand side by side, or where the margin has line numbers. Those
  layouts can also make up a number that's called certain.
- A number that goes on from one file into the next. If a scan has a file for each page, join them first.
- A case that's only on a second docket. Every file after the docket is taken for notices, even another
  docket or an old list, so our cases in it get rows.

Any other file that isn't text, or a scan that came out as nonsense, only gets a warning if it has no
numbers, has a blank page or isn't UTF-8, and exits with 0. A file that's merely cut short gets none. Nor
does a case that's joined to a docket's bare `#`, since it looks retired.

## How it works
1. A large file is cut into spans, which all the cores read and sift (src/spans.stet). Set
   `STET_CORES` to use fewer. A pipe or a small file takes one core. As the bytes are read,
   Unicode's wide spaces become ASCII ones, and its dashes one-byte codes (src/plain_text.stet).
2. Vector code skips the prose, and marks each form feed and each dash that could be a number's
   (src/marks.stet).
3. The readings at those dashes advance through a table of classes, 64 side by side, each with its
   running remainder (src/lanes.stet). Each also carries a *shape* that all its repairs share, so one
   look at the docket rules out nearly every number that isn't ours (src/sketch.stet).
4. The marks that are left get a closer look, one at a time (src/skim.stet). A letter's second meaning
   is only tried for a number whose shape may be on the docket (src/repairs.stet). If the docket has
   fewer such cases than the letters have meanings, the cases are tried instead (src/shelves.stet).
5. Where a number may cross a page break, a long gap or a stray dash, every partial reading is
   followed byte by byte (src/readings.stet). There's room for one of each length, so none is ever
   dropped.
6. The readings are saved before each line that may begin a footer, and taken up again at the form
   feed (src/body.stet). The skim looks ahead for each footer instead (src/footers.stet).
7. With `--near`, one core takes the file in order, and makes a second pass over each window
   (src/near.stet). Wherever 15 digits lie close enough (src/digit_counts.stet), it reads back through
   the pattern with one fault to spare (src/faults.stet), and looks each mending up on the docket
   (src/misses.stet). A reading is held until no later one can share its place (src/rivals.stet).
8. With `--once`, the cores work as before, and repeats are dropped as the rows are printed
   (src/listing.stet). Only the numbers that end on the latest page are remembered (src/repeats.stet).
9. Each read is checked for UTF-8 (src/encoding.stet), and surveyed for zero bytes and blank pages
   (src/survey.stet). Each core does that for what it sifts, so the file is only read once.

`bench/load.py FOLDER` writes a docket of 20,000 cases, and 500 MB of notices with 800,000 numbers.
On four cores with AVX-512 and the file in memory, they take about 0.03 s, and 0.1 s on one core. Two
lines of footer add a tenth to a fifth. The peak is 5 to 7 MB, and doesn't grow with the notices, though
a file of nothing but our own cases may take 55 MB. Each line of `--footer-lines` may add about 1 KB
for each core, and pages that are all footer are sifted on one, at 100 to 400 MB a second.

With `--near` that load takes about 2 s, from a file or a pipe. The peak is 4 MB, and about 200 bytes
more for each near row, since those wait for the end of their file. Each line of `--footer-lines` may add
about 4 KB. Text that's nearly all numbers goes at 2 to 20 MB a second, and a long run or jumble of
look-alike letters, such as `SZBG`, at about 8. A run is slower if it could really be some of our cases,
as `G`s could be any that has only 0s and 6s. 100 KB then takes 0.04 s with one such case, 0.5 s with ten
and 20 s with a hundred.

`--once` adds no time that can be measured to that load. It takes about 120 bytes for each different
number that's listed on the fullest page, however many pages there are.

## What's proved
A *mention* is 19 characters that follow the pattern, with nothing between them but spaces, line breaks,
headings, footers and the stray dashes described above. Its *repairs* are the numbers that it could be
a scan of, and that pass the check. The rules are numbered as in NOTES.md.

These hold of the `certain` and `review` rows, from the bytes that are read to the bytes that are
printed. They're proved for a pipe, a file under 1 MB, or any file with `--near`. **For a larger file
without `--near`, they're only proved in part,** as "Where the proofs stop" explains.

1. Every mention that has a repair on the docket is listed, unless `--once` leaves it out.
2. A row only says `certain` if its number is what was scanned, character for character, with no
   stray dash, and passes the check.
3. A listed mention has a row for each of its repairs, and for no other number.
4. A listed mention's characters are the file's own, in order. Either none of them is in a heading, or
   all are in the same one. None is in a footer, except on the page where the number ends.
5. Every listed mention has a repair on the docket, and its rows give the pages that it begins and
   ends on.

For the same inputs, this is proved of those rows with `--once`:
- It only leaves rows out, and the rest are unchanged and in order (rule 9). A mention keeps all its
  rows or none (rule 3).
- A number that had a row for a page still has one with the same page column, and a `certain` one if it
  had one (rule 9).

So is this, of a file of notices that's read to its end:
- It fails if it has a zero byte. If it doesn't fail, it gets a warning just if it has a blank page, and
  another just if it has a byte that isn't UTF-8 (rule 6). What they say is only tested.

For any input:
- A docket is only accepted if it has a case, and each line that isn't blank or a comment begins with
  a number that passes the check. Its cases are then exactly those numbers, and none from a label.
- Once the command line has been accepted, the exit code is only 0 if the docket was accepted too, and
  no input failed (rule 6). A PDF, or a file that's empty or blank, always fails.
- A row is one line of seven cells, whatever a notice, a label or a file's name holds.
- In a `certain` or `review` row, the `case` and `file` cells never begin with `"`, `=`, `+`, `-` or `@`,
  but for a `file` of just `-` (rule 10). In a near row, that's only proved of the `case` cell.
- A near miss's row always says `near`, so it's never called certain (rule 2).
- Once a near miss's fault has been mended, looking it up gives exactly those of our cases that it
  could be. Finding the faults, and getting each near miss onto the list, are only tested.

### Where the proofs stop
- **A file of 1 MB or more is shared among the cores, unless you give `--near`.** Each core's rows are
  proved right, as is its search for zero bytes, blank pages and bytes that aren't UTF-8. So is each step
  that joins them, fills a gap between them or leaves out repeats. The loop that runs those steps (in
  `spans.sift`) is only tested. That the parts arrive in order is checked at run time.
- **Rules 1 to 5 are about an input that's read to its end.** That a good docket, file or command line
  is never refused is only tested.
- **Headings and footers are whatever the options say.** If the pages differ, a case may be missed, or a
  wrong one called certain (see "Limits").
- **The tables of look-alikes, spaces and dashes are taken as given** (`classify`, `stand_in` and
  `unmistakable`), since the claims use them too. Tests compare them with the model's own lists, and with
  Unicode's spaces. So which characters count as stray inside a number (rule 2) is only tested.
- **The proofs assume that a file doesn't change while it's read.** If its size or its time has changed
  by the end, the run fails.
- **They're about runs that end without a panic.** Indexes and sums that aren't proved are checked at
  run time. A panic exits with 101.

src/mentions.stet defines mentions, pages, headings and footers, and src/rows.stet defines a row. The
lemmas are in src/proofs/. `stet prove --list-claims` lists the claims.

## What's only tested
- That a mention is listed just once and in order, and that an exact one is called certain unless it
  touches a digit.
- That a number on one page gets the same rows with `--footer-lines` as without.
- That every near miss is found and printed, that just the right ones are left out, and that none takes a
  character from a heading or a footer (rules 7 and 4). So are the near rows' order and pages, and that
  the other rows are the same to the byte with `--near` as without.
- That `--once` leaves out every repeat, and that the rows that stay are the same to the byte as in a run
  without it. The proofs only compare them with what the same run found.
- A row's label, file name, reason and context, the summary and the warnings.
- That no text of look-alike letters stalls the run.
- That a file fails if it changes during the run, or is the one that the list goes to.
- That the files and options on the command line are the ones that are used, that a bad option doesn't
  exit with 0, and which exit code each failure gets.

Tests compare the matches, the near misses, the repeats and the printed rows with plain models, on
randomly damaged scans. They compare spans of random sizes with one pass, and the vector code, the
docket, the repairs and the cleaning of text with plain versions. The command and the spans also run
while reads fail. A script checks that 230 MB of notices give exactly the cases and near misses that
were planted. Others plant repeats in large files, change files while they're sifted, and time runs of
letters. One tries files that aren't text, have blank pages or aren't UTF-8, at each size and through a
slow pipe.
