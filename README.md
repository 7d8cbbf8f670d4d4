# Case Number Sieve

A firm with thousands of cases has to spot its own in each day's pile of scanned legal notices. An
ordinary search misses many of them, because a scanner breaks numbers across lines and pages, and
mistakes digits for letters. This command sees through that damage. You give it the text of the notices
and the *docket*, which lists the firm's cases, called *ours* below. It lists each mention of one of them,
with its file, its page and the words around it.

A case number looks like `0012345.2026.104-86`. Its last two digits are a check on the rest, which is how
the sieve can tell a good reading from a bad one.

## What to do with a row
Each row begins with one of three verdicts.

- **`certain`** means that the scan has exactly this number, though spaces or breaks may fall inside it.
  Go to the page, and deal with the notice.
- **`review`** means that the number is probably there, but a person has to look. Either the sieve had to
  *repair* the scan, as by reading `O` as `0`, or the number touches another digit and may be part of a
  longer one. Compare the number with the original page. If several repairs pass the check, each has its
  own row, even one that isn't on the docket, and you have to decide which is right.
- **`near`** means that the text is one fault away from one of our cases, such as a wrong or a lost
  digit. It could also be someone else's number, so look at the original page and the parties' names
  before you act on it. You only get these rows if you ask for them with `--near`.

## Sifting a day's notices
### Try it
Run these two commands in the project's folder. The first builds the program.

    stet build -o tmp/sieve
    tmp/sieve demo/docket.txt demo/notices.txt

The second prints a list, with tabs between its cells, and then a summary on standard error.

    verdict	number	case	file	page	reason	context
    certain	1555088.2026.007-59	Lima v. Aérea Sul	demo/notices.txt	1	exact	…utos. Fica a parte autora intimada, no processo [15550 88.20 26.007-59], da audiência de conciliação. Cite-se o réu…
    certain	0481907.2025.031-32	Souza v. Banco Azul	demo/notices.txt	1 to 2	exact	…ite-se o réu para contestar o pedido nos autos [04819 07.2025.031-32], no prazo de quinze dias úteis. Julgo proceden…
    review	0012345.2026.104-86	Silva v. Fone	demo/notices.txt	2	repair 1 of 2	…is. Julgo procedente o pedido feito no processo [OO1Z345.2026.104-BG]. …
    review	0017345.2026.104-30	(not on the docket)	demo/notices.txt	2	repair 2 of 2	…is. Julgo procedente o pedido feito no processo [OO1Z345.2026.104-BG]. …
    sieve: 2 certain, 1 for review, 4 seen

The brackets show each number as it was scanned. The second number runs from page 1 to page 2. The last
two rows are two ways to read one damaged number, so the summary counts them once. `4 seen` counts every
case number in the notices, whoever's it is.

This shows a near miss, in which a 3 was scanned as an 8. With no file of notices, the sieve reads
standard input.

    echo 'Autos 0012845.2026.104-86' | tmp/sieve --near demo/docket.txt

It prints:

    verdict	number	case	file	page	reason	context
    near	0012345.2026.104-86	Silva v. Fone	-	1	wrong character	…Autos [0012845.2026.104-86] …
    sieve: 0 certain, 0 for review, 1 near, 1 seen

### Use it on your own notices
1. **Write the docket.** Put one case number on each line, and then any label that you'd like to see in
   its rows. Lines that begin with `#` are comments. demo/docket.txt is an example.
2. **Save the notices as UTF-8 text,** with a form feed at the end of each page. The sieve can't read a
   PDF or a picture. If the scanner makes a file for each page, join those files first.
3. **Look at a few pages, and set the two options below.**
4. **Run it,** and save the list somewhere other than among the notices. A spreadsheet can open it. If
   your docket is docket.txt, and the folder today/ has pages that end in a page number, that's
   `tmp/sieve --footer-lines 1 docket.txt today/*.txt > list.tsv`.
5. **Check the exit code, and read the warnings.** Unless the code is 0, the list is incomplete. A warning,
   such as of blank pages, doesn't change the code, but may mean that something has to be scanned again.

### Set the options for your pages
When a number is broken across two pages, the sieve has to pass over the footer of one and the heading of
the next. It can't tell those from the body, so you have to say how long they are. Don't count blank
lines. **With the wrong setting, a case can be missed with no warning, or a page number can be taken for
part of a case's.** One setting covers the whole run, so sift notices with different layouts separately.

| If each page has | Give |
|-|-|
| one line of heading, and no footer | nothing, since that's the default |
| no heading | `--heading-lines 0` |
| a heading of two lines, such as a title and a date | `--heading-lines 2` |
| a footer of one line, even a bare page number | `--footer-lines 1` |

Two more options choose what's listed. `--near` adds the near misses, which helps with a poor scan, but
is much slower. `--once` shortens the list by leaving out a page's repeats of a case.

## What's proved, and what's only tested
A proof covers every possible input, while a test covers only those that were tried. `stet prove` checks
the proofs, and `stet test --scripts` runs the tests. The rules are numbered as in NOTES.md.

A *mention* is 19 characters that follow the pattern of a case number, with nothing between them but
spaces, line breaks, headings, footers and the stray dashes that are described below. Its *repairs* are
the numbers that it could be a scan of, and that pass the check.

### Proved
These are proved of the `certain` and `review` rows, for notices of any size that are read to their end.
- Every mention that has a repair on the docket is listed, unless `--once` leaves it out (rule 1).
- A row only says `certain` if its number is what was scanned, character for character, with no stray
  dash, and passes the check (rule 2).
- A listed mention has a row for each of its repairs, and for no other number (rule 3).
- A listed mention's characters are the file's own, in order. Either none of them is in a heading, or
  all are in the same one. None is in a footer, except on the page where the number ends (rule 4).
- Every listed mention has a repair on the docket, and its rows give the pages that it begins and ends
  on (rule 5).
- `--once` only leaves out whole mentions, and the other rows are unchanged and in order. A number that
  had a row for a page still has one, and a `certain` one if it had one (rule 9).

These are proved of bad input (rule 6).
- A docket is only accepted if it has a case, and each line that isn't blank or a comment begins with
  a number that passes the check. Its cases are then exactly those numbers, and none from a label.
- A file of notices of any size fails if it's a PDF, is empty or blank, or has a zero byte anywhere.
- One that doesn't fail gets a warning just if it has a blank page, and another just if it has a byte that
  isn't UTF-8.
- Once the command line has been accepted, the exit code is only 0 if the docket was accepted too, and
  no file failed.

These are proved of the rows' cells, and of near misses.
- A row is one line of seven cells, whatever a notice, a label or a file's name holds.
- In a `certain` or `review` row, the `case` and `file` cells never begin with `"`, `=`, `+`, `-` or `@`,
  but for a `file` of just `-` (rule 10). In a near row, that's only proved of the `case` cell.
- A near miss's row always says `near`, so it's never called certain (rule 2).
- Once a near miss's fault has been mended, looking it up gives exactly those of our cases that it
  could be.

### Only tested
- Every near miss is found and printed, in order and with its pages, and just the right ones are left out
  (rule 7). None takes a character from a heading or a footer (rule 4).
- The other rows are the same to the byte with `--near` as without (rule 8).
- A mention is listed just once and in order, and an exact one is called certain unless it touches a
  digit.
- A number on one page gets the same rows with `--footer-lines` as without.
- `--once` leaves out every repeat, and the rows that stay are the same to the byte as in a run without
  it. The proofs only compare them with what the same run found.
- A file that the cores share, which is one of 1 MB or more without `--near`, prints its list and nothing
  else. The list is proved right, and so is the printing of each batch of its rows, but not the output as
  a whole. For any other input, the proof goes all the way to the bytes that are printed.
- A row has the right label, file name, reason and context, and the summary and the warnings say the
  right things.
- A good docket, file or command line is never refused.
- A file fails if it changes during the run, or is the one that the list goes to.
- The files and options on the command line are the ones that are used, a bad option doesn't exit with 0,
  and each failure gets the right exit code.
- No text of look-alike letters stalls the run.

Tests compare the matches, the near misses, the repeats and the printed rows with plain models, on
randomly damaged scans. They compare a file that's shared among the cores with one pass, and the vector
code, the docket, the repairs and the cleaning of text with plain versions. The command also runs while
reads fail. A script checks that 230 MB of notices give exactly the cases and near misses that were
planted. Others plant repeats in large files, change files while they're sifted, time runs of letters, and
try bad scans at each size and through a slow pipe.

### What the proofs assume
- **Headings and footers are whatever the options say.** If the pages differ, a case may be missed, or a
  wrong one called certain (see "Limits").
- **The tables of look-alikes, spaces and dashes are right** (`classify`, `stand_in` and `unmistakable`),
  since the claims use them too. Tests compare them with the model's own lists, and with Unicode's
  spaces. So which characters count as stray inside a number (rule 2) is only tested.
- **A file doesn't change while it's read.** If its size or its time has changed by the end, the run fails.
- **Stet hands over the cores' work in order,** as a plain loop would. The order is checked at run time.
- **The run ends without a panic.** Indexes and sums that aren't proved are checked at run time. A panic
  exits with 101.

## The finer rules
### Numbers
- **A case number** is `NNNNNNN.YYYY.CCC-DD`, and passes its check if its 16 digits leave 1 when
  divided by 97.
- **A space** is a tab or any of Unicode's spaces, or the invisible U+200B to U+200F, U+2060 or U+FEFF.
  Any number of spaces and line breaks may fall inside a number.
- **A dash** is `-`, U+2010 to U+2015, U+2212 or the soft hyphen U+00AD, and any of them may stand for
  the number's own. A stray one inside a number is passed over if it stands alone, or is one of two at
  the place of the number's own. A longer run ends the number, whatever spaces or breaks are in it.
- **A repair** is needed for a stray dash, an own dash other than `-`, a comma for a dot, or one of these
  look-alikes for a digit.

| Digit | 0 | 1 | 2 | 3 | 4 | 5 | 6 | 7 | 8 | 9 |
|-|-|-|-|-|-|-|-|-|-|-|
| May be scanned as | O o D Q G | I l i \| ! T | Z z | B | A | S s | b G | T Z z | B S s g | q g |

### Pages
- **Each file's pages count from 1,** and a form feed ends each of them.
- **A page's heading** is the first `--heading-lines` lines after the form feed that aren't blank. So the
  top of a file has none.
- **A page's footer** is its last `--footer-lines` lines that aren't blank or its heading, or all of them
  if it has fewer. A last page with no form feed has no footer. A number that carries on to a later page
  passes over the footer, which isn't a repair. On the page where a number ends, the footer is ordinary
  text.

### Near misses
`--near` also lists text that would be listed for one of our cases, but for one of these faults. The
best comes first.

| reason | The fault | 0012345.2026.104-86 scanned as |
|-|-|-|
| extra character | One too many inside the number | 00123§45.2026.104-86 |
| wrong character | One in another's place. The first or last has to touch the rest | 0012845.2026.104-86 |
| lost punctuation | Any of the dots and the dash are missing | 0012345202610486 |
| lost digit | One digit is missing | 0012345.226.104-86 |

- **The row** has the docket's number and label. Text that's near several of our cases gets a row for
  each. A file's near rows follow its other rows, in the order that they end, and then by number.
- **Spaces, breaks, look-alikes, commas, dashes, headings and footers** are seen through as above.
- **Readings that overlap give each case one row.** Two readings overlap if they share ten of the text's
  characters. A near miss is left out if it overlaps a mention of the same case, a number that's certain
  or would be on our docket, or a better near miss of the same case. Of two with the same fault, the
  better ends first, or else is shorter.

### Repeats
`--once` leaves out a mention if its case has already been listed for the same page of the same file,
with a verdict at least as good. The rows that stay are unchanged, and in the same order.

- **`certain` is better than `review`,** so a certain mention is still listed after one for review.
- **The same page** has the same page column, so `1`, `1 to 2` and `2` are three pages. A mention in a
  heading or a footer counts as any other. Each file starts afresh, even one that's named twice.
- **A mention with several repairs** is only left out if every one has been listed for that page,
  whether or not it's on the docket. Otherwise it keeps all its rows.
- **Near rows** are never repeats, and make nothing else one.
- **The summary** reads `2 certain, 1 for review, 3 left out, 40 seen`, or with `--near`
  `2 certain, 1 for review, 1 near, 3 left out, 40 seen`. Its first two figures leave the repeats out.

### Failures, warnings and spreadsheets
- **The exit code** is 0 if everything was read, even with no matches. It's 1 if a file failed, 2 for a
  bad docket or option, and 3 if the list couldn't be written.
- **A docket is refused** if it has even one bad line, or has no cases.
- **A file of notices fails** if it can't be read, isn't text, changes during the run, or is the one that
  the list goes to. The other files are still sifted. A pipe whose writer failed looks like one that
  finished.
- **A file isn't text** if it begins with `%PDF-`, has a zero byte anywhere, or has nothing but spaces,
  line ends and form feeds. It's still sifted before it fails.
- **A blank page** ends in a form feed, and has only spaces and line ends. A file of text with any gets
  one warning, such as `blank pages: 2 (the first is page 3)`.
- **A file of text with any byte that isn't UTF-8** gets one warning too. Its encoding isn't guessed.
- **A file of text with no case numbers at all** gets a warning, since its scan may be nonsense.
- **A `case` or `file` cell** that would begin with `"`, `=`, `+`, `-` or `@` gets `'` before it, so that
  a spreadsheet takes it for plain text. Standard input is still `-`.

### Limits
These are missed, with no warning:
- A number that's broken across a page with no heading or no footer, or a shorter one than the options
  say. Lines of the body are then passed over in its place. That also loses a number that's broken
  between the first two lines of a page with no heading.
- A number that's broken across a longer heading or footer than the options say. The extra lines count
  as body, so their digits may even be taken for the number's.
- Without `--near`, a number with a wrong, lost or extra digit, a lost dot or dash, too long a run of
  dashes, or any other stray character.
- With `--near`, a number with two of those faults, or with one that turns it into another number that
  would be certain. Lost dots and a lost dash count as one fault, and so does one dash too many.
- With `--near`, a damaged number that a digit before it happens to complete. `fls. 3 155588.2026.007-59`
  is our 1555088.2026.007-59 with a digit lost, but it gets no row, because 3155588.2026.007-59 passes
  the check.
- A number in any other pattern, such as the courts' real one of 20 digits.
- A number that's broken where columns stand side by side, or where the margin has line numbers. Those
  layouts can also make up a number that's called certain.
- A number that goes on from one file into the next. If a scan has a file for each page, join them first.
- A case that's only on a second docket. Every file after the docket is taken for notices, even another
  docket or an old list, so our cases in it get rows.

Any other file that isn't text, or a scan that came out as nonsense, only gets a warning if it has no
numbers, has a blank page or isn't UTF-8, and exits with 0. A file that's merely cut short gets none. Nor
does a case that's joined to a docket's bare `#`, since it looks retired.

### Speed and memory
`bench/load.py FOLDER` writes a docket of 20,000 cases, and 500 MB of notices with 800,000 numbers.
On four cores with AVX-512 and the file in memory, they take about 0.03 s, and 0.1 s on one core. Two
lines of footer add a tenth to a fifth. The peak is 5 to 7 MB, and doesn't grow with the notices, though
a file of nothing but our own cases may take 55 MB. Each line of `--footer-lines` may add about 1 KB
for each core, and pages that are all footer are sifted on one, at 100 to 400 MB a second.

With `--near` that load takes about 2 s, from a file or a pipe. The peak is 4 MB, and about 200 bytes
more for each near row, since those wait for the end of their file. Each line of `--footer-lines` may add
about 4 KB. Text that's nearly all numbers goes at 2 to 20 MB a second, and a long run or jumble of
look-alike letters, such as `SZBG`, at about 8. A run is slower if it could really be some of our cases,
as `G`s could be any that has only 0s and 6s. 100 KB then takes 0.04 s with one such case, 0.5 s with ten
and 20 s with a hundred.

`--once` adds no time that can be measured to that load. It takes about 120 bytes for each different
number that's listed on the fullest page, however many pages there are.

## For programmers
src/main.stet has the command line and the messages. src/inputs.stet opens each file, and chooses its
route. A large file is cut into spans, which all the cores sift (src/spans.stet), unless `STET_CORES` asks
for fewer. A pipe or a small file takes one core (src/stream.stet). Both routes take these steps.

1. Each read goes into a buffer (src/buffer.stet), where it's checked for UTF-8 (src/encoding.stet).
   Unicode's wide spaces then become ASCII ones, and its dashes one-byte codes (src/plain_text.stet).
2. Vector code skips the prose, and marks each form feed and each dash that could be a number's
   (src/marks.stet).
3. The readings at those dashes advance through a table of classes, 64 side by side, each with its
   running remainder (src/lanes.stet). Each also carries a *shape* that all its repairs share, so one
   look at the docket rules out nearly every number that isn't ours (src/sketch.stet).
4. The marks that are left get a closer look, one at a time (src/skim.stet). A letter's second meaning
   is only tried for a number whose shape may be on the docket (src/repairs.stet). If the docket has
   fewer such cases than the letters have meanings, the cases are tried instead (src/shelves.stet).
5. Where a number may cross a page break, a long gap or a stray dash, every partial reading is
   followed byte by byte (src/readings.stet). There's room for one of each length, so none is ever
   dropped.
6. The readings are saved before each line that may begin a footer, and taken up again at the form
   feed (src/body.stet). The skim looks ahead for each footer instead (src/footers.stet).
7. With `--near`, one core takes the file in order, and makes a second pass over each window
   (src/near.stet). Wherever 15 digits lie close enough (src/digit_counts.stet), it reads back through
   the pattern with one fault to spare (src/faults.stet), and looks each mending up on the docket
   (src/misses.stet). A reading is held until no later one can overlap it (src/rivals.stet).
8. With `--once`, the cores work as before, and repeats are dropped as the rows are printed
   (src/listing.stet). Only the numbers that end on the latest page are remembered (src/repeats.stet).
9. Each core also surveys what it sifts for all that can be wrong with a file (src/survey.stet), so the
   file is only read once.

src/docket.stet reads the docket into a hash table (src/case_table.stet), and src/outline.stet lays out
every row. For the claims, src/mentions.stet defines mentions, pages, headings and footers, and
src/rows.stet defines a row. The lemmas are in src/proofs/, and `stet prove --list-claims` lists the
claims.

Each module's tests are beside it, and those of the whole command are in src/command/, by subject. The
slow models are src/model.tests and src/near_model.tests. The scripts in test/ run the built program.
