# Reviews

## 2027-01-07, of 7bfddc0 (after `--once`)
**No bug was found.**

### What was tried
All of it ran on the built program.
- **A separate Python model,** written from README.md and NOTES.md, on about 14,000 randomly damaged
  scans and 16 long ones. It agreed on the verdicts, numbers, pages and summary, by file and by pipe,
  with and without `--once`, and with 0 to 2 lines of heading and 0 to 5 of footer. On 4,600 of the
  scans it also checked the near rows.
- **About 3,000 scans with bytes that aren't UTF-8,** a tenth of them over 1 MB. A file on 1 to 8 cores
  gave the same bytes as a pipe that was fed in small pieces, and `--near` changed no other row.
- **Files** that were cut short, overwritten, renamed over or removed during the run, or named twice.
  Also links, FIFOs, a folder, gzip, UTF-16, standard input that was partly read, a full disk, odd
  names, odd dockets, and the list piped back in.
- **Sizes:** the 500 MB load with each option, a docket of a million cases, a page with a million
  different numbers and 500,000 pages after it, a gap of 40 MB inside a number, and two million pages
  that are all footer. None took over 6 s.
- The 21 given cases.

### For the owner to decide
These aren't bugs, since README.md or NOTES.md allows each. But each could hurt, and exits with 0. The
worst come first. The docket has 0012345.2026.104-86 and 1555088.2026.007-59. Unless a warning is
mentioned, there's none, as long as the file has some other number in it.

1. **A footer that the options don't mention loses a case, or invents one.** By default there's no
   footer, so a bare page number is enough.
   - `Autos 00123\n12\n\fDiario\n45.2026.104-86` gives no row, even with `--near`.
   - `Autos 058\n155\n\fDiario\n5088.2026.007-59` is another firm's 0585088.2026.007-59 at the foot of
     page 155. It's listed as our 1555088.2026.007-59, and as `certain`.

   Should `--footer-lines` have to be given, or a number that crosses a page without it go to review?
2. **A page that lacks its heading or footer loses a case.** `fim\fAutos 00123\n45.2026.104-86` gives no
   row. Nor does `Autos 00123\n\fDiario\n45.2026.104-86` with `--footer-lines 1`. `--near` doesn't help.
   One setting has to fit every page of a run. Should such numbers be listed for review?
3. **A scan that partly failed looks like a good one.** Blank pages among others, a file that ends at
   `Autos 0012345.20`, one whose last 5,000 bytes are zeros, and a pipe whose writer failed all pass.
   Should blank pages be counted in a warning, and a late zero byte fail the file?
4. **A case that's joined to the docket's line before isn't searched for.** After a label it gets a
   warning. After a bare `#`, as in `#1555088.2026.007-59 Lima`, it gets none. Should a warning about
   the docket change the exit code?
5. **Without `--near`, a character that looks harmless hides a case.** `0012345.2026.104–86` in a
   Windows-1252 file, where the dash is the byte 0x96, gives no row, and nothing says that the file
   isn't UTF-8. Nor does a number with an invisible U+200C, U+200D or U+2060 in it, though U+200B and
   U+FEFF are passed over. Should those count as spaces, and a file that isn't UTF-8 get a warning?
6. **With `--near`, a digit that stands before a damaged number can hide it.** `fls. 3 155588.2026.007-59`
   is our 1555088.2026.007-59 with a digit lost. It gives no row, because 3155588.2026.007-59 passes the
   check. Should a number only leave out a near miss if it isn't broken by a space?
7. **`--once` lists a case again if the mention has a repair that's new to the page** (the open question
   in NOTES.md). `0012345.2026.104-86 e OO1Z345.2026.104-BG` gives the certain row and both review rows,
   and `0 left out`. The ticket could be read as leaving those two out. It costs a second look at the
   page, and loses nothing.

## 2027-01-08, of 438f491 (the same code, where the last review didn't look)
**No bug was found.**

### What was tried
All of it ran on the built program.
- **Every cell of every row,** including the label, reason and context, against a new Python model. It
  agreed on about 2,800 scans with `--near` and 30,000 rows, though it didn't check the order of a
  mention's repairs. The dockets had cases a few digits apart. The prose had CPFs, CNPJs, real court
  numbers, emoji and control characters, with up to 7 lines of heading and 9 of footer.
- **The joins between reads and between cores.** Damaged scans were slid over the 64, 128 and 256 KB
  marks of a large file, with and without `--near`. No byte of the list changed in 14,000 runs.
- **A processor without AVX-512,** by way of Valgrind. The lists were the same to the byte.
- **Waits of five minutes** for the docket, the notices, a FIFO's writer and the list's reader. Also a
  terminal, a socket that's reset, non-blocking pipes, closed streams and a limit on the list's size.
- **Sizes:** 60,000 files with 32 descriptors, a large file named 5,000 times among bad ones, 60,000
  warnings to a slow reader, a number across the 4 GB mark, a docket of 20,000 consecutive cases, and
  2 MB each of 26 kinds of scanner debris.
- Repeated, misspelled and huge options, odd values of `STET_CORES`, and odd labels.

### For the owner to decide
The seven gaps above still stand. These are new. None breaks a rule in NOTES.md, but each could hurt, and
exits with 0. The docket is as above, and there's no warning as long as the file has some other number.

8. **Two columns side by side, or line numbers in the margin, lose a case or invent one.** README.md's
   limits don't name either layout.
   - `autos 00123      Vistos. Defiro o pedido\n45.2026.104-86, em 5 dias.` gives no row, even with
     `--near`. Nor does `11 Autos 00123\n12 45.2026.104-86`.
   - `Autos 058          conforme fls. 155\n5088.2026.007-59   Intime-se.` has another firm's
     0585088.2026.007-59 in its left column. It's listed as our 1555088.2026.007-59, and as `certain`.

   Does the scanner always give one column after the other? If so, README.md should say that it has to.
9. **A label with an opening quote and no closing one hides later rows from a CSV reader.** With the
   docket line `0012345.2026.104-86 "Silva v. Fone`, three rows are printed, but Python's `csv` module
   reads them as one. A label such as `=1+1` is also printed as it is, though the context is guarded
   against formulas. Does the list go into a spreadsheet, and should labels be made safe for one?
10. **A scan that's saved as one file for each page loses the numbers that cross pages.** `Autos 00123\n\f`
    in one file and `Diario\n45.2026.104-86` in the next give no row, as NOTES.md says. Piping both
    through `cat` finds it. Should README.md's limits say so?
11. **A second docket, or an old list, is taken for notices.** `sieve docket1 docket2 notices`, as from
    `docket*`, doesn't search for the second docket's cases. Yesterday's list among today's files gives
    `certain` rows for yesterday's cases. Should a file that looks like either get a warning?
12. **With `--near` and an unlucky docket, a run of one letter is very slow.** With just the case
    4958549.2024.547-05, 1,250 lines of 79 `G`s (100 KB) take 24 s, against 0.02 s with just
    0012345.2026.104-86. README.md gives about 1 MB a second for a jumble of such letters. It isn't
    counted as a bug, since a real scan is unlikely to have so many, and such dockets were rare.
