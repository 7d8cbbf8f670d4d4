# Notes

## Rules that must always hold
1. None of our cases is missed because of stray spaces, line breaks, page breaks, footers or
   look-alike letters, however many there are, or of the dashes that README.md calls repairs.
2. A number is called certain only if it passes its check with no substituted characters, no stray
   dash or other stray character, and `-` for its own dash. So a near miss is never called certain.
3. When several repairs pass, I'm shown all of them.
4. A page's heading or footer never gives a character to a number or a near miss that it falls inside.
5. Every match includes a case from our docket, and sends me to the right page.
6. Bad input never looks like a day with no notices. A mistyped docket, a file that couldn't be read and
   a file that isn't text each fail the run. Any other file of notices gets a warning if it has a blank
   page, or a byte that isn't UTF-8.
7. With `--near`, no near miss of ours goes unlisted, unless it overlaps a mention of the same case, a
   number that's certain or would be on our docket, or a better near miss of the same case.
8. `--near` never adds, drops or changes a `certain` or `review` row.
9. `--once` only leaves rows out, and the rest are unchanged and in the same order. A case that has a
   `certain` row for a page without it still has one with it.
10. No label or file name makes a cell begin with a quotation mark or a formula.

## Other rules
### Numbers and pages
- A digit that's a space away from a number doesn't touch it.
- LF, CR LF, CR, U+2028 and U+2029 each end a line of a notice, and U+0085 doesn't.
- A character is one of Unicode's code points, or one byte that isn't UTF-8. Of those bytes, only a lone
  0xA0 is a space.
- A number that's wholly inside a heading is listed. One that begins in a heading and ends below it
  isn't.
- A number that begins in a footer and goes on past the form feed isn't listed. If a footer completes
  a number, and the next page does too, those are two mentions.

### The docket
- LF, CR LF and CR each end a line of the docket.
- A case that's listed twice keeps both labels.
- A number in a label or a comment isn't a case. It gets a warning unless it also has a line of its own,
  since two lines may have been joined. There's none for a retired case, which has only spaces between
  it and its line's `#`.
- A docket that isn't UTF-8 gets no warning. A bad byte in one of its numbers refuses the docket, and
  one in a label is shown as U+FFFD.

### Files
- A file that can't be read gets no warning of blank pages, or of bytes that aren't UTF-8.
- A page with just a heading or a footer isn't blank. The first page is, if the file begins with a form
  feed.
- The file that the list is being written to isn't sifted. A file that changes while it's sifted has had
  its rows listed by the time it fails.
- If a read fails partway through a file, the near misses in the part that was sifted are still listed.

### The list and the summary
- Mentions are listed in the order that they end.
- The context is 48 bytes on each side, with white space squeezed. Control characters and bytes that
  aren't UTF-8 are shown as U+FFFD.
- A `case` or `file` cell keeps the invisible U+200B to U+200F and U+2060.
- The summary counts a mention once, however many rows it has. Each near row counts as `near`, and adds
  nothing to the other figures.
- A file with a near row gets no warning that it has no case numbers.

### Near misses
- A dash may be the wrong character, and one too many in a run is an extra one. `00123-x-45` has two
  faults, since taking out the `x` leaves a run of two.
- A near miss never begins or ends with a stray dash. A wrong first or last character has to touch the
  digit next to it, so a stray dash parts them as a space does.
- Stray dashes, and a wrong or extra character, count among the ten that two readings share.
- A better near miss leaves out a worse one even if it's left out itself.
