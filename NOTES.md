# Notes

## Open questions
- Should a docket that isn't UTF-8 get the warning too? "A file" is taken to mean a file of notices, so
  it gets none. A bad byte in one of its numbers refuses the docket, and one in a label is shown as
  U+FFFD.

## Rules that must always hold
1. None of our cases is missed because of stray spaces, line breaks, page breaks, footers or
   look-alike letters, however many there are, or of the dashes that README.md calls repairs.
2. A number is called certain only if it passes its check with no substituted characters, no stray
   dash, and `-` for its own.
3. When several repairs pass, I'm shown all of them.
4. A page's heading or footer never contributes digits to a number that it falls inside.
5. Every match includes a case from our docket, and sends me to the right page.
6. A mistyped docket or a file that couldn't be read never looks like a day with no notices. Nor does
   a file that isn't text: one that begins with `%PDF-`, has a zero byte anywhere, or has nothing but
   spaces, line ends and form feeds.
7. With `--near`, no near miss of ours goes unlisted, unless its place has a mention of the same case, a
   number that's certain or would be on our docket, or a better near miss of the same case.
8. A near miss is never called certain, and `--near` never adds, drops or changes a `certain` or
   `review` row.
9. A heading or footer never gives a character to a near miss that it falls inside.
10. `--once` only leaves rows out. Those that stay are the same as without it, and in the same order.
11. A case that has a `certain` row for a page without `--once` still has one with it.
12. A file with a zero byte, a blank page or a byte that isn't UTF-8 never passes in silence.
13. No label or file name makes a cell begin with a quotation mark or a formula.
14. A number with a stray character inside it is never called certain.

## Other rules
- A repair that isn't on the docket is shown when another repair of the same text is.
- The top of a file has no heading.
- A number that directly touches another digit goes to review, since it may be part of a longer one.
  A digit that's a space away doesn't count.
- Tabs and all of Unicode's spaces count as spaces, even the no-break and zero-width ones. So do the
  invisible U+200C to U+200F and U+2060. A label or a `file` cell keeps those as they are, as it does
  U+200B.
- LF, CR LF, CR, U+2028 and U+2029 each end a line of a notice. The control character U+0085 doesn't.
- A number that's wholly inside a heading is listed. One that begins in a heading and ends below it
  isn't.
- A number that begins in a footer and goes on past the form feed isn't listed. If a footer completes
  a number, and the next page does too, those are two mentions.
- Each file is separate. Its pages count from 1, and no number continues into the next file.
- Every mention is listed, in the order that the mentions end, except for the repeats with `--once`.
- A mention is a repeat if each of its repairs has already been listed with the same page column in the
  same file, and with a verdict at least as good. It's left out whole, or else keeps all its rows. Near
  rows are never repeats, and make nothing else one.
- The context is 48 bytes on each side, with white space squeezed. Control characters and bytes that
  aren't UTF-8 are shown as U+FFFD.
- LF, CR LF and CR each end a line of the docket.
- One bad line refuses the whole docket, and so does having no cases. A case that's listed twice keeps
  both labels.
- A number in a label or a comment isn't a case. It gets a warning unless it also has a line of its own,
  since two lines may have been joined. There's none for a retired case, which has only spaces between
  it and its line's `#`.
- A file that can't be read doesn't stop the others. It gets no warning of blank pages or of
  bytes that aren't UTF-8.
- A page with just a heading or a footer isn't blank. The first page is, if the file begins with a form
  feed.
- The file that the list is being written to isn't sifted, and counts as one that can't be read. So does
  a file whose size or time changes while it's sifted, though its rows have been listed by then.
- A summary on standard error counts the mentions that are certain, those for review, and all the
  numbers seen, whoever's they are. With `--near` it also counts the near rows, which add nothing to
  the other figures. A file with a near row gets no warning that it has no case numbers. With `--once`
  the repeats have a figure of their own, and don't count as certain or for review. Each counts once,
  however many rows it has.
- Text is a near miss if mending its one fault, and nothing else, would get it listed. So a dash may be
  the wrong character, and one too many in a run is an extra one. `00123-x-45` has two faults, since
  taking out the `x` leaves a run of two.
- A near miss never begins or ends with a stray dash. A wrong first or last character has to touch the
  digit next to it, so a stray dash parts them as a space does.
- A character is one of Unicode's code points, or one byte that isn't UTF-8. Of those bytes, only a lone
  0xA0 is a space.
- Stray dashes, and a wrong or extra character, count among the ten that two readings share.
- A better near miss leaves out a worse one even if it's left out itself.
- If a read fails partway through a file, the near misses in the part that was sifted are still listed.
