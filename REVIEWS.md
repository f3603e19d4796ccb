# Reviews

## 2027-01-07, at 771d99b
**No bug found.**

### What was tried
- 8,584 drawn jobs, of 1 to 16 bits, with every width, both roundings and every mix of options,
  against a checker written for this review. The C of all 6,154 tables was compiled by gcc and run
  at every argument. Errors, limits, direction, named values and the worst input were all right.
  Each of the other jobs was refused, and the checker agreed that no table could pass.
- 483 curves at eleven errors each, to see whether a looser job gets a larger table (3, below).
- slow/timing.py and 37 more hard jobs, such as noise, fast waves, thousands of zones, a polynomial
  of degree 60 and a million points. The slowest took 6.9 s.
- Odd numbers and malformed values of `--below`. Points with a byte order mark, quotes, thousands
  separators or the same content twice, and points from a link, a pipe, a folder, an empty file or
  the tool's own report. A full and a closed standard output.

### For the owner to decide
Each could hurt a user. README.md or NOTES.md names the first four, and neither names the last two.

1. **Should the C take a wider argument?** One that doesn't fit the parameter wraps at the call, and
   can then get the other side's value: off where full on was meant, or the reverse. With
   `--poly 0,1 --bits 8 --error 0 --inputs 50..200 --below 0 --above 255 --c f`, `f_lookup(256)`
   gives 0 and `f_lookup(-1)` gives 255. README.md's fan gives 4095 for -1, as a reading less an
   offset might be. When the argument is an `int` variable, `gcc -Wall -Wextra` says nothing. The
   ticket says that "any argument above the range" gives the `--above` value.
2. **May a named value go against the curve's direction, or outside `--outputs`?** These are the
   open questions in NOTES.md. All of these exit 1:
   - a fan at one speed in its range, off below it and full on above it, though that output would
     never fall: `--poly 2000 --bits 12 --error 1 --inputs 1000..3000 --below 0 --above 4095`
   - README.md's fan with `--above 0` as a cutoff, or with `--below 4095` for a broken sensor
   - that fan with `--below 0 --outputs 800..3600`
3. **May a looser error give a much larger table?** Take the points (0,207) (1150,169) (2529,76)
   (4095,53), with `--bits 12 --zone 3165..4033=0.5`. `--error 3` takes 53 bytes and `--error 5`
   takes 85, though the first table passes both. Five of the 483 curves grew by over 30% at some
   looser error, and all five had a zone of 0.5. NOTES.md says that the search uses the room that
   zones give, but also that it needn't find the smallest table.
4. **Should a huge table come with a warning?** The points (0,-30000) (65000,-30000) (65001,30000)
   (65535,30000), with `--bits 16 --error 100`, take 67 bytes. With `--width 16` they take 131,072,
   which is more than 16-bit addresses reach. Nothing says that one step is the reason.
5. **Should a last line of points with no line end be warned of?** A file that's cut short in its
   last number still reads as points, so `4095,3600` becomes `4095,36` and gets a table.
6. **Should an option that's given twice be refused?** The last one wins, with no warning.
   `--points a.csv --points b.csv` ignores a.csv, and `--below 1 --below 2` gives 2.

## 2027-01-07, at 6b242d8
**No bug found.** This review looked where the one above didn't, and the code is the same.

### What was tried
- 300 drawn jobs against builds of three earlier commits. Without the newer options, each answer was
  the same as before the last two tickets, and no table was larger than before the one on corners.
  None grew with a looser zone or error, a range cut short at its top, or named values far off.
- 30,000 jobs with values, errors and limits at the ends of each width and each type of entry, in
  working ranges of up to 256 inputs. None panicked. The C of all 14,913 tables, in one file, got no
  warning from `-Wall -Wextra -pedantic` as C99, as 32-bit C99 or as C++11. It wasn't run. With
  `-Wconversion`, the C for a width of 8 or 16 often gets warnings.
- 3,000 curves built from a known table, then blurred within the error or given zones. All got a
  table. Each of the 441 left exact got the known size or less, but others didn't (2, below).
- About 2,200 curves of up to four points with tight zones, each at several errors (1, below).
- 677 drawn 16-bit jobs for time, most with zones, and run three at once. The slowest took 7.9 s.
  Polynomials of 200 and 1,004 coefficients took about 4 s.
- More odd numbers, ranges and option spellings. Odd file names, a closed standard input, and points
  with tabs, semicolons, decimal commas, broken UTF-8 or another program's error marks (3, below).

### For the owner to decide
The six questions above still stand. README.md allows the first two of these, so they aren't counted
as bugs, and no table in them was seen to break a rule.

1. **May a zone that only gives more room make the table five times as large?** This is question 3
   above, but it's worse than was seen there, and a straight line is enough. Take the points (0,0)
   (16383,500), with `--bits 14 --error 2 --zone 8000..9000=0.5`. That takes 32 bytes. Adding
   `--zone 0..7999=10` takes it to 162, and so does `--error 10`, though the first table passes
   both. NOTES.md says that the search uses the room that zones give. It's rare: of 1,798 lines with
   one tight zone, 23 more than doubled at a looser error.
2. **May a table be thirty times as large as one that passes?** Of the 3,000 curves, 434 got a
   larger table than the known one, and 280 got one over twice its size. The worst took 97 bytes
   where 3 pass, with noise as large as the allowed error. With zones of error 0, the worst took
   1,287 where 47 pass. For a small case, take the points (x, x div 64 + 37x mod 101) for each x
   from 0 to 4095, with `--bits 12 --error 51`. That takes 9 bytes, where the two entries 50 and 114
   pass.
3. **Should a `#` that touches a number start a comment?** Older Microsoft C libraries print
   infinity and not-a-number as `1.#INF00`, `-1.#IND00` and `1.#QNAN0`. Those read as 1 or -1 and a
   comment, though `inf` and `nan` are refused. So the lines `0,1.#INF00`, `1,9000` and `4095,100`,
   with `--bits 12 --error 1`, get a table that gives 1 at input 0, with no warning. A spreadsheet's
   row `#N/A,99` is dropped in the same way.
