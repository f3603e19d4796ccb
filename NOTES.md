# Notes

## Open questions about the spec
None.

## Rules that must always hold
1. At each input in my working range, a table that I'm given is within the error allowed there, in
   the integer arithmetic that is stated with it. That's the smallest error of the zones that have
   the input, or `--error` if none has. However the table was found, it's checked at every input for
   error, overflow, limits and direction before it's printed.
2. No intermediate value overflows the width that I chose, at any input. That goes for each step of
   the report's formula, as it's printed, and the formula reads only what the stated size counts.
3. If my curve only rises in my working range, the table's output never falls. If it only falls
   there, the output never rises. That goes for every input, in the working range or not, except
   that a level curve's steps to `--below` and `--above` may go either way. What the report says of
   direction is true over every input.
4. No input in my working range has a larger error than the one that I'm told is the worst. The same
   goes for each zone's worst, and for the worst elsewhere.
5. I get the smallest of the passing tables that were found, and I'm told that there's no table only
   when none with entries of up to 32 bits could pass.
6. The table that is printed is the table that was checked. The C gives the checked outputs, and
   none of its steps goes out of range, whether `int` has 16 bits or 32.
7. The curve that my table is checked against is exactly my polynomial, or the straight lines
   between my points.
8. Each of these jobs with sharp corners gets this many bytes or fewer. The width is 32 unless it's
   given, and the rounding is nearest.

   | Points | Bits | Error | Bytes |
   |-|-|-|-|
   | (0,0) (64,0) (32832,32768) (65535,65) | 16 | 0 | 17 |
   | (0,0) (1,5) (2,9) (65535,9), width 16 | 16 | 0 | 13 |
   | (0,0) (13107,0) (65535,25000) | 16 | 1 | 42 |
   | (0,0) (3277,0) (62258,10000) (65535,10000) | 16 | 1 | 67 |
   | (0,0) (9001,1200) (20345,5100) (33333,12000) (47011,18200) (58777,22400) (65535,23000) | 16 | 2 | 117 |
   | (0,0) (2251,1200) (5087,5100) (8333,12000) (11753,18200) (14695,22400) (16383,23000) | 14 | 1 | 137 |

9. What a refusal tells me is true. If it names an input, that's the lowest one at fault.
10. When I'm given a table, each input beyond my working range gives exactly the value that I named
    for its side, in the formula and the C. If I named none, it gives the nearer end's output.
11. No input at all gives an output outside my limits, in the formula or the C. No output is clamped
    to achieve this, and the limits change neither the curve nor the allowed error.
12. No part of a number that I gave, and no option, is dropped without a refusal.

## Other rules
- "Smallest" counts bytes of table data, and not code. A crowded table pays for its breakpoints as
  well as its values, so it can lose with fewer entries.
- The input is unsigned, and the width is signed. So outputs above 32,767 need a width of 32 or 64.
- Points are joined by straight lines, with nothing beyond them: points that don't cover the working
  range are refused, and told that range.
- Every layout starts at the working range's first input, and no segment starts after its last. The
  two ends count as code. A crowded table stores real inputs, in the type that `--bits` calls for.
- With `--inputs A..B`, the formula has one form for every range: it clamps x and subtracts A, even
  if A is 0. A and B are unsigned, like x. The C leaves out a step that could do nothing.
- The ends of a range, and the values of `--below` and `--above`, are written in digits, with a sign
  if need be, so `1e3` and `5.0` are refused.
- The values of `--below` and `--above` count as code, and needn't fit the entries' type. They count
  in the outputs' range, but not in any error. Where the allowed error leaves room, the entries move
  so that the output keeps its direction at the step.
- If one of those values can't keep to rule 3 or 11, no table can pass, so the exit code is 1. The
  refusal names the option and no input. A value outside `--outputs` is told first, then an input at
  fault, and then a value that's against the direction, with the number that it may not pass.
- If all of an input's close enough whole numbers are outside `--outputs`, the refusal names those
  limits, even if the numbers are outside the width too. If the input has none and is in a zone, the
  hint names `--zone`.
- With any of `--inputs`, `--zone` and `--outputs`, the search uses the room that they give. The
  points (3277,0) and (62258,10000), with 16 bits, an error of 2 and that range, take 4 bytes.
- A looser job may get a larger table, but these, with a tight zone, get this many bytes or fewer.

  | Points | Options | Bytes |
  |-|-|-|
  | (0,1171) (16383,93) | `--bits 14 --zone 1276..3284=0.5 --error 2` | 42 |
  | (0,0) (16383,500) | `--bits 14 --zone 8000..9000=0.5 --error 10` | 32 |
  | (0,0) (16383,500) | `--bits 14 --zone 8000..9000=0.5 --error 2 --zone 0..7999=10` | 32 |
  | (0,207) (1150,169) (2529,76) (4095,53) | `--bits 12 --zone 3165..4033=0.5 --error 5` | 53 |

- A large table is neither refused nor warned of, since its size is printed.
- An entry has at most 32 bits, even with a width of 64. When that's why a job is refused, the
  message says so, and doesn't say that no table at all can pass.
- The search needn't find the smallest possible table, but a change to it may not make any job's
  table larger. A 16-bit run with ordinary numbers stays under ten seconds. The effort is counted in
  steps and never by the clock, so the same job always prints the same table.
- An error of exactly the limit passes. It's measured from the exact curve, and not from a rounded
  one, so a limit below 0.5 often allows no table.
- A curve "only rises" if no value in the working range is below the one before. A curve that's
  level there gets a level table, and the same one with `--below` and `--above` as without. Each of
  the two lines on direction is printed for it just if it's true, steps included.
- A tie in bytes goes to the even table, and a tie for the worst input goes to the lowest one.
- A table with an entry for every input in the working range counts as an even one.
- The comparison has no crowded row if none was found, as when one step overflows the width.
- The input may not have more bits than the width. Indexes are unsigned, like inputs.
- The last entry of an interpolated table stands for a place beyond the working range, so it may be
  outside `--outputs`. A crowded table doesn't store that place, so its last row has no input.
- Points may come in any order, and lie between or beyond the inputs. Two with the same input are
  refused, and so is a heading that isn't a comment.
- A line of points ends with LF, CR LF or a lone CR.
- A number has at most 5,000 digits, and an exponent from -999 to 999. Its refusal names its option
  or line, and the limit that it broke. Where a whole number is needed, zeros in front don't count.
- Numbers are shown to four places, and errors are rounded up, allowed ones too. Where that isn't
  exact, a refusal says "just over" or "just under" first, by the side that the true value is on:
  2/3 is "just under 0.6667". That goes for a repeated input as well as the curve's value, but not
  for the report or the C.
- A zone's line gives its own error, even where a tighter zone overlaps it. "All N inputs were
  checked" counts every input that `--bits` allows.
- An even table of one segment takes the shortest step that covers the working range and was found
  to pass.
- The C takes a uint8_t for up to 8 bits, and otherwise a uint16_t. Any argument above the working
  range gives the `--above` value, or else that end's output, but a number that's too large for that
  type wraps at the call.
