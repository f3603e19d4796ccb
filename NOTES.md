# Notes

## Open questions about the spec
None.

## Rules that must always hold
1. At each input in my working range, a table that I'm given is within the error allowed there, in
   the integer arithmetic that is stated with it. That's the smallest error of the zones that have
   the input, or `--error` if none has. However the table was found, it's checked at every input for
   error, overflow, limits and direction before it's printed.
2. No intermediate value overflows the width that I chose, at any input. That goes for each step of
   the report's formula, as it's printed, and the formula reads only what the stated size counts.
3. If my curve only rises in my working range, the table's output never falls. If it only falls
   there, the output never rises. That goes for every input, in the working range or not, except
   that a level curve's steps to `--below` and `--above` may go either way. What the report says of
   direction is true over every input.
4. No input in my working range has a larger error than the one that I'm told is the worst. The same
   goes for each zone's worst, and for the worst elsewhere.
5. I get the smallest of the passing tables that were found, and I'm told that there's no table only
   when none with entries of up to 32 bits could pass.
6. The table that is printed is the table that was checked. The C gives the checked outputs, and
   none of its steps goes out of range, whether `int` has 16 bits or 32.
7. The curve that my table is checked against is exactly my polynomial, or the straight lines
   between my points.
8. Each of these jobs gets this many bytes or fewer, and no change to the search makes any job's
   table larger.

   | Points | Options | Bytes |
   |-|-|-|
   | (0,0) (64,0) (32832,32768) (65535,65) | `--bits 16 --error 0` | 17 |
   | (0,0) (1,5) (2,9) (65535,9) | `--bits 16 --error 0 --width 16` | 13 |
   | (0,0) (13107,0) (65535,25000) | `--bits 16 --error 1` | 42 |
   | (0,0) (3277,0) (62258,10000) (65535,10000) | `--bits 16 --error 1` | 67 |
   | (0,0) (9001,1200) (20345,5100) (33333,12000) (47011,18200) (58777,22400) (65535,23000) | `--bits 16 --error 2` | 117 |
   | (0,0) (2251,1200) (5087,5100) (8333,12000) (11753,18200) (14695,22400) (16383,23000) | `--bits 14 --error 1` | 137 |
   | (3277,0) (62258,10000) | `--bits 16 --error 2 --inputs 3277..62258` | 4 |
   | (0,1171) (16383,93) | `--bits 14 --error 2 --zone 1276..3284=0.5` | 42 |
   | (0,0) (16383,500) | `--bits 14 --error 10 --zone 8000..9000=0.5` | 32 |
   | (0,0) (16383,500) | `--bits 14 --error 2 --zone 8000..9000=0.5 --zone 0..7999=10` | 32 |
   | (0,207) (1150,169) (2529,76) (4095,53) | `--bits 12 --error 5 --zone 3165..4033=0.5` | 53 |

9. What a refusal tells me is true. If it names an input, that's the lowest one at fault.
10. When I'm given a table, each input beyond my working range gives exactly the value that I named
    for its side, in the formula and the C. If I named none, it gives the nearer end's output.
11. No input at all gives an output outside my limits, in the formula or the C. No output is clamped
    to achieve this, and the limits change neither the curve nor the allowed error.
12. No part of a number that I gave, and no option, is dropped without a refusal.

## Other rules
### Reading a job
- The input may not have more bits than the width.
- A number has at most 5,000 digits, and an exponent from -999 to 999. Its refusal names its option
  or line, and the limit that it broke.
- A whole number is written in digits, with a sign if need be, so `1e3` and `5.0` are refused. Zeros
  in front don't count toward its digits. If it breaks a limit, that's added in brackets to the
  usual refusal.
- Points may lie between or beyond the inputs. Their lines end with LF, CR LF or a lone CR, and a
  heading that isn't a comment is refused. Points that don't cover the working range are told it.

### The table
- An error of exactly the limit passes. A limit below 0.5 often allows no table.
- The search uses the room that `--inputs`, `--zone` and `--outputs` give. Where the allowed error
  leaves room, the entries move so that the output keeps its direction at a step.
- Every layout starts at the working range's first input, and no segment starts after its last. A
  crowded table stores real inputs, in the type that `--bits` calls for.
- An even table of one segment takes the shortest step that covers the working range and was found
  to pass.
- The size leaves out code, and so the working range's ends and the values of `--below` and
  `--above`. A large table is neither refused nor warned of, since its size is printed.

### The report and the C
- A table with an entry for every input in the working range counts as an even one. The comparison
  has no crowded row if none was found, as when one step overflows the width.
- "The output never falls." is printed just when no value of the curve in the working range is below
  the one before, and no output is, at any input. "The output never rises." goes the same way.
- "All N inputs were checked" counts every input that `--bits` allows. The values of `--below` and
  `--above` count in the outputs' range, but not in any error.
- A zone's line gives its own error, even where a tighter zone overlaps it.
- Numbers are shown to four places, and errors are rounded up, allowed ones too.
- With `--inputs A..B`, the formula has one form for every range: it clamps x and subtracts A, even
  if A is 0. A, B and the indexes are unsigned, like x. The C leaves out a step that could do
  nothing.
- A crowded table doesn't store its last entry's place, so its last row has no input.

### Refusals
- When no table can pass, a `--below` or `--above` that's outside `--outputs` is told first. Next is
  an input at fault, and then a value that's against the direction, with the number that it may not
  pass. The refusal of a value names its option and no input.
- If all of an input's close enough whole numbers are outside `--outputs`, the refusal names those
  limits, even if the numbers are outside the width too. If the input has none and is in a zone, the
  hint names `--zone`.
- Where four places aren't exact, a refusal says "just over" or "just under" first, by the side that
  the true value is on: 2/3 is "just under 0.6667". That goes for a repeated input as well as the
  curve's value, but not for the report or the C.
