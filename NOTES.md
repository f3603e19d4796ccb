# Notes

## Open questions about the spec
- **What does "smallest" count?** Taken as bytes of table data. A crowded table pays for its
  breakpoints as well as its values, so it can lose with fewer entries. Code size isn't counted.
- **Can the input be signed?** Taken as no: it runs from 0 to 2^bits - 1.
- **What is the curve between calibration points, and beyond them?** Taken as straight lines between
  them, and nothing beyond: points that don't cover every input are refused.
- **Is "the chosen width" signed?** Taken as yes, since the step between two entries can be
  negative. So outputs above 32,767 need a width of 32 bits or more.

## Rules that must always hold
1. A table that I'm given is within my allowed error at every input, in the integer arithmetic that
   is stated with it.
2. No intermediate value overflows the width that I chose, at any input.
3. If my curve only rises, the table's output never falls. If it only falls, the output never rises.
4. No input has a larger error than the one that I'm told is the worst.
5. I get the smallest of the passing tables that were found, and I'm told that there's no table only
   when none could pass.
6. The table that is printed is the table that was checked.
