# Notes

## Rules that must always hold
1. Two buffers that are alive at the same step never share a byte, unless I said that one may
   overwrite the other, and both start at the same offset.
2. Every offset meets its alignment, every buffer lies inside the region, and a pinned buffer is at
   the offset that I gave it.
3. The plan that I get is the smallest one that was tried, and all of those keep rules 1 and 2.
4. A plan is called optimal exactly when its size equals the lower bound.
5. The lower bound is the highest of all steps' loads and all pinned buffers' ends, and belongs to
   the step or the buffer that's named. No plan that keeps rules 1 and 2 is smaller, however it was
   found.
6. With `--fit N`, the command only succeeds if every buffer ends at or below N, and a fit is only
   called impossible if no plan that keeps rules 1 and 2 fits.
7. The patterned run passes a sound plan, and tells me if one buffer damages another.
8. With `--base`, each printed address is the base plus the buffer's offset in the chosen plan, and
   is a multiple of the buffer's alignment. A base that misses any alignment is refused, even an
   empty buffer's.
9. No plan is printed for a list with no buffer, or with one that a comment hides behind a CR,
   U+2028, U+2029, U+0085, a form feed or a vertical tab.
10. At the default effort, a lone chain among pins never gets more bytes than it needs at one shared
    offset.

## Other rules
### The list
- A list may begin with a byte order mark, and tabs count as spaces.
- A name is one word without `#` or control characters, and no two buffers have the same one. Every
  word after `overwrites` is a name, even `at`.
- Steps are whole numbers from 0, and may have gaps. Buffers may be listed in any order.
- An alignment is any whole number from 1, and not only a power of two.
- A buffer may have size 0. It gets offset 0, and overlaps nothing.
- All sizes and alignments, with the highest pinned offset, may come to 2^60 bytes, so that no
  offset overflows.
- An output may name several inputs, and several outputs may name one input. A plan pairs each with
  at most one, and needn't pair it at all.
- A list is refused if an input that's named doesn't end at its output's first step, or if a buffer
  that lives for one step may both overwrite and be overwritten.
- Of several mistakes, one that shows as the lines are read in order is named first, then one in an
  output's inputs, and then pins that overlap.
- If two pinned buffers overlap, the message begins with the one listed later, and gives the first
  step at which both are alive. Of several such pairs, any one may be named.
- Rule 9's characters are refused in two ways. A CR is refused between two words anywhere in a line,
  and there anything but a space, a tab, a CR or a form feed makes a word. The other five are
  refused in a comment, if anything follows but more of them, a space, a tab or a CR. That message
  names the first of them.

### The lower bound
- A step's load is the highest of its loads for the units of 1, 2, 4 or any higher power of two
  bytes. For one unit:
  1. Take the buffers that are alive at the step and whose alignment is a multiple of the unit.
  2. Add up their sizes, each rounded up to a whole number of units. A size of 0 stays 0.
  3. Subtract what overwriting can save among them, by their rounded sizes. That's the smaller of
     two totals: if each output got its best input, and if each input got its best output.
  4. Subtract the most that rounding added to any one of them.
- Of equally busy steps at which a buffer is alive, the earliest is named, even if no buffer starts
  there. Of equal pinned ends, the first listed is named.

### The plan
- A greedy order counts no padding when it goes by how busy a step is. It takes the unpinned buffers
  in the order that they'd have if nothing were pinned.
- Whole chains aren't tried if the searches came within 5% of the bound and more than 1,000 unpinned
  buffers have no unpinned input to overwrite.
- Of equal plans, the one listed first under `tried` is chosen.

### The options and the run
- A base has no sign, space or `_`, and its prefix is `0x` and not `0X`. Without the prefix it's
  decimal, even with leading zeros. Only the base is limited to 2^60, so an address may be higher.
- A base is held against the alignments once the list has been accepted, and before any planning.
  The message names the buffer with the largest alignment that it misses, the first listed of
  equals.
- The line `alive at step` has every buffer that's alive there, even one that's empty, pinned or
  overwritten. Equal sizes are in the order of the list.
- The run has no time limit. It's sure to notice any overlap in a list of up to 256 buffers. In a
  longer one, patterns can agree on an overlap of fewer than 8 bytes, but the check before the run
  still refuses such a plan.
