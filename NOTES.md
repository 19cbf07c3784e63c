# Notes

## Open questions about the spec
- What should `--base` do if the base isn't a multiple of some buffer's alignment? The ticket allows
  any base up to 2^60, but that buffer's address would be misaligned, and it's meant to be copied
  into firmware. So such a base is refused (rule 10), even if the buffer is empty. The other choice
  is to pad the region's start, which would change the plan and what a pin means.

## Rules that must always hold
1. Two buffers that are alive at the same step never share a byte, unless I said that one may
   overwrite the other.
2. Every offset meets its alignment, and every buffer lies inside the region.
3. A pinned buffer is at the offset that I gave it.
4. The plan that I get is the smallest one that was tried, and all of those keep rules 1 to 3.
5. A plan is called optimal exactly when its size equals the lower bound.
6. No plan that keeps rules 1 to 3 is smaller than the lower bound, however it was found. So a fit
   is only called impossible if no such plan fits.
7. The bound is the load of the step or the end of the pinned buffer that's named. No step has a
   higher load, and no pinned buffer has a higher end.
8. With `--fit N`, the command only succeeds if every buffer ends at or below N.
9. The patterned run passes a sound plan, and tells me if one buffer damages another.
10. With `--base`, each printed address is the base plus the buffer's offset in the chosen plan, and
    is a multiple of the buffer's alignment. A base is refused if that can't be so.
11. No plan is printed for a list with no buffer, or with one that a comment hides behind a CR,
    U+2028, U+2029, U+0085, a form feed or a vertical tab.
12. At the default effort, a lone chain among pins never gets more bytes than it needs at one shared
    offset.

## Other rules
- A step's load is the highest of its loads for the units of 1, 2, 4 or any higher power of two
  bytes. For one unit:
  1. Take the buffers that are alive at the step and whose alignment is a multiple of the unit. So
     an alignment of 12 counts for the units 1, 2 and 4.
  2. Add up their sizes, each rounded up to a whole number of units. A size of 0 stays 0.
  3. Subtract what overwriting can save between two of them, by their rounded sizes.
  4. Subtract the most that rounding added to any one of them.
- The bound doesn't look for the best pairing where outputs compete for inputs. The saving is the
  smaller of two totals: if each output got its best input, and if each input got its best output.
- The busiest step may be one at which no buffer starts. Of equally busy steps at which a buffer is
  alive, the earliest is named.
- A pinned buffer's end is only named if it's above every step's load. Of equal ends, the first
  listed is named.
- The greedy orders that go by how busy a step is count no padding: they use the unit of 1.
- Each greedy order places the pinned buffers first. The others keep the order that they'd have if
  nothing were pinned.
- An output overlaps an input that it overwrites only at the same offset.
- A list is refused if such an input doesn't end at the output's first step.
- An alignment is any whole number from 1, and not only a power of two. Offsets count from the start
  of the region, so the region itself has to meet every alignment.
- A buffer may have size 0. It gets offset 0, can't be pinned elsewhere, and overlaps nothing.
- `at OFFSET` comes before `overwrites`. Every word after `overwrites` is a name, even `at`.
- A list is refused if a pinned offset isn't a multiple of its buffer's alignment, or if two pinned
  buffers break rule 1. That message begins with the one listed later, and gives the first step at
  which both are alive. Of several such pairs, any one may be named.
- Steps are whole numbers from 0, and may have gaps. Buffers may be listed in any order.
- Lines end in LF or CR LF. A line with a CR between two words is refused, even in a comment.
  There, anything but a space, a tab, a CR or a form feed makes a word.
- A comment is refused if a word follows one of rule 11's other characters, and the message names
  the first of them. Anything but those, a space, a tab or a CR makes a word, even another `#`.
- A name is one word without `#` or control characters, and no two buffers have the same one.
- All sizes and alignments, with the highest pinned offset, may come to 2^60 bytes, so that no
  offset overflows.
- An output may name several inputs, and several outputs may name one input, but a plan pairs each
  with at most one. Permission to overwrite doesn't oblige the plan to.
- A buffer that lives for one step can't both overwrite and be overwritten.
- Whole chains only replace the searches' plans if they beat all four, so they never make a plan
  larger. They aren't tried if the searches came within 5% of the bound and more than 1,000 unpinned
  buffers have no unpinned input to overwrite.
  So a higher effort can give a larger plan, if only the shorter searches give way to whole chains.
- The same list and effort always give the same plan. Of equal plans, the one listed first under
  `tried` is chosen.
- `--fit` changes no plan, so a search doesn't stop early because its plan fits.
- `--base` changes no plan. A base has no sign, space or `_`, and its prefix is `0x` and not `0X`.
  Without the prefix it's decimal, even with leading zeros.
- Only the base is limited to 2^60, so an address may be higher.
- A base is held against the alignments once the list has been accepted, and before any planning.
  The message names the buffer with the largest alignment that it misses, the first listed of equals.
- Messages give offsets, in decimal, even with `--base`.
- The line `alive at step` has every buffer that's alive there, even one that's empty, pinned or
  overwritten. The largest comes first, and equal sizes are in the order of the list.
- The run is sure to notice any overlap in a list of up to 256 buffers. In a longer one, patterns
  can agree on an overlap of fewer than 8 bytes. The check before the run still refuses such a plan.
- The run has no time limit.
