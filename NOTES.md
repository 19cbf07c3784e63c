# Notes

## Open questions about the spec
- **How may an output overlap an input that it overwrites?** The spec doesn't say. A step that works
  in place expects both at one address, and a shifted overlap could destroy bytes that it hasn't
  read yet. So the two either start at the same offset or don't overlap at all.
- **What if an output may overwrite an input that a later step still needs?** The list contradicts
  itself, so it's refused. It's also refused if the input ends before the output's first step, since
  one of the two lifetimes is then probably wrong.
- **Does the lower bound count padding for alignment?** Here it doesn't: it's the bytes alive at the
  busiest step, less what overwriting can save there. So a plan that can't be beaten may still be
  above the bound, and isn't called optimal. Two buffers of 3 bytes with an alignment of 4 need 7
  bytes, and the bound is 6. Counting padding would raise some bounds, and end searches sooner.
- **Should the bound work out the best pairing of a step's outputs with its inputs?** Here it
  doesn't. Where they compete, it may assume a larger saving than any pairing gives, so it's never
  too high, but it can be too low and name the wrong step. Take six buffers of 100 bytes: `a`, `b`
  and `c` live for steps 0 and 1, and `x`, `y` and `z` for 1 and 2. If `x` and `y` may overwrite
  `a`, and `z` may overwrite `b` or `c`, step 1 needs 400 bytes. The bound is 300 at step 0, so the
  best plan is reported as 33% above it. The alternative is a weighted matching at each step.

## Rules that must always hold
1. Two buffers that are alive at the same step never share a byte, unless I said that one may
   overwrite the other.
2. Every offset meets its alignment, and every buffer lies inside the region.
3. The plan that I get is the smallest one that was tried, and all of those keep rules 1 and 2.
4. A plan is called optimal only when it meets the lower bound.
5. No plan can be smaller than the lower bound.
6. The patterned run passes a sound plan, and tells me if one buffer damages another.

## Other rules
- An alignment is any whole number from 1, and not only a power of two. Offsets count from the start
  of the region, so the region itself has to meet every alignment.
- A buffer may have size 0. It gets offset 0, and overlaps nothing.
- Steps are whole numbers from 0, and may have gaps. Buffers may be listed in any order.
- Lines end in LF or CR LF. A line with a CR between two words is refused, even in a comment.
- A name is one word without `#` or control characters, and no two buffers have the same one.
- All sizes and alignments together may come to 2^60 bytes, so that no offset overflows.
- An output may name several inputs, and several outputs may name one input, but a plan pairs each
  with at most one. Permission to overwrite doesn't oblige the plan to.
- A buffer that lives for one step can't both overwrite and be overwritten.
- The same list and effort always give the same plan. Of equal plans, the one listed first under
  `tried` is chosen, and of equally busy steps, the earliest is named.
- The run is sure to notice any overlap in a list of up to 256 buffers. In a longer one, patterns can
  agree on an overlap of fewer than 8 bytes. The check before the run still refuses such a plan.
