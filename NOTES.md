# Notes

## Open questions about the spec
- **How may an output overlap an input that it overwrites?** The spec doesn't say. A step that works
  in place expects both at one address, and a shifted overlap could destroy bytes that it hasn't
  read yet. So the two either start at the same offset or don't overlap at all.
- **What if an output may overwrite an input that a later step still needs?** The list contradicts
  itself, so it's refused. It's also refused if the input ends before the output's first step, since
  one of the two lifetimes is then probably wrong.
- **Does the lower bound count padding for alignment?** Here it doesn't: it's the bytes alive at the
  busiest step, less what overwriting can save there. So a plan that can't be beaten may still be
  above the bound, and isn't called optimal.

## Rules that must always hold
1. Two buffers that are alive at the same step never share a byte, unless I said that one may
   overwrite the other.
2. Every offset meets its alignment, and every buffer lies inside the region.
3. The plan that I get is the smallest one that was tried.
4. A plan is called optimal only when it meets the lower bound.
5. No plan can be smaller than the lower bound.
6. The patterned run passes a sound plan, and tells me if one buffer damages another.
