# Reviews

## 2027-01-07, of 1cb3eb4
**No bug found.**

### Tried
- 18,000 random lists of 1 to 300 buffers, through the built command and a separate checker of the
  table, the verdict, the `fit:` line, the run's count and the exit code. They mixed pins, competing
  overwrites, empty buffers, odd alignments, sizes around 4 GB, steps up to 2^63 - 1 and `--base`.
- 4,000 lists of 2 to 5 buffers against a search of every offset. No plan that was called optimal
  could be beaten. Five others could (see 1 below).
- The time on 34 awkward shapes, such as staircases of pins and thousands of inputs to one output.
  The slowest took 2.3 s with about 5,000 buffers, and 13 s with 20,000. About 1,000 random shapes
  of up to 9,000 buffers each took under 3.5 s.
- Odd names and spaces, CRs, the edges of `--base` and `--fit`, a list given twice or through a link,
  a full or closed output, the program piped into itself, and one core against four.
- README.md's four examples of plans that miss the bound, which give the numbers that it says.

### For the owner to decide
None of these breaks a rule in SPEC.md, README.md or NOTES.md. The worst is first.

1. **Three buffers can get twice the bytes that they need, at any effort tried.**

       header  100      4   0  0  at 0
       in      1000000  4   0  1
       out     1000000  64  1  2  overwrites in

   The plan takes 2000000 bytes, even with `--effort 1000`, and `--fit 1048576` says "not found" and
   exits with 5. But `in` and `out` can both lie at 128, which takes 1000128: the command accepts
   that plan if `in` is pinned there, and finds it if `in` is aligned to 64. It doesn't call its own
   plan optimal, and NOTES.md says that a plan needn't use a permission to overwrite. Still, a user
   may conclude that a pipeline doesn't fit when it does. Should it find this plan?
2. **A range that's reserved as README.md says is given away once the pipeline grows.** With
   `mailbox 4096 1 0 9 at 4096`, add `a 4096 1 10 10` and `b 4096 1 10 10`. Then `b` goes at 4096, on
   the mailbox, with no warning. That's what the list says, but it's an easy slip. Should README.md
   advise a last step that's far in the future?
3. **The run has no time limit, and shows no progress.** One buffer of 2^40 bytes took 7 s. One of
   2^50, as from a mistyped size, was stopped after 20 s, and at that rate needs two hours on all four
   cores. The plan is printed first, and `--no-run` skips the run.
4. **A base is refused for any alignment that it misses** (the open question in NOTES.md). So
   `--base 0x20000000` can't be used with a buffer that's aligned to 12, and `--base 16` can't with
   an empty one that's aligned to 64. No misaligned address was ever printed.
5. **Time grows faster than the list, far beyond the spec's thousands.** A chain of lines
   `bN 100 4 N N+1` takes 2 s for 100,000 buffers, and 46 s for 400,000.
