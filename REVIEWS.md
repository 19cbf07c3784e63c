# Reviews

## 2027-01-07, of 1cb3eb4
**No bug found.**

### Tried
- 18,000 random lists of 1 to 300 buffers, through the built command and a separate checker of the
  table, the verdict, the `fit:` line, the run's count and the exit code. They mixed pins, competing
  overwrites, empty buffers, odd alignments, sizes around 4 GB, steps up to 2^63 - 1 and `--base`.
- 4,000 lists of 2 to 5 buffers against a search of every offset. No plan that was called optimal
  could be beaten. Five others could (see 1 below).
- The time on 34 awkward shapes, such as staircases of pins and thousands of inputs to one output.
  The slowest took 2.3 s with about 5,000 buffers, and 13 s with 20,000. About 1,000 random shapes
  of up to 9,000 buffers each took under 3.5 s.
- Odd names and spaces, CRs, the edges of `--base` and `--fit`, a list given twice or through a link,
  a full or closed output, the program piped into itself, and one core against four.
- README.md's four examples of plans that miss the bound, which give the numbers that it says.

### For the owner to decide
None of these breaks a rule in SPEC.md, README.md or NOTES.md. The worst is first.

1. **Three buffers can get twice the bytes that they need, at any effort tried.**

       header  100      4   0  0  at 0
       in      1000000  4   0  1
       out     1000000  64  1  2  overwrites in

   The plan takes 2000000 bytes, even with `--effort 1000`, and `--fit 1048576` says "not found" and
   exits with 5. But `in` and `out` can both lie at 128, which takes 1000128: the command accepts
   that plan if `in` is pinned there, and finds it if `in` is aligned to 64. It doesn't call its own
   plan optimal, and NOTES.md says that a plan needn't use a permission to overwrite. Still, a user
   may conclude that a pipeline doesn't fit when it does. Should it find this plan?
2. **A range that's reserved as README.md says is given away once the pipeline grows.** With
   `mailbox 4096 1 0 9 at 4096`, add `a 4096 1 10 10` and `b 4096 1 10 10`. Then `b` goes at 4096, on
   the mailbox, with no warning. That's what the list says, but it's an easy slip. Should README.md
   advise a last step that's far in the future?
3. **The run has no time limit, and shows no progress.** One buffer of 2^40 bytes took 7 s. One of
   2^50, as from a mistyped size, was stopped after 20 s, and at that rate needs two hours on all four
   cores. The plan is printed first, and `--no-run` skips the run.
4. **A base is refused for any alignment that it misses** (the open question in NOTES.md). So
   `--base 0x20000000` can't be used with a buffer that's aligned to 12, and `--base 16` can't with
   an empty one that's aligned to 64. No misaligned address was ever printed.
5. **Time grows faster than the list, far beyond the spec's thousands.** A chain of lines
   `bN 100 4 N N+1` takes 2 s for 100,000 buffers, and 46 s for 400,000.

## 2027-01-07, a second review, of 5972344
**One bug, in the search's time, and only on unusual lists.** No wrong plan was found.

### Bug: the default search can take 14 to 55 s on about 5,200 buffers
README.md and `--help` say that the default effort "takes up to two or three seconds", and SPEC.md
asks for thousands of buffers in seconds. So each of these lists should take about 3 s at most. The
times are on four idle cores with AVX-512. With `--effort 0`, each takes under 0.1 s.

1. Many empty buffers, as from stages that are switched off, with 32 pins and one wide step:

       awk 'BEGIN {
         for (i = 0; i < 5000; i++) print "off" i, 0, 64, i, i
         for (i = 0; i < 200; i++) print "tile" i, 8, 1, 5001, 5001
         for (i = 0; i < 2; i++) print "table" i, 8192, 64, 0, 5000
         for (i = 0; i < 32; i++) print "dma" i, 4096, 64, 4999 - 100 * i, 4999 - 100 * i, "at", 4096 * i
       }' | tmp/bufplan

   This takes **14 s**, and the search improves nothing. It takes 0.9 s with 33 pins in place of 32,
   0.1 s without the tiles, and 2.5 s if the empty buffers have 64 bytes. A similar list with no
   tiles, but with sizes and alignments of tens of GB, took 42 s under `--no-run`.
2. Thousands of different alignments. A user is less likely to have this, though NOTES.md allows it:

       awk 'BEGIN {
         print "frame", 2^26, 1, 0, 5000, "at", 0
         for (i = 0; i < 5000; i++) print "b" i, 4096, 2^26 + i * 617 % 5000 * 4096, i, i
         for (i = 0; i < 200; i++) print "tile" i, 8, 1, 5001, 5001
         for (i = 0; i < 3; i++) print "table" i, 8192 + i, 1, 0, 5000
       }' | tmp/bufplan

   This takes **55 s**. Without the tiles, which share no step with the rest, it finds a plan of the
   same size in 1.5 s. With 1,000 `b` buffers in place of 5,000, it still takes 18 s.

### Tried
- About 1,600 random lists of 6 to 600 buffers, with many ties, of which 900 reached the search:
  - Multiplying sizes, alignments and pins by 2^32 multiplied each offset by the same, so rows and
    sorted lists agree through the built command.
  - Doubling the effort, with the steps moved up by 2^62, never gave a larger plan.
  - Pinning every buffer where it was printed gave the same table back.
- 20 of the searched lists under valgrind, which has no AVX-512: the same output, and no memory error.
- 60 lists of 10 to 5,000 buffers that were cut from a full region, so that the best plan is known.
  The bound was always exact (see 3 below for the plans).
- 150 small image-like pipelines, with and without permission to overwrite, which never made a plan
  larger. 40 of them, repeated 200 times in a row, needed no more bytes than one copy.
- Standard input that's closed, a folder, or a non-blocking pipe that pauses in a line, and a slow
  non-blocking output. UTF-16, joined files with byte order marks, and a file name that isn't UTF-8.
  Options that are repeated, shortened or given numbers in other notations.

### For the owner to decide
None of these breaks a stated rule. The five of the review above still stand.

1. **A list that's empty or cut short passes.** If the program that writes the list fails, as in
   `false | tmp/bufplan --fit 1024`, the answer is "optimal", "fit: yes" and exit 0. If the last line
   `lut 100 4 0 12` loses its last two bytes, `lut` is read as ending at step 1, and shares its bytes
   with a buffer at step 5. Should an empty list, or a last line with no LF, get a warning?
2. **A comment can hide a buffer.** `# inputs`, then U+2028, then `a 8 1 0 1` is one comment, so `a`
   is left out with no warning, though some editors show two lines. So it is with U+0085, a form feed
   and a vertical tab. A CR in that place is refused for just this reason. Should these be too?
3. **A large, tightly packed list can get a third more than it needs.** Of the lists that were cut
   from a full region, all with up to 30 buffers got the best plan. None with 1,000 or 5,000 did, and
   the worst were 27% and 33% over. The command does print how far above the bound it is.
