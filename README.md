# bufplan
bufplan is for the author of an image pipeline, or of any program that knows all its temporary
buffers before it starts. You list each buffer's size, alignment and lifetime, and it gives each a
fixed offset, so that they all fit one small region. Buffers that are never alive together can share
bytes.

It tries six greedy orders, improves the best with a bounded search, and prints the offsets beside
the lower bound that the busiest step or a pinned buffer sets. Then it runs the plan: it fills each
buffer with its own pattern at its first step, and reads that back at its last.

## Running it
From the top of this project, build the command and plan the example:

    stet build -o tmp/bufplan
    tmp/bufplan examples/sharpen.txt

The list comes from the file, or from standard input. It has a line for each buffer,
`NAME SIZE ALIGNMENT FIRST LAST [at OFFSET] [overwrites INPUT...]`, and `#` starts a comment:

    # Develops and sharpens a 1920 x 1080 photo.
    # name      size     align first last
    raw         4147200  64    0     1
    rgb         6220800  64    1     5
    luma        2073600  64    2     4
    blurred     2073600  64    3     4
    detail      2073600  64    4     5    overwrites luma blurred
    sharpened   6220800  64    5     7    overwrites rgb
    histogram   1024     4     6     7
    toned       6220800  64    7     8    overwrites sharpened
    thumbnail   388800   16    8     9

Sizes are in bytes. A buffer is alive from its first step to its last, including both. An output may
overwrite an input whose last step is the output's first, and then the two start at the same offset.
Offsets count from the start of the region, so the region itself has to meet every alignment.

The command prints this. The table's last column says where an output overwrites an input:

    buffer      offset     size  align  first  last  overwrites
    raw        6220800  4147200     64      0     1
    rgb              0  6220800     64      1     5
    luma       6220800  2073600     64      2     4
    blurred    8294400  2073600     64      3     4
    detail     6220800  2073600     64      4     5  luma
    sharpened        0  6220800     64      5     7  rgb
    histogram  6220800     1024      4      6     7
    toned            0  6220800     64      7     8  sharpened
    thumbnail  6220800   388800     16      8     9

    tried                     bytes
    largest first          10368000
    longest life first     10368000
    most byte-steps first  10368000
    busiest step first     10368000
    earliest first         10368000
    bottom up              10368000

    lower bound: 10368000 bytes, at step 1
    plan: 10368000 bytes (largest first), optimal
    run: passed, 29420224 bytes written and read back

- `--base ADDRESS` prints addresses in place of offsets, for a region that starts there.
- `--effort N` sets how long to search if no greedy order meets the bound. The default is 10, which
  takes up to two or three seconds on four cores, or nearly four on an awkward list, and 0 skips the
  search. A search stops early when it meets the bound. A higher effort can give a larger plan,
  because a longer search may keep whole chains from being used (see Chains).
- `--fit N` says whether the plan fits a region of N bytes.
- `--no-run` skips the patterned run, whose time grows with the buffers' total size.

It exits with 1 for a mistake in the list, 2 for a wrong option or a file that can't be read, 3 if
output was lost, 4 if the run found damage, and otherwise 5 if the plan doesn't fit.

A list with no buffers is a mistake, even if it has comments. But a list that's cut short can't be
told from a shorter one, and its last line needs no LF. So if a program writes the list, check that
program's exit code too.

Lines end in LF or CR LF. Some editors also start a new line at CR, U+2028, U+2029, U+0085, a form
feed or a vertical tab. A comment in which a word follows one of those is a mistake, since it could
hide a buffer.

## Pins
`at OFFSET` pins a buffer, as when a camera can only write to one place. It holds those bytes only
while it's alive, so others may lie below it, and use its bytes before and after. It may overwrite
or be overwritten like any other buffer. Each greedy order places the pinned buffers first, and the
search only moves the others.

    raw         4147200  64    0     1    at 0

With that line, the example above still takes 10368000 bytes.

To reserve a range, pin a buffer there that lives from step 0 to a step far in the future. Don't
end it at the pipeline's present last step, or a buffer that you later add after that step can land
on it. This keeps the others off bytes 4096 to 8191:

    mailbox     4096     1     0     1000000000    at 4096

Pinning every buffer checks a plan that already exists. A list is refused if a pinned offset isn't a
multiple of its alignment, if an empty buffer is pinned anywhere but at 0, or if two pinned buffers
overlap where they may not: `line 2: out overlaps in at step 3`.

## Chains
A *chain* is a run of unpinned buffers in which each may overwrite the one before. The greedy orders
and the searches place a buffer at a time, so a small pin can split a chain and double its bytes.
So after the searches, it also places each chain whole, at the lowest offset that suits all its
buffers, largest chain first. If that beats them, they start again from there, and their lines under
`tried` show the gain.

A list with one chain, of any length, and otherwise only pins never gets more bytes than it needs
with the whole chain at one offset, unless `--effort` is 0. Chains in a larger pipeline often gain
too, but nothing is promised for those.

## Fitting a region
`--fit N` takes a size from 0 to 2^60, and changes no plan. It adds one of these after the `plan:`
line:

- `fit: yes, with 24 bytes to spare`, if the plan takes at most N bytes.
- `fit: impossible, the bound is 56 bytes over`, if the bound is above N, so that no plan fits.
- `fit: not found, the plan is 8 bytes over`, otherwise. A plan that fits may or may not exist.

A plan that doesn't fit is still printed and run. If the bound names a step, the next line shows
what to shrink, largest first: `alive at step 2: c 228, b 100, a 100`.

## Addresses
`--base ADDRESS` says where the region starts, as a whole number from 0 to 2^60, in decimal or as
`0x` and hexadecimal digits. The table then gives each buffer's address, which is the base plus its
offset:

    tmp/bufplan --base 0x20000000 examples/sharpen.txt

    buffer        address     size  align  first  last  overwrites
    raw        0x205eec00  4147200     64      0     1
    rgb        0x20000000  6220800     64      1     5
    luma       0x205eec00  2073600     64      2     4
    blurred    0x207e9000  2073600     64      3     4
    detail     0x205eec00  2073600     64      4     5  luma
    sharpened  0x20000000  6220800     64      5     7  rgb
    histogram  0x205eec00     1024      4      6     7
    toned      0x20000000  6220800     64      7     8  sharpened
    thumbnail  0x205eec00   388800     16      8     9

The plan and the other lines stay the same, and messages still give offsets. `at OFFSET` still
counts from the region's start, and `--fit N` is still the region's size.

The base has to be a multiple of every buffer's alignment, or that buffer's address would be
misaligned. Any other base is a wrong option, and no plan is printed:
`--base 0x20000010 isn't a multiple of 64, the alignment of raw`.

## The lower bound
The bound is the load of the busiest step: the bytes alive there, less what overwriting can save,
plus padding that no plan can avoid. Three buffers of 100 bytes, aligned to 64 and alive together,
need 128 + 128 + 100 = 356 bytes, since only the topmost needs no padding after it. Padding is
counted for one unit at a time (1, 2, 4, 8… bytes), among the buffers whose alignment is a multiple
of it, and the highest result counts. NOTES.md has the exact rule.

If a pinned buffer ends above every step's load, the highest such end is the bound instead:
`lower bound: 96 bytes, at the end of shown`.

A plan that can't be beaten may still be above the bound, and then it isn't called optimal:
- **Holes that pins force.** The bound doesn't count them. If 10 bytes are pinned at 50, a buffer of
  90 that's alive with them can't fit below, so they need 150, and the bound is 100.
- **Mixed alignments.** A less aligned buffer is taken to fit in the others' padding, even if it's
  too large. Two buffers of 3 bytes aligned to 4, and one of 2 aligned to 1, need 9 bytes, and the
  bound is 8.
- **Alignments that aren't powers of two.** An alignment of 12 counts only as one of 4. Two such
  buffers of 5 bytes need 17, and the bound is 13.
- **Outputs that compete for inputs.** The bound may assume a larger saving than any pairing gives.
  If `x` and `y` may overwrite `a`, and `z` may overwrite `b` or `c`, and each has 100 bytes, they
  need 400, and the bound is 300.
- **Buffers that can't lie where the bound assumes.** It looks at each step alone, but a buffer
  keeps one offset for its whole life, which can force a hole. And the buffer with the most padding
  may be unable to go on top, as when a larger output overwrites it.

## Speed
On four cores with AVX-512, an image pipeline of 20,000 buffers that add up to 30 GB is planned and
run in about 0.4 s and 13 MB. test/image_pipeline.awk prints that list.

The planner looks at 16 buffers at a time if the region is under 4 GB, at most 128 are alive at once
(as few as 64 in a short list), at most 32 are pinned, and none may overwrite or be overwritten by
more than 32 in all. Otherwise it uses sorted lists, which take about two seconds for thousands of
buffers, and nearly four on the most awkward lists that were tried.

A search ends early if its moves are unusually costly. That happens where a few buffers outlive
thousands of others, above all if pins or alignments hold those at many different offsets, and where
outputs may each overwrite hundreds of inputs. It's decided by counting and not by the clock, so the
same list and effort always give the same plan. Unless a search ends early like that, the plan is
the same on sorted lists as with 16 buffers at a time.

Pins are slowest when thousands follow one another in time, each at its own offset, and other
buffers outlive them all. With 50 of those, 5,000 such pins take about 2 s, and 20,000 about 16 s.
That's the staircase of pins in test/large.sh, enlarged. Even `--effort 0` takes about 12 s on it.

## What's proved and what's only tested
The proofs start from the buffers as they were read, and stop short of the printed text. So it's
only tested that the buffers are those of your list, and that what's printed is what was worked out.
It's also only tested that the program never panics or hangs.

### The spec's rules
1. **Buffers that are alive at the same step never overlap, unless you allowed it.** Then the two
   start at the same offset, and it's proved that the input is at its last step and the output at
   its first.
2. **Every offset meets its alignment.** Every buffer also lies inside the region, and a pinned one
   is at its pin.
3. **The chosen plan is the smallest one tried.** It's proved to be one of those under `tried`, and
   that none of them is smaller. Unless it's called optimal, a much smaller plan may still exist.
4. **A plan is only called optimal if it meets the lower bound.** It's proved to be called optimal
   exactly then, and that no sound plan is smaller than the bound, however it was found.

A plan that keeps rules 1 and 2 is *sound*. Those two are checked on every run, for each plan under
`tried`, before anything is printed. The check is proved to accept exactly the sound plans. If a
plan failed it, the program would panic and print no plan. That none ever fails it is only tested.

### The rest
**The list.** It's proved that no plan is printed for a list with no buffers, which exits with 1. A
list is proved to be refused if two pins overlap, if an input doesn't end at its output's first
step, or if a buffer may both overwrite and be overwritten at one step. Two pins that are found to
overlap really do, first at the step that's given. The other mistakes are only tested, such as a
comment that could hide a buffer. So are the line that's named, and that a correct list is accepted.

**The lower bound.** It's proved to be the highest of all steps' loads and all pinned buffers' ends,
and to belong to the step or the buffer that's named, with ties settled as NOTES.md says.

**The greedy orders.** Given an order that has every buffer, a greedy plan is proved to put each at
its pin, or else as low as it fits at its turn. That holds on sorted lists and with 16 buffers at a
time. Making the six orders is only tested.

**The search and the chains.** These are only tested, apart from the check of their plans. The tests
cover that a search improves a plan, never makes it larger, stops at the bound, and makes the same
moves on sorted lists as with 16 buffers at a time. The promise for a lone chain is tested against
every offset for chains of up to 60 buffers, and on one chain of 50,000.

**`--fit N`.** It's proved that the answer is "yes" exactly when the plan takes at most N bytes, and
only "impossible" if no sound plan fits. It's also proved that the command only exits with 0 if
every buffer ends at or below N. The numbers in the `fit:` line, the list of what's alive and the
exit code 5 are only tested.

**`--base`.** It's proved that a plan is only printed if every address is aligned, and that a base
is only called misaligned if every sound plan would have a misaligned address. An address's text is
proved to read back as the base plus the offset. Reading the base, putting the addresses in the
table and the message for a refused base are only tested.

**The patterned run.** It's proved to pass exactly when its writes and reads, done a byte at a time,
would find no damage, and the first 256 buffers' patterns are proved to differ at every address.
That those writes and reads are the right ones for the plan is only tested, as are the damage that's
named and the bytes that are counted. It's proved that "run: passed" only follows a run that passed,
and that the exit code is 4 after damage, and 3 if printing fails.

**Speed.** This is only tested. The searches and the greedy orders are held to time limits on lists
of many shapes, and test/large.sh times the built command on 5,000 to 500,000 buffers. The fast code
for the reader, the orders, the bound, the run and the table is compared with slow, plain versions.

The claims stand beside the code, and their lemmas are in src/proofs/. The tests of the whole
command are in src/main.tests and src/command/. To check everything, run `stet prove --thorough` and
then `stet test --thorough --scripts`. Without `--thorough`, the scripts get a build that's too slow
for their time limits.
