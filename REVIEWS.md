# Reviews

## 2027-01-08, at bdfd2d5

### What was tried
- 30,000 generated sources against a separate scan, in all four ways to draw: eight delimiters and near
  misses, headers, false minimums, reaches from 0, widths up to 200, tight and exact budgets, and
  replies in random order, oldest first and newest first. Only the bug below turned up.
- Sources of 2^56 bytes, widths up to a million, and a million lines of a real file. Time grew with the
  number of reads. Over 4,000 seeds, eight rows of 3 to 2,000 bytes came out about equally often.
- The demo on empty, header-only, CRLF, BOM and binary files, a link, a pipe, a folder and /proc.
- The README's two file examples, and its two HTTP ones against a local server with uneven delays. A
  server that ignored the range, gave a 500 or cut a body short made the batches fail cleanly.

### Bugs
**1. One late reply can use up any budget, if a `WideSampler` is asked for more records than there are.**
- Input: 20 lines of 99 `x`, except that the eleventh has 1,999 (3,900 bytes, with a newline after
  each). The minimum is 99, the count 21, the seed 1 and the width 2, with ample bytes. Answer every
  request at once, except request 77 (513 bytes at 1330, which reads on in the long line). Answer that
  one when you're told to wait.
- Right answer: `:uniform`, with 20 records of exactly 20, in not many more than the 120 reads that
  `draw` takes. By then the replies have shown every record's start. NOTES.md says that no new offset
  is tried once the replies show all of the source's records, and that a reply shows a record "even
  without its end". The same run with a count of 20 is `:uniform` in 120 reads.
- What it did: it offered new offsets until no budget was left, and then couldn't afford the rest of
  the long line. It gave `:partial` with 17 records, for budgets of 1,000, 100,000 and 10,000,000 reads
  alike. The last read 5 GB. So raising the budget, as README.md advises, didn't help.
- The README's 64-task loop does it too, on a simulated clock with 30 ms replies and 100,000 reads. With
  no late reply it takes 332 reads. If request 140 takes 5 s, it takes 10,778. If that takes 60 s, it
  spends all 100,000, and is `:partial` with 17 records.

### For the owner to decide
README.md or NOTES.md names each of these but the first. They were all seen, and could hurt a user.
- **The README's CSV example damages a file that isn't UTF-8.** In a Latin-1 file, each `é` and `ö` came
  out as U+FFFD, with no warning and exit code 0. The package and the demo keep the bytes.
- **A quoted line break gives half rows, in a `:uniform` sample.** With 5,000 rows that each had one,
  that example printed broken CSV with no warning, and the demo's total was about 9,946.
- **A tight budget gives `:uniform` samples that aren't.** Lines of 99 and 1,999 bytes alternate, with a
  minimum of 99 and a count of 1. The long ones were 51% of the `:uniform` samples with an ample budget,
  34% with 6,000 bytes, and none of 377 with 3,000 bytes.
- **Short records that sit together can go unseen.** A million lines of 99 bytes have a million empty
  ones in their middle, with a minimum of 99 and a count of 20. Of 200 seeds, 160 were `:uniform`. Seed 1
  gave a total of about 1,010,000, for 2,000,000.
- **A small file can cost far more than a scan.** The demo with `-n 1000 --seed 1`, on 500 lines of 999
  bytes, read 513 MB of that 500 KB file, and ran out of budget with 435 lines.
- **A header can turn a `:uniform` sample into a `:biased` one.** With a short row just after the header,
  the demo exits with 1, and with 0 on the same file without its header. The rows are the same. This is
  NOTES.md's first open question.
- **A total from one record looks like any other.** For 2,000,000 lines, 300 seeds gave from about
  563,815 to about 8,252,364. From a thousand records, all were within 4%.

## 2027-01-08, a second review, at de9ee57

### What was tried
This looked where the review above didn't. Its bug hasn't been fixed yet, and isn't repeated here.
- Using the package from a new project, from `stet add` to `stet release`.
- Changing only the count or the budget, with many ranges out.
- The header off, against the commit before headers. 300,000 lines gave the same output in about the same time.
- The estimate, for four mixes of lengths, three delimiters and three reaches. Each mean of 40 seeds was
  within 0.6% of the truth. Neighboring seeds drew independent records.
- The demo with extreme options, a full disk, a header of 2.6 GB, 20 GB with no newline, and a file that
  was replaced, emptied or added to during the draw. It gave no wrong answer.
- The README's HTTP examples with a 500, a dropped connection, a deadline and a replaced file. None hung.

### Bugs
**1. A program that draws with this package can't be released.**
- Input: run `stet new app tool`, and in it `stet add PATH/TO/dipstick local/dipstick`. Make the README's
  first example src/main.stet, and delete src/main.tests. Run `stet needs src/main.stet --fix`, and then
  `stet release`. This was stet 20270105-b000e3838.
- Right answer: a release. SPEC.md asks for "a package that other programs import", and this program
  follows README.md and has no claim of its own. The starter alone is released.
- What it did: `release: FAILED: 2 claims aren't proved (deps/local.dipstick/src/layout.stet:47,
  deps/local.dipstick/src/probe.stet:106)`. Of the first it says that `nth_roll` isn't proved, since it
  "couldn't prove that `first_roll(source, seed)` fits its new type (choice.stet:21)". For the second,
  the search reached its limit. `stet prove` fails in the same way, with or without `--thorough`.
- A program that only calls `draw_in_batches` fails too, and so does the example with the package as it
  was before headers (1a311b3). Copying proofs/found/ into the program didn't help.
- `stet build` works there, and so does `stet prove deps`. The package's own `stet release` passes, with
  all 184 claims proved. So the gate can't see this, and the toolchain may have a part in it.

**2. With many ranges out, a larger count or budget can take records away.** This is a small one.
- Input: 5,000 pairs of lines, of 99 and 1,999 bytes. The minimum is 99, the seed 1, the width 64 and the
  budget 200 reads, with ample bytes. Change only the count.
- Right answer: at least the records that the smaller count gave. README.md says of `Plan.seed` that "a
  larger budget or count only adds to them". It warns that a larger width may lose records, and that more
  budget may gain nothing, but not of this. `draw` gives 10, 11 and 15 records for counts of 10, 11 and 20.
- What it did: `draw_in_batches` gave 10 records for a count of 10, but 6 for a count of 20. A `WideSampler`
  that was answered oldest first, when it said to wait, gave 10 for a count of 10, and **none** for 11.
- A larger budget does it more rarely. Take 100 pairs of lines, of 2,999 and 29,999 bytes, with a minimum
  of 999, a count of 1, the seed 137, a width of 2 and 1,000 reads. Answer every request at once, except
  request 0, which is answered when you're told to wait. With 11,000 bytes the sample is `:uniform`. With
  13,000, 21,000 or 37,000 it's `:partial`, with no record.
- Each short sample was rightly called `:partial`, so it may be README.md's promise that has to change.

### For the owner to decide
These were all seen, and could hurt a user. README.md or NOTES.md names the rule behind the first four.
- **The README's HTTP examples splice two versions of a file.** The server's file was replaced by one of the
  same size during the draw, with a new ETag. Both gave `:uniform`, and 16 and 20 of their 100 records were
  part old and part new, so were in neither file. The demo checks for a change, and the examples don't.
- **The README's first example says that /proc/cpuinfo has "exactly 0 lines".** The demo refuses such a file.
- **The demo can't sample a log that's being written.** With a line added every 5 ms or so, four of five
  draws of 1,000 lines failed as changed, though no byte that they read had.
- **One blank line at the end of a CSV file can leave the README's example with no output.** With 5,000
  rows, six of six runs were `:biased`. Each logged that, printed nothing and exited with 0, so a script
  would carry on with an empty file.
- **The README's 64-task loop can lose a complete sample.** With a count of 1, a 500 that came a second after
  the sample was complete, to a range that wasn't needed, failed the whole call. A deadline around the
  loop fails it too, and gives no `:partial` sample.
