# Reviews

## 2027-01-08, at bdfd2d5

### What was tried
- 30,000 generated sources against a separate scan, in all four ways to draw: eight delimiters and near
  misses, headers, false minimums, reaches from 0, widths up to 200, tight and exact budgets, and
  replies in random order, oldest first and newest first. Only the bug below turned up.
- Sources of 2^56 bytes, widths up to a million, and a million lines of a real file. Time grew with the
  number of reads. Over 4,000 seeds, eight rows of 3 to 2,000 bytes came out about equally often.
- The demo on empty, header-only, CRLF, BOM and binary files, a link, a pipe, a folder and /proc.
- The README's two file examples, and its two HTTP ones against a local server with uneven delays. A
  server that ignored the range, gave a 500 or cut a body short made the batches fail cleanly.

### Bugs
**1. One late reply can use up any budget, if a `WideSampler` is asked for more records than there are.**
- Input: 20 lines of 99 `x`, except that the eleventh has 1,999 (3,900 bytes, with a newline after
  each). The minimum is 99, the count 21, the seed 1 and the width 2, with ample bytes. Answer every
  request at once, except request 77 (513 bytes at 1330, which reads on in the long line). Answer that
  one when you're told to wait.
- Right answer: `:uniform`, with 20 records of exactly 20, in not many more than the 120 reads that
  `draw` takes. By then the replies have shown every record's start. NOTES.md says that no new offset
  is tried once the replies show all of the source's records, and that a reply shows a record "even
  without its end". The same run with a count of 20 is `:uniform` in 120 reads.
- What it did: it offered new offsets until no budget was left, and then couldn't afford the rest of
  the long line. It gave `:partial` with 17 records, for budgets of 1,000, 100,000 and 10,000,000 reads
  alike. The last read 5 GB. So raising the budget, as README.md advises, didn't help.
- The README's 64-task loop does it too, on a simulated clock with 30 ms replies and 100,000 reads. With
  no late reply it takes 332 reads. If request 140 takes 5 s, it takes 10,778. If that takes 60 s, it
  spends all 100,000, and is `:partial` with 17 records.

### For the owner to decide
README.md or NOTES.md names each of these but the first. They were all seen, and could hurt a user.
- **The README's CSV example damages a file that isn't UTF-8.** In a Latin-1 file, each `é` and `ö` came
  out as U+FFFD, with no warning and exit code 0. The package and the demo keep the bytes.
- **A quoted line break gives half rows, in a `:uniform` sample.** With 5,000 rows that each had one,
  that example printed broken CSV with no warning, and the demo's total was about 9,946.
- **A tight budget gives `:uniform` samples that aren't.** Lines of 99 and 1,999 bytes alternate, with a
  minimum of 99 and a count of 1. The long ones were 51% of the `:uniform` samples with an ample budget,
  34% with 6,000 bytes, and none of 377 with 3,000 bytes.
- **Short records that sit together can go unseen.** A million lines of 99 bytes have a million empty
  ones in their middle, with a minimum of 99 and a count of 20. Of 200 seeds, 160 were `:uniform`. Seed 1
  gave a total of about 1,010,000, for 2,000,000.
- **A small file can cost far more than a scan.** The demo with `-n 1000 --seed 1`, on 500 lines of 999
  bytes, read 513 MB of that 500 KB file, and ran out of budget with 435 lines.
- **A header can turn a `:uniform` sample into a `:biased` one.** With a short row just after the header,
  the demo exits with 1, and with 0 on the same file without its header. The rows are the same. This is
  NOTES.md's first open question.
- **A total from one record looks like any other.** For 2,000,000 lines, 300 seeds gave from about
  563,815 to about 8,252,364. From a thousand records, all were within 4%.
