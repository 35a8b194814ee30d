# Notes

## Open questions
- **Should the README's file examples draw from a log that's still growing?** We say no, as the demo
  does. A file that grew can't be told from one that was rewritten, so rule 13 has them fail.

## Rules that must always hold
1. Every record that I get is whole, and is byte for byte what my source holds at its offset, even
   if it's the first or the last.
2. I never get the same record twice.
3. I'm never asked for more reads or more bytes than my budget, counting every range that's out, or
   for bytes outside my source.
4. If my minimum length is true and my budget is ample, every record is as likely to be drawn as any
   other, however long it is.
5. Once a record shorter than my minimum has been found, the sample is never called uniform. That
   goes for any reply, even one that wasn't needed or that came after the sample was complete.
6. The estimate counts a long record and a short one alike, and is only called exact when it is.
   If the reads say nothing about the number of records, I'm given no number.
7. Neither the width nor the order and timing of replies changes which records my seed draws. Quick
   replies are never favored.
8. I never have more ranges out than my width.
9. A header is never drawn, counted in the total, or reported as too short. The other records are the
   rows, and the rules above are about them.
10. My seed draws the same rows as it would from the source without its header.
11. If I don't say that there's a header, the first record is like any other, and costs no extra read.
12. A program that draws in any of the four ways is released with no proof work of mine.
13. If I copy a README example, it gives me my source's own bytes, or tells me that it failed. The one
    limit is a change that shows in no ETag, size or modification time, and README.md says so.
14. However late some replies are, an ample budget gives me a complete sample, and a larger one doesn't
    make me spend more while I wait.

## Other rules
- A sample is partial, and not uniform, if the budget runs out. One that only just fits is uniform.
- The budget is in both reads and bytes, and both are kept to.
- A source is never just read whole because it's small, even if that would be cheaper.
- A delimiter that can overlap itself, such as `\n\n`, is refused.
- Two records with the same bytes at different offsets are different records, and both may be drawn.
- An empty source, or a count of 0, gives an empty uniform sample with no read but a header's.
- A range is never empty, and is never trimmed to fit the budget, so some budget may be left unused.
- A reply of the wrong size costs no budget of its own, and the same range is still wanted.
- A short record is found if both of its edges are in the bytes read around one offset, whether or
  not it's drawn. The first one noticed is reported, and the draw goes on.
- An estimate from very few records is given as it is, though it runs high.
- An estimate that isn't exact is always more than the number of records drawn, and at most the
  source's size. It's still given when the minimum was false, since it doesn't rely on it.
- The demo refuses a file that holds more than its size says, or that changes during the draw, even
  by growing. Its try at one byte beyond the end isn't charged to the budget.

With many ranges out at once:
- A width of 0 is refused with a failure, even if there's nothing to draw.
- Once any header has been read, ranges are offered until the width is full, except as below. The rest
  of a long record comes before any new offset, and the earliest offset's comes first.
- If the budget is used up but ranges are still out, a caller's own loop is told to wait. It's only
  told that it's done once the sample is complete, or nothing is out and nothing more is affordable.
- No new offset is tried once the replies in hand show `count` records, or once a range hasn't fitted
  the budget. Earlier offsets may still be read further.
- Nor is one tried while the replies may show all of the source's records: they show the first, and
  the one after each that's whole. If a half-read record's end then shows that there's another, new
  offsets go on.
- A reply shows a record if it shows that record's start to be accepted, even without its end.
- An offset isn't read further if its record is already in hand, or if earlier offsets are known to
  have that record, or to have `count` others.
- A record joins the sample, and an offset counts toward the estimate, only when every earlier offset
  is settled, and only if the sample wasn't yet complete.
- A range is charged when it's handed out, even if it proves unneeded or is never answered.
- Each range that's out needs its own reply, even if another covers the same bytes. A reply of the
  wrong size, or to a range that isn't out, is refused and changes nothing.
- At width 1, with every range answered, the ranges and the outcome are those of `draw`.

With a header:
- The first record is the header, even if it's empty or lacks its delimiter. An empty source has none.
- A sample has the header's bytes, without the delimiter, whatever its outcome or count, once the
  replies have shown the header's end. Until then it's partial, with no records and an unknown total.
- If the budget runs out before the header's end, the sample is that partial one, even for a count of 0.
- A short row in the header's ranges makes the sample biased, even if a draw from the source without its
  header wouldn't have read it. It's the one reported, and the ranges, rows and total aren't affected.
- The header is read first, one range at a time at any width. The first range starts at 0 and is as
  large as the reach, as raised. Each later one doubles what has been read, or runs to the source's end.
- Those ranges are charged to the budget. With what's left, the draw is that of the source with the
  header and its delimiter cut off, so rows that came with the header are read again if they're needed.
- All offsets are counted from the source's real start.
- The demo's `--header` prints the header first, at offset 0, and doesn't count it among the lines.
