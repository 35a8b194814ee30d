# Notes

## Open questions
There are none.

## Rules that must always hold
1. Every record that I get is whole, and is byte for byte what my source holds at its offset, even
   if it's the first or the last.
2. I never get the same record twice.
3. I'm never asked for more reads or more bytes than my budget, counting every range that's out, or
   for bytes outside my source.
4. If my minimum length is true and my budget is ample, every record is as likely to be drawn as any
   other, however long it is.
5. Once a record shorter than my minimum has been found, the sample is never called uniform. That
   goes for any reply, even one that wasn't needed or that came after the sample was complete.
6. The estimate counts a long record and a short one alike, and is only called exact when it is.
   If the reads say nothing about the number of records, I'm given no number.
7. Neither the width nor the order and timing of replies changes which records my seed draws. Quick
   replies are never favored.
8. I never have more ranges out than my width.
9. If I say that there's a header, and only then, the first record is kept apart from the others, the
   rows. It's never drawn, counted in the total or reported as too short, and my seed draws the same
   rows as it would from the source without it. The rules above are then about the rows.
10. A program that draws in any of the four ways is released with no proof work of mine.
11. If I copy a README example, it gives me my source's own bytes, or tells me that it failed. The one
    limit is a change that shows in no ETag, size or modification time, and README.md says so.
12. However late some replies are, an ample budget gives me a complete sample, and a larger one doesn't
    make me spend more while I wait.

## Other rules
These are the ones that neither SPEC.md nor README.md gives.

- Two records with the same bytes at different offsets are different records, and both may be drawn.
- An empty source, or a count of 0, gives an empty uniform sample with no read but a header's.
- A source is never just read whole because it's small, and rows that came with the header are read
  again if they're needed.
- A range is never trimmed to fit the budget, so some budget may be left unused.
- If a `Sampler` refuses a reply of the wrong size, that costs no budget, and it still wants that range.
- The first short record that's noticed is the one reported. It changes nothing else, so the ranges,
  the records and the total are as they would have been.
- A width of 0 is refused even if there's nothing to draw, but a bad delimiter is reported ahead of it.
- The demo refuses a file that holds more than its size says. The read that checks this isn't charged
  to the budget, and a header isn't counted among the lines that it logs.

With many ranges out at once:
- The rest of a long record is offered before any new offset, and the earliest offset's comes first. It
  isn't offered if that record is in hand, or if earlier offsets are known to have it or `count` others.
- A new offset is only tried while a record is known to be missing: no reply has accepted the start of
  the first record, or of one that follows a whole one. So new offsets can stop, and go on again once a
  half-read record's end shows that there's another.
- A record joins the sample, and an offset counts toward the estimate, only when every earlier offset
  is settled, and only if the sample wasn't yet complete.
- If the budget is used up before the sample is complete, a caller's own loop is told to wait until
  nothing is out. Earlier offsets are still read further if their ranges fit.
