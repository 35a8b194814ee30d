# Notes

## Open questions
- **What is a caller's own loop told when the budget is used up, but ranges are still out?** We say
  to wait, since their replies may still add records. It's only told that it's done once the sample
  is complete, or nothing is out and nothing more is affordable, so finishing then loses no record.
- **Does a reply "show" a record whose end it doesn't reach?** We say yes, since that record is sure
  to be drawn if the budget lasts. So no new offsets are tried while the last few are read to their ends.

## Rules that must always hold
1. Every record that I get is whole, and is byte for byte what my source holds at its offset, even
   if it's the first or the last.
2. I never get the same record twice.
3. I'm never asked for more reads or more bytes than my budget, counting every range that's out, or
   for bytes outside my source.
4. If my minimum length is true and my budget is ample, every record is as likely to be drawn as any
   other, however long it is.
5. Once a record shorter than my minimum has been found, the sample is never called uniform. That
   goes for any reply, even one that wasn't needed or that came after the sample was complete.
6. The estimate counts a long record and a short one alike, and is only called exact when it is.
   If the reads say nothing about the number of records, I'm given no number.
7. Neither the width nor the order and timing of replies changes which records my seed draws. Quick
   replies are never favored.
8. I never have more ranges out than my width.

## Other rules
- A sample is partial, and not uniform, if the budget runs out. One that only just fits is uniform.
- The budget is in both reads and bytes, and both are kept to.
- A source is never just read whole because it's small, even if that would be cheaper.
- A delimiter that can overlap itself, such as `\n\n`, is refused.
- Two records with the same bytes at different offsets are different records, and both may be drawn.
- An empty source, or a count of 0, gives an empty uniform sample without any read.
- A range is never empty, and is never trimmed to fit the budget, so some budget may be left unused.
- A reply of the wrong size costs no budget of its own, and the same range is still wanted.
- A short record is found if both of its edges are in the bytes read around one offset, whether or
  not it's drawn. The first one noticed is reported, and the draw goes on.
- An estimate from very few records is given as it is, though it runs high.
- An estimate that isn't exact is always more than the number of records drawn, and at most the
  source's size. It's still given when the minimum was false, since it doesn't rely on it.
- The demo refuses a file that holds more than its size says, or that changes during the draw, even
  by growing. Its try at one byte beyond the end isn't charged to the budget.

With many ranges out at once:
- A width of 0 is refused with a failure, even if there's nothing to draw.
- Ranges are offered until the width is full. The rest of a long record comes before any new offset,
  and the earliest offset's comes first.
- No new offset is tried once the replies in hand show `count` records or all of the source's, or
  once a range hasn't fitted the budget. Earlier offsets may still be read further.
- An offset isn't read further if its record is already in hand, or if earlier offsets are known to
  have that record, or to have `count` others.
- A record joins the sample, and an offset counts toward the estimate, only when every earlier offset
  is settled, and only if the sample wasn't yet complete.
- A range is charged when it's handed out, even if it proves unneeded or is never answered.
- Each range that's out needs its own reply, even if another covers the same bytes. A reply of the
  wrong size, or to a range that isn't out, is refused and changes nothing.
- At width 1, with every range answered, the ranges and the outcome are those of `draw`.
