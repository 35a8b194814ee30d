# Notes

## Open questions
- **Is a sample still uniform when the budget runs out?** We say no, and call it partial. The record
  that was being read at that moment is lost, and it's likelier to be a long one.
- **Is a sample uniform if it only just fits its budget?** We say yes. But other seeds would have run
  out, likelier those that met a long record, so the samples that fit lean toward short ones. With a
  tenth of the records 200 times as long as the rest, and a budget that 44% of seeds fit, those were
  3% of the `:uniform` samples' records. The alternative is to ask for a maximum length as well, and
  only say `:uniform` if the budget would have covered records that long.
- **Should a small source just be read whole?** We never do. So drawing all 1,000 lines of an 81 KB
  file with a minimum of 0 reads 268 MB. A scan would be cheaper and exact, but the spec says not to scan.
- **Should the last range be trimmed to fit the budget?** We say no, so a draw can be partial though
  the rest of its record would have fitted. Trimming would spend the whole budget to find out.
- **Should an estimate from very few records be corrected, or withheld?** We give it as it is. It runs
  high, since a draw always ends on a hit. For records of 300 to 30,000 bytes, it averaged 3 times
  the truth from one record, 10% over from ten, and 1% over from a hundred.
- **Should a delimiter that can overlap itself, such as `\n\n`, be allowed?** We refuse it. Where it
  splits a run such as `\n\n\n\n\n` depends on where the run began, which a small range can't show.
- **Is the read budget in reads or in bytes?** We take both, and keep to both.

## Rules that must always hold
1. Every record that I get is whole, and is byte for byte what my source holds at its offset, even
   if it's the first or the last.
2. I never get the same record twice.
3. I'm never asked for more reads or more bytes than my budget, or for bytes outside my source.
4. If my minimum length is true and my budget is ample, every record is as likely to be drawn as any
   other, however long it is.
5. Once a record shorter than my minimum has been found, the sample is never called uniform.
6. The estimate counts a long record and a short one alike, and is only called exact when it is.
   If the reads say nothing about the number of records, I'm given no number.

## Other rules
- Two records with the same bytes at different offsets are different records, and both may be drawn.
- An empty source, or a count of 0, gives an empty uniform sample without any read.
- A range is never empty, and is never trimmed to fit the budget, so some budget may be left unused.
- A reply of the wrong size isn't charged to the budget, and the same range is still wanted.
- A short record is found if both of its edges are in the bytes read around one offset, whether or
  not it's drawn. The first one is reported, and the draw goes on.
- An estimate that isn't exact is always more than the number of records drawn, and at most the
  source's size. It's still given when the minimum was false, since it doesn't rely on it.
- The demo refuses a file that holds more than its size says, or that changes during the draw, even
  by growing. Its try at one byte beyond the end isn't charged to the budget.
