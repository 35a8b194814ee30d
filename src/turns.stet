// Settles offsets in the order that the seed gave them, whatever order their replies come in.
//
// An offset's turn is its position in that order. Taking records as they arrive would favor short
// ones, which need fewer reads, and those in whichever part of the source answers soonest.

import sorted { SortedMap }
import ./choice { any_near_start, nth_roll }
import ./drawn { Drawn }
import ./estimate { Estimator }
import ./missing { Missing }
import ./probe { Glimpse }
import ./records { is_record }
import ./source { Record, Source }

// A record that's accepted but not yet drawn, and the earliest turn that's known to accept it.
// `record` is none until its end has been read.
data Find { turn: Int, record: Record? }

pub type Turns {
  pub readonly count: Size,  // How many records to draw.
  pub readonly drawn: Drawn = Drawn.new(),
  pub readonly settled: Int = 0,                        // Every turn before this one is settled.
  estimator: Estimator = Estimator.new(),               // It covers just the settled turns.
  glimpses: SortedMap<Int, Glimpse> = SortedMap.new(),  // By turn, for those that aren't settled.
  finds: Map<Size, Find> = Map(),                       // By the record's start.
  missing: Missing = Missing.new(),
}
  claim @glimpses.is_valid() and @settled >= 0 and @drawn.records.size <= @count
  claim every start, find in @finds {
    if find.record is some(record) { record.offset == start }
  }
  // An offset that accepts a record has a share.
  claim every entry in @glimpses.entries() {
    entry.value.share is not none or entry.value.start is none
  }
  claim @estimator.has_share or @drawn.records.is_empty()

pub fn Turns.new(count: Size) -> Turns { Turns { count } }

// Takes in what a turn's first range showed.
pub fn Turns.add_glimpse(edit self, turn: Int, glimpse: Glimpse) {
  proved require glimpse.share is not none or glimpse.start is none

  claim @count == old @count and @settled == old @settled and identical(@drawn, old @drawn)
  claim every rows: Source {
    if (old self).has_no_short(rows) { @has_no_short(rows) }
  }

  claim every limit: Int {
    if (old self).is_before(limit) and turn < limit { @is_before(limit) }
  }

  claim every contents: [u8], rows: Source, seed: Int, reach: Size {
    if (old self).agrees_with(contents, rows, seed, reach)
        and glimpse.is_true(contents, rows, reach, nth_roll(rows, seed, turn).offset) {
      @agrees_with(contents, rows, seed, reach)
    }
  }

  _ = @glimpses.put(turn, glimpse)
  start = glimpse.start else return
  if @drawn.has(start) { return }

  edit find = @finds.get_or_insert(start, Find { turn, record: none })
  find.turn = min(find.turn, turn)
  @drop_surplus()
}

// Forgets the latest turns while they have more records than the sample will take.
fn Turns.drop_surplus(edit self) {
  while @drawn.records.size + @finds.size > @count {
    invariant every entry in @glimpses.entries() {
      any earlier in old @glimpses.entries() { identical(entry, earlier) }
    }

    invariant every start, find in @finds { identical((old @finds).get(start), some(find)) }

    latest = @glimpses.pop_last() else panic("every find has a glimpse")
    if latest.value.start is some(start) and @finds.get(start)?.turn == latest.key {
      @finds.swap_remove(start)
    }
  }
}

// Takes in a whole record, whichever turn read it.
pub fn Turns.add_record(edit self, rows: Source, take record: Record) {
  claim @count == old @count and @settled == old @settled and identical(@drawn, old @drawn)
  claim if (old self).has_no_short(rows) and record.bytes.size >= rows.min_length {
    @has_no_short(rows)
  }

  claim every limit: Int {
    if (old self).is_before(limit) { @is_before(limit) }
  }

  claim every contents: [u8], seed: Int, reach: Size {
    if (old self).agrees_with(contents, rows, seed, reach)
        and is_record(contents, rows.delimiter, record) {
      @agrees_with(contents, rows, seed, reach)
    }
  }

  edit find = @finds.get(record.offset) else return
  if find.record is not none { return }
  @missing.add_next(rows, record)
  find.record = record
}

// Settles each turn that has all its replies, up to the first that doesn't or a complete sample.
// Call this after taking in each reply.
pub fn Turns.settle(edit self, rows: Source) {
  claim @count == old @count
  claim if old @drawn.is_tallied(rows) { @drawn.is_tallied(rows) }
  claim if old @drawn.is_all_of(rows) { @drawn.is_all_of(rows) }
  claim if (old self).has_no_short(rows) { @has_no_short(rows) }
  claim every limit: Int {
    if (old self).is_before(limit) { @is_before(limit) }
  }

  claim every contents: [u8], seed: Int, reach: Size {
    if (old self).agrees_with(contents, rows, seed, reach) {
      @agrees_with(contents, rows, seed, reach)
    }
  }

  @missing.drop_accepted(start => @drawn.has(start) or @finds.has(start))
  while @current_glimpse(rows) is some(glimpse) {
    if glimpse.start is some(start) and not @drawn.has(start) {
      if @finds.get(start)?.record is none { return }
      find = @finds.swap_remove(start) else panic("it was just there")
      @drawn.add(rows, (take find.record) else panic("it was just there"))
    }

    @estimator.add(glimpse.share)
    _ = @glimpses.remove(@settled)
    @settled += 1
  }
}

// Returns the glimpse of the earliest turn that isn't settled, if it's in and the sample needs it.
fn Turns.current_glimpse(self, rows: Source) -> Glimpse? {
  if @is_complete(rows) { none } else { @glimpses.get(@settled) }
}

// Whether this turn should read on to the end of the record at `start`.
pub fn Turns.wants_rest(self, turn: Int, start: Size) -> Bool {
  @finds.get(start) is some(find) and find.turn == turn and find.record is none
}

// Whether the replies in hand show fewer than `count` records, and another is known to exist.
// Without that second test, a draw that asks for more records than there are would go on trying
// offsets for as long as one reply is late, with nothing left to find.
pub fn Turns.wants_new_offset(self) -> Bool {
  @drawn.records.size + @finds.size < @count and @missing.is_any_known()
}

pub fn Turns.is_complete(self, rows: Source) -> Bool { @drawn.is_complete(rows, @count) }

// Returns the records that have been drawn, and the estimator for the offsets that count. One
// counts as soon as its turn has come, even if its record is still half read.
pub fn Turns.finish(take self, rows: Source) -> (Drawn, Estimator) {
  var estimator = @estimator
  if @current_glimpse(rows) is some(glimpse) { estimator.add(glimpse.share) }
  (take @drawn, estimator)
}

// The claims above are written in these terms.

// Whether all that's held is true of rows with these contents, and of this seed's offsets.
pub spec fn Turns.agrees_with(self, contents: [u8], rows: Source, seed: Int, reach: Size) -> Bool {
  @drawn.agrees_with(contents, rows, seed, @settled)
    and every _, find in @finds {
      if find.record is some(record) { is_record(contents, rows.delimiter, record) }
    }
    and every entry in @glimpses.entries() {
      entry.value.is_true(contents, rows, reach, nth_roll(rows, seed, entry.key).offset)
    }
    and @estimator.has_share == any_near_start(contents, rows, seed, reach, @settled)
}

pub spec fn Turns.has_no_short(self, rows: Source) -> Bool {
  every record in @drawn.records { record.bytes.size >= rows.min_length }
    and every _, find in @finds {
      if find.record is some(record) { record.bytes.size >= rows.min_length }
    }
}

// Whether every turn that has been heard from is before `limit`.
pub spec fn Turns.is_before(self, limit: Int) -> Bool {
  @settled <= limit and every entry in @glimpses.entries() { entry.key < limit }
}

// How many offsets count toward the estimate.
pub spec fn Turns.counted(self, rows: Source) -> Int {
  if @current_glimpse(rows) is none { @settled } else { @settled + 1 }
}
