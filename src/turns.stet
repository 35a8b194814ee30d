// Settles offsets in the order that the seed gave them, whatever order their replies come in.
//
// An offset's turn is its position in that order. Taking records as they arrive would favor short
// ones, which need fewer reads, and those in whichever part of the source answers soonest.

import sorted { SortedMap }
import ./drawn { Drawn }
import ./estimate { Estimator, Total }
import ./source { Record, Source }

// What an offset's first range showed: its share, and the start of the record that it accepts.
pub data Glimpse { share: F64?, start: Size? }

// A record that's accepted but not yet drawn, and the earliest turn that's known to accept it.
// `record` is none until its end has been read.
data Find { turn: Int, record: Record? }

pub type Turns {
  pub readonly count: Size,  // How many records to draw.
  pub readonly drawn: Drawn = Drawn.new(),
  pub readonly settled: Int = 0,  // Every turn before this one is settled.
  estimator: Estimator = Estimator.new(),  // It covers just the settled turns.
  glimpses: SortedMap<Int, Glimpse> = SortedMap.new(),  // By turn, for those that aren't settled.
  finds: Map<Size, Find> = Map(),  // By the record's start.
  covered_bytes: Int = 0,  // How much of the source the whole records take up, drawn or not.
}

pub fn Turns.new(count: Size) -> Turns { Turns { count } }

// Takes in what a turn's first range showed.
pub fn Turns.add_glimpse(edit self, turn: Int, glimpse: Glimpse) {
  _ = @glimpses.put(turn, glimpse)
  start = glimpse.start else return
  if @drawn.has(start) { return }

  edit find = @finds.get_or_insert(start, Find { turn, record: none })
  find.turn = min(find.turn, turn)
  @drop_surplus()
}

// Forgets the latest turns while they have more records than the sample will take.
fn Turns.drop_surplus(edit self) {
  while @drawn.records.size + @finds.size > @count {
    latest = @glimpses.pop_last() else panic("every find has a glimpse")
    if latest.value.start is some(start) and @finds.get(start)?.turn == latest.key {
      @finds.swap_remove(start)
    }
  }
}

// Takes in a whole record, whichever turn read it.
pub fn Turns.add_record(edit self, source: Source, take record: Record) {
  edit find = @finds.get(record.offset) else return
  if find.record is not none { return }
  @covered_bytes += source.bytes_covered_by(record)
  find.record = record
}

// Settles each turn that has all its replies, up to the first that doesn't or a complete sample.
pub fn Turns.settle(edit self, source: Source) {
  while @current_glimpse(source) is some(glimpse) {
    if glimpse.start is some(start) and not @drawn.has(start) {
      if @finds.get(start)?.record is none { return }
      find = @finds.swap_remove(start) else panic("it was just there")
      @drawn.add(source, (take find.record) else panic("it was just there"))
    }

    @estimator.add(glimpse.share)
    _ = @glimpses.remove(@settled)
    @settled += 1
  }
}

// Returns the glimpse of the earliest turn that isn't settled, if it's in and the sample needs it.
fn Turns.current_glimpse(self, source: Source) -> Glimpse? {
  if @is_complete(source) { none } else { @glimpses.get(@settled) }
}

// Whether this turn should read on to the end of the record at `start`.
pub fn Turns.wants_rest(self, turn: Int, start: Size) -> Bool {
  @finds.get(start) is some(find) and find.turn == turn and find.record is none
}

// Whether the replies in hand show enough records, so that no new offset could be needed.
pub fn Turns.shows_enough(self, source: Source) -> Bool {
  @drawn.records.size + @finds.size >= @count or @covered_bytes == source.size
}

pub fn Turns.is_complete(self, source: Source) -> Bool {
  @drawn.records.size == @count or @drawn.is_all_of(source)
}

pub fn Turns.total(self, source: Source) -> Total {
  // An offset counts as soon as its turn has come, even if its record is still half read.
  var estimator = @estimator
  if @current_glimpse(source) is some(glimpse) { estimator.add(glimpse.share) }
  estimator.total(source, @drawn)
}

pub fn Turns.into_records(take self) -> List<Record> { @drawn.into_records() }
