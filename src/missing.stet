// Knows whether there's a record that no turn has accepted yet.
//
// A record is known to exist if it's the first, or follows one that has been read whole. If all of
// those have been accepted, the replies may already show every record, and only the end of a
// half-read one can tell whether there's another.

import ./source { Record, Source }

// The starts of the records that are known to exist. The one at the front is missing, but those
// behind it may have been accepted since. That's enough, since nothing asks which are missing, or
// how many. An exact set made a draw of two million records take a fifth longer than this queue.
pub type Missing { starts: Deque<Size> }

pub fn Missing.new() -> Missing {
  var starts = Deque<Size>()
  starts.push_back(0)
  Missing { starts }
}

// Adds the record that follows a whole one, unless that's the last.
pub fn Missing.add_next(edit self, rows: Source, whole: Record) {
  next = whole.offset + rows.bytes_covered_by(whole)
  if next < rows.size { @starts.push_back(next) }
}

// Brings a missing record to the front, if there is one. Call this before you ask `is_any_known`.
pub fn Missing.drop_accepted(edit self, is_accepted: fn(Size) -> Bool) {
  while @starts.first() is some(start) and is_accepted(start) { _ = @starts.pop_front() }
}

pub fn Missing.is_any_known(self) -> Bool { not @starts.is_empty() }
