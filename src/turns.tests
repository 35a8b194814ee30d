import ./estimate { Total }

// Ten records of nine bytes, which start at 0, 10, 20 and so on.
const tens = Source { size: 100, delimiter: "\n".bytes, min_length: 9 }

fn Turns.reject(edit self, turn: Int) {
  @add_glimpse(turn, Glimpse { share: none, start: none })
  @settle(tens)
}

fn Turns.half_read(edit self, turn: Int, start: Size) {
  @add_glimpse(turn, Glimpse { share: 0.1, start })
  @settle(tens)
}

fn Turns.read_rest(edit self, start: Size) {
  @add_record(tens, Record { offset: start, bytes: "123456789".bytes })
  @settle(tens)
}

fn Turns.accept(edit self, turn: Int, start: Size) {
  @half_read(turn, start)
  @read_rest(start)
}

fn Turns.starts(self) -> List<Size> { @drawn.records.map(record => record.offset) }

fn Turns.total(self) -> Total {
  (drawn, estimator) = (copy self).finish(tens)
  estimator.total(tens, drawn)
}

test "a record and its share wait for every earlier turn" {
  var turns = Turns.new(3)
  turns.accept(2, 70)
  turns.reject(1)
  expect turns.starts() == [] and turns.total() == :unknown

  turns.half_read(0, 30)
  expect turns.starts() == [] and turns.total() == :about(10)

  turns.read_rest(30)
  expect turns.starts() == [30, 70] and turns.total() == :about(7)
}

test "turns after a complete sample count for nothing" {
  var turns = Turns.new(1)
  turns.reject(1)
  turns.accept(2, 70)
  turns.accept(0, 30)
  turns.accept(3, 50)
  expect turns.starts() == [30] and turns.total() == :about(10)
}

test "a record that's hit twice takes the earlier turn, and isn't read again if it's in hand" {
  var turns = Turns.new(3)
  turns.accept(2, 70)
  turns.accept(1, 30)
  expect turns.wants_new_offset()

  turns.half_read(0, 70)
  expect turns.starts() == [70, 30] and turns.wants_new_offset()
  expect not turns.wants_rest(0, 70)
}

test "only the earliest turn that hits a long record reads on" {
  var turns = Turns.new(3)
  (first, second) = each((1, 2), (2, 1))
  turns.half_read(first, 70)
  turns.half_read(second, 70)
  expect turns.wants_rest(1, 70) and not turns.wants_rest(2, 70)
}

test "a long record isn't read on once earlier turns have enough others" {
  var turns = Turns.new(2)
  turns.half_read(3, 70)
  turns.half_read(2, 30)
  expect not turns.wants_new_offset() and turns.wants_rest(3, 70)

  turns.half_read(1, 50)
  expect not turns.wants_new_offset() and not turns.wants_rest(3, 70)
  expect turns.wants_rest(1, 50) and turns.wants_rest(2, 30)
}

test "all of a source's records are enough, even before their turns have come" {
  var turns = Turns.new(20)
  for turn in 1..=20 {
    expect turns.wants_new_offset() == (turn <= 19)
    turns.accept(turn, (turn - 1) / 2 * 10)
  }

  expect not turns.wants_new_offset() and not turns.is_complete(tens)
  turns.reject(0)
  expect turns.is_complete(tens) and turns.total() == :exactly(10)
}

test "a half-read record may fill the gap that it starts, until its end shows that it doesn't" {
  var turns = Turns.new(20)
  for turn, start in [0, 10, 20, 30, 60, 70, 80, 90] { turns.accept(turn, start) }
  expect turns.wants_new_offset()

  turns.half_read(8, 40)
  expect not turns.wants_new_offset()

  turns.read_rest(40)
  expect turns.wants_new_offset()
}
