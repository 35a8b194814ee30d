// What a draw refuses, and how it copes with a reader that fails or lies.

import dipstick {
  BadDelimiter, Budget, NotOut, Plan, Range, Record, Request, Sampler, Source, WideSampler,
  WrongCount, WrongSize, ZeroWidth,
}
import random
import sim
import tasks
import ./support/any_order { Setup }
import ./support/generated { Generated, Small, Tiny }
import ./support/helpers {
  Offline, ample, answer, any_sample, bytes_in, digits, four_digit_lines, fruit, lines,
  lines_of_size, offline, plan_for, take_ranges, uniform_sample,
}

test "a reader's own failure reaches the caller" {
  expect dipstick.draw(
    lines_of_size(9, 1),
    Plan { count: 1, budget: ample, seed: 1 },
    offline,
  ) fails Offline {}
}

test "a bad delimiter is refused before anything is read" {
  source = Source { size: 9, delimiter: "||".bytes, min_length: 1 }
  expect dipstick.draw(
    source,
    Plan { count: 1, budget: ample, seed: 1 },
    offline,
  ) fails BadDelimiter.overlaps_itself
}

test "a reply of the wrong size is refused, and can be given again" {
  var sampler = Sampler.new(lines_of_size(3, 3), Plan { count: 1, budget: ample, seed: 1 })
  asked = Range { offset: 0, size: 3 }
  reply = each("", "ab", "abcd")
  expect sampler.supply(reply) fails WrongSize { asked: Range { offset: 0, size: 3 }, .. }
  expect sampler.next_range() == asked

  sampler.supply("abc")
  sample = uniform_sample(sampler.finish())
  expect sample.records == [Record { offset: 0, bytes: "abc".bytes }]
  expect sample.spent == Budget { reads: 1, bytes: 3 }
}

test "supplying bytes when no range is wanted is a panic" {
  plan = each(
    Plan { count: 0, budget: ample, seed: 1 },
    Plan { count: 1, budget: Budget { reads: 1, bytes: 2 }, seed: 1 },
  )
  sim.allow_panics(1)
  expect tasks.isolated(() => {
    var sampler = Sampler.new(lines_of_size(3, 3), plan)
    sampler.supply("abc")
  }) fails tasks.StopReport { reason: :panic, .. }
}

test "replies that contradict each other cause no panic or overspending" (
  input: Generated,
  size: Size,
  has_header: Bool,
  min_length: Small,
  reach: Small,
  seed: Int,
) {
  noise = input.with_word().contents()
  plan = Plan { count: 20, budget: Budget { reads: 100, bytes: 5000 }, seed, reach }
  var spent = Budget { reads: 0, bytes: 0 }
  _ = dipstick.draw(Source { ..input.source(min_length, has_header), size }, plan, range => {
    spent.reads += 1
    spent.bytes += range.size
    List.filled_by(range.size, at => noise[(spent.bytes + at) % noise.size])
  })

  expect spent.reads <= 100 and spent.bytes <= 5000
}

test "a draw in batches fails if the replies' number or sizes are wrong" {
  count = each(0, 3, 5)
  expect dipstick.draw_in_batches(lines(fruit, 3), plan_for(4), 4, _ => {
    List.filled(count, copy fruit.bytes)
  }) fails WrongCount { asked: 4, .. }

  expect dipstick.draw_in_batches(lines(digits, 9), plan_for(4), 4, ranges => {
    ranges[..3].map(range => bytes_in(digits, range))
  }) fails WrongCount { asked: 4, supplied: 3 }

  // The last reply isn't needed, but it's still checked.
  expect dipstick.draw_in_batches(lines(digits, 9), plan_for(1), 4, ranges => {
    ranges.map(range => bytes_in(digits, range)[..if range == ranges[3] { 512 } else { 513 }])
  }) fails WrongSize { supplied: 512, .. }
}

fn all_offline(ranges: [Range]) -> List<List<u8>> { ranges.map(offline) }

test "a batch reader's own failure reaches the caller" {
  expect dipstick.draw_in_batches(lines(fruit, 3), plan_for(1), 4, all_offline) fails Offline {}
}

test "the reader isn't called for a width of 0, an empty source or a count of 0" {
  expect dipstick.draw_in_batches(lines(fruit, 3), plan_for(1), 0, all_offline) fails ZeroWidth {}

  (contents, count) = each(("", 5), (fruit, 0))
  expect dipstick.draw_in_batches(lines(contents, 3), plan_for(count), 4, all_offline)
    is :uniform(_)
}

test "a width of 0 or a bad delimiter is refused" {
  expect WideSampler.new(lines(fruit, 3), plan_for(each(0, 1)), 0) fails ZeroWidth {}
  source = Source { size: 9, delimiter: [], min_length: 1 }
  expect WideSampler.new(source, plan_for(1), 4) fails BadDelimiter.empty
}

test "a reply of the wrong size, a second reply and a made-up request are refused" {
  var sampler = WideSampler.new(lines(digits, 9), plan_for(4), 4)
  requests = take_ranges(edit sampler)
  first = requests[0]
  bytes = bytes_in(digits, first.range)
  expect sampler.supply(first, bytes[..512]) fails WrongSize { supplied: 512, .. }
  expect sampler.supply(Request { ..first, id: each(-1, 1, 4) }, bytes) fails NotOut { .. }
  sampler.supply(first, bytes)
  expect sampler.supply(first, bytes) fails NotOut { .. }

  answer(edit sampler, digits, requests[1..])
  expect sampler.finish() == :uniform(four_digit_lines())
}

test "replies that contradict each other cause no panic, repeat or endless wait" (
  setup: Setup,
  size: u8,
  extra_width: Tiny,
  order: Int,
) {
  noise = setup.input.with_word().contents()
  plan = Plan { ..setup.plan(), budget: Budget { reads: 100, bytes: 5000 } }
  var sampler = WideSampler.new(Source { ..setup.source(), size }, plan, 1 + extra_width)
  var rng = random.new(order), out = List<Request>()
  loop {
    match sampler.next_step() {
      :read(request) => out.push(request)
      :wait => {
        request = out.remove(rng.below(out.size))
        from = rng.below(noise.size)
        sampler.supply(
          request,
          List.filled_by(request.range.size, at => noise[(from + at) % noise.size]),
        )
      }
      :done => break
    }
  }

  records = any_sample(sampler.finish()).records
  expect Set.of(records.map(record => record.offset)).size == records.size <= setup.count
}

fn failure_text<E: Shown>(attempt: fn() fails E) -> Text {
  attempt() catch e { return "{e}" }
  panic("it didn't fail")
}

test "a bad reply's failure says what was wrong with it" {
  source = lines("abc", 3)
  expect failure_text(() => { _ = dipstick.draw(source, plan_for(1), _ => "ab".bytes) })
    == "asked for 3 bytes at offset 0, but got 2"
  expect failure_text(() => {
    _ = dipstick.draw_in_batches(source, plan_for(1), 2, _ => ["abc".bytes])
  }) == "asked for 2 ranges, but got 1"

  var sampler = WideSampler.new(source, plan_for(1), 2)
  first = take_ranges(edit sampler)[0]
  sampler.supply(first, "abc")
  expect failure_text(() => sampler.supply(first, "abc")) == "request 0 isn't waiting for a reply"
}

test "a width of 0 is named in the failure, unless the delimiter is bad too" {
  (delimiter, text) = each(
    ("\n", "the width is 0, so no range could be read"),
    ("", "the delimiter is empty"),
    ("||", "the delimiter can overlap itself, so only a scan could find the records"),
  )

  source = Source { size: 3, delimiter: delimiter.bytes, min_length: 3 }
  expect failure_text(() => {
    _ = dipstick.draw_in_batches(source, plan_for(1), 0, all_offline)
  }) == text
}
