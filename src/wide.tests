// Rules of a `WideSampler` that a test can only check by seeing which offset a request is for.

import /tests/support/any_order { Setup, run_in_any_order }
import /tests/support/generated { Tiny }
import /tests/support/helpers { ample, any_sample, bytes_in }
import /tests/support/model

test "in any order, a draw has the first of its seed's records, and all if it's complete" (
  setup: Setup,
  extra_width: Tiny,
  order: Int,
) {
  full = setup.full_sample()
  _ = run_in_any_order(setup, 1 + extra_width, order, (_, event, sampler) => {
    outcome = (copy sampler).finish()
    Sample { records, total, header, .. } = any_sample(outcome)
    is_complete = records.size == full.records.size and header == full.header
    expect header == full.header or (header is none and records == [] and total == :unknown)
    expect records == full.records[..records.size]
    if is_complete { expect total == full.total }
    if outcome is not :biased(_, _) { expect (outcome is :uniform(_)) == is_complete }
    if event is :took(:done) and sampler.plan.budget == ample { expect is_complete }
  })
}

test "at width 1, the ranges and the outcome are those of draw" (setup: Setup) {
  contents = setup.contents()
  var expected_ranges = List<Range>(), ranges = List<Range>()
  expected = draw(setup.source(), setup.plan(), range => {
    expected_ranges.push(range)
    bytes_in(contents, range)
  })

  outcome = run_in_any_order(setup, 1, 0, (_, event, _) => {
    if event is :took(:read(request)) { ranges.push(request.range) }
  })

  expect outcome == expected and ranges == expected_ranges
}

test "the first short record in the bytes read around any offset is reported" (
  setup: Setup,
  extra_width: Tiny,
  order: Int,
) {
  contents = setup.contents()
  gap = setup.input.delimiter().size
  start = setup.rows_start()
  short = setup.rows().filter(record => record.bytes.size < setup.min_length)
  var noticed: Record? = none
  _ = run_in_any_order(setup, 1 + extra_width, order, (before, event, sampler) => {
    if event is :answered(request) and noticed is none {
      is_for_header = request.range.offset < start
      from = if is_for_header { 0 } else { start + before.out[request.id].probe.window.start }
      noticed = short.first_where(record => {
        from <= max(start, record.offset - gap)
          and min(contents.size, record.offset + record.bytes.size + gap)
            <= request.range.offset + request.range.size
      })
    }

    reported: Record? = if (copy sampler).finish() is :biased(_, record) { record } else { none }
    expect reported == noticed
  })
}

test "new offsets fill the width until there are enough records or a range hasn't fitted" (
  setup: Setup,
  extra_width: Tiny,
  order: Int,
) {
  contents = setup.contents()
  gap = setup.input.delimiter().size
  start = setup.rows_start()
  scanned = setup.rows()
  var shown = Set<Size>(), whole = Set<Size>(), out = 0, was_refused = false
  _ = run_in_any_order(setup, 1 + extra_width, order, (before, event, sampler) => {
    if before.layout.wants_header() { return }
    is_one_missing = any at, record in scanned {
      not shown.has(record.offset) and (at == 0 or whole.has(scanned[at - 1].offset))
    }

    is_enough = shown.size >= setup.count or not is_one_missing
    match event {
      :took(:read(_)) => {
        if sampler.next_turn > before.next_turn { expect not is_enough and not was_refused }
        out += 1
      }
      :took(_) => if out <= extra_width and not is_enough {
        expect sampler.plan.budget != ample
        was_refused = true
      }
      :answered(request) => {
        offset = start + before.out[request.id].probe.offset
        hit = scanned.first_where(record => {
          0 <= offset - record.offset < min(setup.min_length, record.bytes.size) + gap
        })

        if hit is some(record) {
          _ = shown.add(record.offset)
          end = min(contents.size, record.offset + record.bytes.size + gap)
          if end <= request.range.offset + request.range.size { _ = whole.add(record.offset) }
        }

        out -= 1
      }
    }
  })
}

test "a header's ranges go out first and one at a time, and it's given once they show its end" (
  drawn_setup: Setup,
  extra_width: Tiny,
  order: Int,
) {
  setup = Setup { ..drawn_setup, has_header: true }
  source = setup.source()
  start = setup.rows_start()
  expected = model.header_ranges(source.size, start, max(setup.reach, source.min_span()))
  header = setup.input.records().first().map(record => record.bytes)
  var taken = 0, answered = 0
  _ = run_in_any_order(setup, 1 + extra_width, order, (_, event, sampler) => {
    if answered < expected.size {
      match event {
        :took(:read(request)) => {
          expect taken == answered and request.range == expected[taken]
          taken += 1
        }
        :took(:wait) => expect taken > answered
        :took(:done) => {
          Budget { reads, bytes } = setup.plan().budget
          expect taken == answered
          expect taken == reads or expected[..taken + 1].sum(range => range.size) > bytes
        }
        :answered(_) => answered += 1
      }
    } else if event is :took(:read(request)) {
      expect request.range.offset >= start
    }

    expect any_sample((copy sampler).finish()).header
      == if answered == expected.size { header } else { none }
  })
}
