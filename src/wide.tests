// Rules of a `WideSampler` that a test can only check by seeing which offset a request is for.

import /tests/support/any_order { Setup, run_in_any_order }
import /tests/support/generated { Tiny }
import /tests/support/helpers { ample }

fn WideSampler.probe_for(self, request: Request) -> Probe {
  :offset(_, probe) = @out[request.id].purpose else panic("it's for the header")
  probe
}

fn WideSampler.offsets_tried(self) -> Int {
  if @stage is :rows(rows) { rows.next_turn } else { 0 }
}

test "the first short record in the bytes read around any offset is reported" (
  setup: Setup,
  extra_width: Tiny,
  order: Int,
) {
  contents = setup.contents()
  gap = setup.input.delimiter().size
  start = setup.rows_start()
  short = setup.rows().filter(record => record.bytes.size < setup.min_length)
  var noticed: Record? = none
  _ = run_in_any_order(setup, 1 + extra_width, order, (before, event, sampler) => {
    if event is :answered(request) and noticed is none {
      is_for_header = request.range.offset < start
      from = if is_for_header { 0 } else { start + before.probe_for(request).window.start }
      noticed = short.first_where(record => {
        from <= max(start, record.offset - gap)
          and min(contents.size, record.offset + record.bytes.size + gap)
            <= request.range.offset + request.range.size
      })
    }

    reported: Record? = if (copy sampler).finish() is :biased(_, record) { record } else { none }
    expect reported == noticed
  })
}

test "new offsets fill the width until there are enough records or a range hasn't fitted" (
  setup: Setup,
  extra_width: Tiny,
  order: Int,
) {
  contents = setup.contents()
  gap = setup.input.delimiter().size
  start = setup.rows_start()
  scanned = setup.rows()
  var shown = Set<Size>(), whole = Set<Size>(), out = 0, was_refused = false
  _ = run_in_any_order(setup, 1 + extra_width, order, (before, event, sampler) => {
    if before.stage is :header(_) { return }
    is_one_missing = any at, record in scanned {
      not shown.has(record.offset) and (at == 0 or whole.has(scanned[at - 1].offset))
    }

    is_enough = shown.size >= setup.count or not is_one_missing
    match event {
      :took(:read(_)) => {
        if sampler.offsets_tried() > before.offsets_tried() {
          expect not is_enough and not was_refused
        }

        out += 1
      }
      :took(_) => if out <= extra_width and not is_enough {
        expect sampler.plan.budget != ample
        was_refused = true
      }
      :answered(request) => {
        offset = start + before.probe_for(request).offset
        hit = scanned.first_where(record => {
          0 <= offset - record.offset < min(setup.min_length, record.bytes.size) + gap
        })

        if hit is some(record) {
          _ = shown.add(record.offset)
          end = min(contents.size, record.offset + record.bytes.size + gap)
          if end <= request.range.offset + request.range.size { _ = whole.add(record.offset) }
        }

        out -= 1
      }
    }
  })
}
