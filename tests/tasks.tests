// Draws whose ranges are read by several tasks at once, on a simulated clock and scheduler.
// README.md's own examples are run by the scripts in test/, which can't control either.

import dipstick { Outcome, Range, Request, WideSampler }
import queue { Queue }
import tasks
import ./support/helpers { any_sample, bytes_in, digits, draw_lines, lines, plan_for }

const width = 16

// Takes 10 to 50 ms, and the source's first bytes are the quickest.
fn fetch(range: Range) -> List<u8> {
  _ = tasks.sleep(10ms + 40ms * range.offset / digits.size)
  bytes_in(digits, range)
}

fn in_batches() -> Outcome {
  dipstick.draw_in_batches(lines(digits, 9), plan_for(100), width, ranges => {
    tasks.map(ranges, range => fetch(range))
  })
}

fn in_own_loop() -> Outcome {
  var sampler = WideSampler.new(lines(digits, 9), plan_for(100), width)
  Queue<Request>.new(width).with_handle(requests => {
    Queue<(Request, List<u8>)>.new(width).with_handle(replies => {
      _ = tasks.all(
        () => {
          loop {
            match sampler.next_step() {
              :read(request) => if not queue.put(requests, request) { break }
              :wait => {
                :ok((request, bytes)) = queue.pop(replies) else break
                sampler.supply(request, bytes)
              }
              :done => break
            }
          }

          queue.close(requests)
        },
        () => tasks.map_index(width, _ => {
          while queue.pop(requests) is :ok(request) {
            _ = queue.put(replies, (request, fetch(request.range)))
          }
        }),
      )
    })
  })

  sampler.finish()
}

test "reading side by side draws the same sample in a fraction of the time" {
  started = Clock.monotonic()
  narrow = any_sample(dipstick.draw(lines(digits, 9), plan_for(100), fetch))
  halfway = Clock.monotonic()
  outcome = if each(true, false) { in_batches() } else { in_own_loop() }
  :uniform(wide) = outcome else panic("it isn't uniform")

  expect wide.records == narrow.records and wide.total == narrow.total
  expect (Clock.monotonic() - halfway) * 6 < halfway - started
}

test "the sample is the same however the reading tasks are scheduled" {
  narrow = draw_lines(digits, 9, plan_for(100))
  simulate(() => {
    expect in_own_loop() is :uniform(wide) and wide.records == any_sample(narrow).records
  })
}
