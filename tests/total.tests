// The estimate of how many records a source holds.

import dipstick { Budget, Plan, Source }
import ./support/helpers { ample, any_sample, draw_from, draw_lines, lines_of_size, uniform_sample }

test "the estimate is close, though most of the bytes are in a few long records" {
  contents = "{"otter\n".repeat(99)}{"x".repeat(2000)}\n".repeat(100)
  sample =
    uniform_sample(draw_lines(contents, 5, Plan { count: 1000, budget: ample, seed: each(0..5) }))
  expect sample.total is :about(total) and 9200 <= total <= 10_800
}

test "a few records of one length are estimated rightly, whether or not the minimum is true" {
  contents = List.filled(6, "fox").join("</record>")
  source = Source { size: contents.size, delimiter: "</record>".bytes, min_length: each(0, 3, 5) }
  plan = Plan { count: 2, budget: ample, seed: each(0..10) }
  expect any_sample(draw_from(contents, source, plan)).total == :about(6)
}

test "a record that takes several reads is counted once" {
  contents = "{"x".repeat(99)}\n".repeat(5000)
  plan = Plan { count: 1000, budget: ample, seed: 1, reach: 0 }
  expect uniform_sample(draw_lines(contents, 9, plan)).total is :about(total)
    and 4600 <= total <= 5400
}

test "ten thousand long records aren't estimated as about 1 when the budget runs out" {
  length = 1_000_000
  plan = Plan { count: 10, budget: Budget { ..ample, reads: 100 }, seed: 1 }
  outcome = dipstick.draw(lines_of_size(10_000 * length, 0), plan, range => {
    List.filled_by(range.size, at => if (range.offset + at + 1) % length == 0 { '\n' } else { 'x' })
  })

  expect outcome is :partial(sample) and sample.total == :unknown
}
