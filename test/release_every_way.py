#!/usr/bin/env python3
"""A program that calls all of the package is released, with no proof work of its own."""

from support.programs import Project

# A release only proves the code that it reaches, so add any new public function to this.
MAIN = r"""
import local/dipstick { Budget, Outcome, Plan, Range, Sampler, Source, WideSampler }

const birds = "bird\nheron\ngull\ntern\n"

fn bytes_in(range: Range) -> List<u8> { birds.bytes[range.offset..range.offset + range.size] }

fn print_total(outcome: Outcome) {
  if outcome is :uniform(sample) { Console.print("{sample.total}") }
}

fn main() {
  source = Source { size: birds.size, delimiter: "\n".bytes, min_length: 4, has_header: true }
  plan = Plan { count: 4, budget: Budget { reads: 1000, bytes: 100_000 }, seed: -1 }
  print_total(dipstick.draw(source, plan, bytes_in))
  print_total(dipstick.draw_in_batches(source, plan, 2, ranges => ranges.map(bytes_in)))

  var narrow = Sampler.new(source, plan)
  while narrow.next_range() is some(range) { narrow.supply(bytes_in(range)) }
  print_total(narrow.finish())

  var wide = WideSampler.new(source, plan, 2)
  while wide.next_step() is :read(request) { wide.supply(request, bytes_in(request.range)) }
  print_total(wide.finish())
}
"""

done = Project(MAIN.lstrip()).release().run()
assert (done.returncode, done.stdout) == (0, b"exactly 3\n" * 4), done
