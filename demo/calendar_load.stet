// Times a busy booking system: 3 million bookings on a calendar of ten years.
import random
import acme/segment_tree { Algebra, SegmentTree }

const day_count = 3650
const bookings = 3_000_000

// The calendar is full after about half of the bookings.
const capacity = 16_000

fn higher(left: Int, right: Int) -> Int { max(left, right) }
fn plus(a: Int, b: Int) -> Int { a + b }

fn main() {
  start = Clock.monotonic()
  loads = Algebra { identity: Int.min_value(), combine: higher, compose: plus, apply: plus }
  var days = SegmentTree.new(loads, List.filled(day_count, 0))
  var rng = random.new(1), refused = 0, full_days = 0, peaks = 0
  for _ in 0..bookings {
    length = 1 + rng.below(30)
    from = rng.below(day_count - length + 1)
    to = from + length
    guests = 1 + rng.below(4)

    days.update(from, to, guests)
    if days.find_first(from, to, peak => peak > capacity) is some(day) {
      days.update(from, to, -guests)
      refused += 1
      full_days += day
    }

    peaks += days.fold(from, to)
  }

  Console.print("refused {refused}, full days {full_days}, peaks {peaks}")
  Log.line("{bookings} bookings in {Clock.monotonic() - start}")
}
