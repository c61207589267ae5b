// A booking system. Each day has a load, and a booking adds to the load of a span of days.
import acme/segment_tree { Algebra, SegmentTree }

const capacity = 10

// A summary is the highest load of a run of days, or none for no days. An update is a load to add.
fn higher(left: Int?, right: Int?) -> Int? {
  if left is some(a) and right is some(b) { max(a, b) } else { left else right }
}

fn add_both(earlier: Int, later: Int) -> Int { earlier + later }
fn raise(extra: Int, peak: Int?) -> Int? { extra + try peak }

fn is_over(peak: Int?) -> Bool { peak is some(load) and load > capacity }

fn main() {
  loads = Algebra<Int?, Int> { identity: none, combine: higher, compose: add_both, apply: raise }
  var days = SegmentTree.new(loads, List.filled(30, some(0)))

  // A booking that doesn't fit changes nothing, so there's nothing to undo.
  for (from, to, guests) in [(3, 10, 4), (8, 15, 5), (5, 12, 3), (10, 20, 5)] {
    outcome = days.rewrite(from, to, (_, load) => {
      booked = raise(guests, load)
      if is_over(booked) { :decline } else { :put(booked) }
    })

    match outcome {
      :rewritten => Console.print("booked {guests} on days {from}..{to}")
      :declined_at(day) => {
        Console.print("no room for {guests} on days {from}..{to}: day {day} would be over capacity")
      }
    }
  }

  if days.fold(0, days.size()) is some(peak) { Console.print("the busiest day has {peak} guests") }

  // The owner stays whether or not there's room.
  days.update(0, days.size(), 1)
  if days.find_first(0, days.size(), is_over) is some(day) {
    Console.print("with the owner, day {day} is over capacity")
  }
}
