// Times a busy table view: a million rounds of resizing and scrolling, on a million rows.
import random
import acme/segment_tree { Algebra, SegmentTree }

const row_count = 1_000_000
const rounds = 1_000_000

data Rows { count: Int, height: Int }
type Resize = set_to(Int) | grow_by(Int)

fn stack(upper: Rows, lower: Rows) -> Rows {
  Rows { count: upper.count + lower.count, height: upper.height + lower.height }
}

fn then(earlier: Resize, later: Resize) -> Resize {
  :grow_by(more) = later else return later
  match earlier {
    :set_to(height) => :set_to(height + more)
    :grow_by(extra) => :grow_by(extra + more)
  }
}

fn resized(resize: Resize, rows: Rows) -> Rows {
  match resize {
    :set_to(height) => Rows { ..rows, height: height * rows.count }
    :grow_by(extra) => Rows { ..rows, height: rows.height + extra * rows.count }
  }
}

fn random_resize(edit rng: random.Rng) -> Resize {
  if rng.below(2) == 0 { :set_to(10 + rng.below(50)) } else { :grow_by(1 + rng.below(5)) }
}

fn main() {
  start = Clock.monotonic()
  empty = Rows { count: 0, height: 0 }
  layout = Algebra { identity: empty, combine: stack, compose: then, apply: resized }
  var view = SegmentTree.new(layout, List.filled(row_count, Rows { count: 1, height: 20 }))
  var rng = random.new(1), rows_found = 0, tops = 0, heights = 0
  for _ in 0..rounds {
    length = 1 + rng.below(if rng.below(10) == 0 { row_count } else { min(200, row_count) })
    from = rng.below(row_count - length + 1)
    view.update(from, from + length, random_resize(edit rng))

    offset = rng.below(view.fold(0, row_count).height)
    found = if rng.below(10) == 0 {
      view.find_last(0, row_count, rows => rows.height > offset)
    } else {
      view.find_first(0, row_count, rows => rows.height > offset)
    }

    row = found else panic("the offset is inside the table")
    rows_found += row
    tops += view.fold(0, row).height
    heights += (view.get(row) else panic("the row was found")).height
  }

  Console.print("rows {rows_found}, tops {tops}, heights {heights}")
  Log.line("{rounds} rounds in {Clock.monotonic() - start}")
}
