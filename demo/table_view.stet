// A table view. Runs of rows are resized or measured, a resize is previewed while it's dragged, and
// the view finds the row at a scroll offset.
import acme/segment_tree { Algebra, SegmentTree }

const min_height = 26

// A summary has to count its rows, or an update couldn't work out their new height.
data Rows { count: Int, height: Int }

// These don't commute: setting a height undoes any growth before it.
type Resize = set_to(Int) | grow_by(Int)

fn stack(upper: Rows, lower: Rows) -> Rows {
  Rows { count: upper.count + lower.count, height: upper.height + lower.height }
}

fn then(earlier: Resize, later: Resize) -> Resize {
  :grow_by(more) = later else return later
  match earlier {
    :set_to(height) => :set_to(height + more)
    :grow_by(extra) => :grow_by(extra + more)
  }
}

fn resized(resize: Resize, rows: Rows) -> Rows {
  match resize {
    :set_to(height) => Rows { ..rows, height: height * rows.count }
    :grow_by(extra) => Rows { ..rows, height: rows.height + extra * rows.count }
  }
}

// A mistake, for the checker to find.
fn only_the_later(_earlier: Resize, later: Resize) -> Resize { later }

fn print_check(name: Str, algebra: Algebra<Rows, Resize>) {
  samples = [Rows { count: 1, height: 20 }, Rows { count: 3, height: 75 }]
  if algebra.check_laws(samples, [:set_to(40), :grow_by(5)]) is some(counterexample) {
    Console.print("{name}: {counterexample}")
  } else {
    Console.print("{name}: no counterexample in these samples")
  }
}

fn measure_screenful(edit view: SegmentTree<Rows, Resize>, top: Int, heights: [Int]) {
  bottom = top + heights.size
  view.replace(top, heights.map(height => Rows { count: 1, height }))

  // This function never declines.
  _ = view.rewrite(top, bottom, (_, row) => {
    :put(Rows { ..row, height: max(row.height, min_height) })
  })
}

fn print_drag(view: SegmentTree<Rows, Resize>, from: Int, to: Int, height: Int) {
  total = view.preview(from, to, :set_to(height), 0, view.size()).height
  top = view.preview(from, to, :set_to(height), 0, to).height
  Console.print("with rows {from}..{to} dragged to {height}:")
  Console.print("  the table's height would be {total}, and row {to} would start at {top}")
}

fn main() {
  empty = Rows { count: 0, height: 0 }
  layout = Algebra { identity: empty, combine: stack, compose: then, apply: resized }
  print_check("layout", layout)
  print_check("mistake", Algebra { ..layout, compose: only_the_later })

  var view = SegmentTree.new(layout, List.filled(1000, Rows { count: 1, height: 20 }))
  view.update(100, 200, :set_to(40))
  view.update(150, 300, :grow_by(5))

  for offset in [0, 2000, 5000, 22_749, 22_750] {
    if view.find_first(0, view.size(), rows => rows.height > offset) is some(row) {
      Console.print("offset {offset} is in row {row}, which starts at {view.fold(0, row).height}")
    } else {
      Console.print("offset {offset} is past the end")
    }
  }

  measure_screenful(edit view, 100, [30, 18, 44, 22, 61])
  Console.print("after measuring, rows 99..106 are {view.read(99, 106).map(row => row.height)}")
  Console.print("the table's height is {view.fold(0, view.size()).height}")

  for height in [30, 50] { print_drag(view, 400, 500, height) }
  Console.print("during the drag, the table's height is still {view.fold(0, view.size()).height}")
  view.update(400, 500, :set_to(50))
  Console.print("after the drop, it's {view.fold(0, view.size()).height}")
}
