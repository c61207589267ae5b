// Times replacing, reading and rewriting a million rows, beside making a new tree of them.
import acme/segment_tree { Algebra, SegmentTree }

const row_count = 1_000_000

data Rows { count: Int, height: Int }

fn row(height: Int) -> Rows { Rows { count: 1, height } }

fn stack(upper: Rows, lower: Rows) -> Rows {
  Rows { count: upper.count + lower.count, height: upper.height + lower.height }
}

fn plus(earlier: Int, later: Int) -> Int { earlier + later }

fn grown(extra: Int, rows: Rows) -> Rows {
  Rows { ..rows, height: rows.height + extra * rows.count }
}

fn timed<T, E>(name: Str, work: fn() -> T fails E) -> T fails E {
  start = Clock.monotonic()
  answer = work()
  Log.line("{name} in {Clock.monotonic() - start}")
  answer
}

fn main() {
  empty = Rows { count: 0, height: 0 }
  layout = Algebra { identity: empty, combine: stack, compose: plus, apply: grown }
  var view = timed("new", () => SegmentTree.new(layout, List.filled(row_count, row(20))))
  view.update(0, row_count, 5)

  measured = List.filled_by(row_count - 2, k => row(10 + (k + 1) % 7))
  timed("replace", () => view.replace(1, measured))
  heights = timed("read", () => view.read(0, row_count)).map(rows => rows.height)
  Console.print("{heights.size} rows, from {heights.first_items(3)} to {heights.last_items(3)}")
  Console.print("measured: {view.fold(0, row_count).height}")

  outcome = timed("rewrite", () => {
    view.rewrite(0, row_count, (_, rows) => :put(row(max(rows.height, 16))))
  })

  Console.print("{outcome}: {view.fold(0, row_count).height}")

  timed("set", () => for index, height in heights { view.set(index, row(height)) })
  Console.print("put back one by one: {view.fold(0, row_count).height}")
}
