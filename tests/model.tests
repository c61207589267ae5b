// Runs generated steps on a tree and on a plain array, and compares every answer.
import segment_tree { InvalidRange, SegmentTree }
import ./fixtures/words

type Length = Int where 0 <= it <= 40

// Two numbers that `range_in` turns into a range.
type Ends = (u8, u8)

type Step =
  | update(Ends)
  | replace(Ends)
  | rewrite(Ends, u8)
  | fold(Ends)
  | search(Ends, u8)
  | preview(Ends, Ends)

// Most of these ranges are valid, and the rest are backward or one past an end.
fn range_in(size: Int, ends: Ends) -> (Int, Int) {
  first = Int(ends.0) % (size + 3) - 1
  second = Int(ends.1) % (size + 3) - 1
  if ends.0 % 8 == 7 { (first, second) } else { (min(first, second), max(first, second)) }
}

fn is_valid(from: Int, to: Int, size: Int) -> Bool { from >= 0 and to >= from and size >= to }

fn is_longer(run: [Text], limit: Int) -> Bool { run.sum(word => word.size) > limit }

fn plain_first(plain: [Text], from: Int, to: Int, limit: Int) -> Int? {
  for index in from..to {
    if is_longer(plain[from..=index], limit) { return index }
  }

  none
}

fn plain_last(plain: [Text], from: Int, to: Int, limit: Int) -> Int? {
  for index in reverse from..to {
    if is_longer(plain[index..to], limit) { return index }
  }

  none
}

test "a tree agrees with a plain array" (size: Length, steps: List<Step>) {
  var plain = words.numbered(size)
  var tree = SegmentTree.new(words.algebra(), words.items(plain))
  for number, step in steps {
    match step {
      :update(ends) => {
        (from, to) = range_in(size, ends)
        if is_valid(from, to, size) {
          tree.update(from, to, ".{number}")
          for index in from..to { plain[index] += ".{number}" }
        } else {
          expect tree.update(from, to, "!") fails InvalidRange { .. }
        }
      }
      :replace(ends) => {
        (from, to) = range_in(size, ends)
        run = List.filled_by((to - from).abs(), k => "{number}:{k}")
        if is_valid(from, from + run.size, size) {
          tree.replace(from, words.items(run))
          plain = plain[..from] + run + plain[from + run.size..]
        } else {
          expect tree.replace(from, words.items(run)) fails InvalidRange { .. }
        }
      }
      :rewrite(ends, stop) => {
        (from, to) = range_in(size, ends)
        if is_valid(from, to, size) {
          outcome = tree.rewrite(from, to, (index, item) => {
            if index == stop { :decline } else { :put(["{index}<{item[0]}"]) }
          })

          if from <= stop < to {
            expect outcome == :declined_at(stop)
          } else {
            expect outcome == :rewritten
            for index in from..to { plain[index] = "{index}<{plain[index]}" }
          }
        } else {
          expect tree.rewrite(from, to, (_, _) => :put([])) fails InvalidRange { .. }
        }
      }
      :fold(ends) => {
        (from, to) = range_in(size, ends)
        if is_valid(from, to, size) {
          expect tree.fold(from, to) == plain[from..to]
          expect tree.read(from, to) == words.items(plain[from..to])
        } else {
          expect tree.fold(from, to) fails InvalidRange { .. }
          expect tree.read(from, to) fails InvalidRange { .. }
        }
      }
      :search(ends, limit) => {
        (from, to) = range_in(size, ends)
        if is_valid(from, to, size) {
          first = tree.find_first(from, to, run => is_longer(run, limit))
          last = tree.find_last(from, to, run => is_longer(run, limit))
          expect first == plain_first(plain, from, to, limit)
          expect last == plain_last(plain, from, to, limit)
        } else {
          expect tree.find_first(from, to, _ => true) fails InvalidRange { .. }
          expect tree.find_last(from, to, _ => true) fails InvalidRange { .. }
        }
      }
      :preview(update_ends, ends) => {
        (start, end) = range_in(size, update_ends)
        (from, to) = range_in(size, ends)
        if not is_valid(start, end, size) {
          expect tree.preview(start, end, "?", from, to) fails problem
            and problem == InvalidRange { from: start, to: end, size }
        } else if not is_valid(from, to, size) {
          expect tree.preview(start, end, "?", from, to) fails problem
            and problem == InvalidRange { from, to, size }
        } else {
          var trial = copy plain
          for index in start..end { trial[index] += "?" }
          expect tree.preview(start, end, "?", from, to) == trial[from..to]
        }
      }
    }

    expect tree.fold(0, size) == plain
    expect every index, word in plain { tree.get(index) == some([word]) }
  }
}
