// A module whose functions can overflow. Its claims can't rest on the tree's answers, but they can
// rest on its size, and on which ranges it refuses.
import acme/segment_tree { Algebra, SegmentTree }

// A summary is the highest balance of a run of days, and an update is an amount to add to each.
pub type Ledger = SegmentTree<Int, Int>

fn higher(left: Int, right: Int) -> Int { max(left, right) }
fn plus(a: Int, b: Int) -> Int { a + b }

pub fn open(days: Size) -> Ledger {
  claim result.size() == days

  balances = Algebra { identity: Int.min_value(), combine: higher, compose: plus, apply: plus }
  SegmentTree.new(balances, List.filled(days, 0))
}

pub fn deposit(edit ledger: Ledger, day: Int, amount: Int) {
  claim succeeds == (0 <= day <= old ledger.size())
  claim ledger.size() == old ledger.size()

  ledger.update(day, ledger.size(), amount)
}

pub fn balance(ledger: Ledger, day: Int) -> Int? {
  claim (result is not none) == (0 <= day < ledger.size())

  ledger.get(day)
}

pub fn peak(ledger: Ledger) -> Int {
  claim succeeds

  ledger.fold(0, ledger.size())
}

pub fn peak_after_deposit(ledger: Ledger, day: Int, amount: Int) -> Int {
  claim succeeds == (0 <= day <= ledger.size())

  ledger.preview(day, ledger.size(), amount, 0, ledger.size())
}

pub fn days_over(ledger: Ledger, limit: Int) -> (Int?, Int?) {
  claim succeeds

  first = ledger.find_first(0, ledger.size(), highest => highest > limit)
  last = ledger.find_last(0, ledger.size(), highest => highest > limit)
  (first, last)
}

pub fn statement(ledger: Ledger) -> List<Int> {
  claim succeeds and result.size == ledger.size()

  ledger.read(0, ledger.size())
}

pub fn restore(edit ledger: Ledger, balances: [Int]) {
  claim succeeds == (balances.size <= old ledger.size())
  claim ledger.size() == old ledger.size()

  ledger.replace(0, balances)
}

pub fn correct(edit ledger: Ledger, day: Int, amount: Int) {
  claim succeeds == (0 <= day < old ledger.size())
  claim ledger.size() == old ledger.size()

  ledger.set(day, amount)
}

pub fn forgive_debts(edit ledger: Ledger) {
  claim succeeds and ledger.size() == old ledger.size()

  _ = ledger.rewrite(0, ledger.size(), (_, amount) => :put(max(amount, 0)))
}
