// A module whose own claims rest on the package's. A dike is a row of sections, and water gets over
// any that's lower than it.
import acme/segment_tree { Algebra, SegmentTree }

pub type Work = raise_to(u16) | rebuild_at(u16)

// A summary is the height of a stretch's lowest section.
fn lower(left: u16, right: u16) -> u16 { min(left, right) }

fn both(earlier: Work, later: Work) -> Work {
  match (earlier, later) {
    (_, :rebuild_at(_)) => later
    (:raise_to(a), :raise_to(b)) => :raise_to(max(a, b))
    (:rebuild_at(a), :raise_to(b)) => :rebuild_at(max(a, b))
  }
}

fn after_work(work: Work, height: u16) -> u16 {
  match work {
    :raise_to(least) => max(height, least)
    :rebuild_at(exactly) => exactly
  }
}

fn lows() -> Algebra<u16, Work> {
  claim result.is_lawful()

  Algebra { identity: u16.max_value(), combine: lower, compose: both, apply: after_work }
}

pub type Dike { tree: SegmentTree<u16, Work> }
  claim @tree.is_valid() and identical(@tree.algebra, lows())

pub spec fn Dike.heights(self) -> [u16] { @tree.items() }

pub fn Dike.new(take heights: List<u16>) -> Dike {
  claim result.heights() == old heights

  Dike { tree: SegmentTree.new(lows(), heights) }
}

pub fn Dike.height(self, at: Int) -> u16? {
  claim result == @heights().get(at)

  @tree.get(at)
}

pub fn Dike.carry_out(edit self, from: Int, to: Int, work: Work) {
  claim succeeds == (0 <= from <= to <= old @heights().size)
  claim @heights().size == old @heights().size
  claim every at, height in old @heights() {
    @heights()[at] == if succeeds and from <= at < to { after_work(work, height) } else { height }
  }

  @tree.update(from, to, work)
}

pub fn Dike.profile(self) -> List<u16> {
  claim succeeds and result == @heights()

  @tree.read(0, @tree.size())
}

pub fn Dike.record_survey(edit self, from: Int, measured: [u16]) {
  claim succeeds == (0 <= from and from + measured.size <= old @heights().size)
  claim @heights().size == old @heights().size
  claim every at, height in old @heights() {
    is_measured = succeeds and from <= at < from + measured.size
    @heights()[at] == if is_measured { measured[at - from] } else { height }
  }

  @tree.replace(from, measured)
}

pub fn Dike.record_breach(edit self, at: Int) {
  claim succeeds == (0 <= at < old @heights().size)
  claim if succeeds { @heights() == (old @heights()).with_item_at(at, 0) }

  @tree.set(at, 0)
}

// Lowers every section, unless one of them is too low for that.
pub fn Dike.scrape(edit self, depth: u16) -> Bool {
  claim succeeds and result == every height in old @heights() { height >= depth }
  claim @heights().size == old @heights().size
  claim succeeds and every at, height in old @heights() {
    @heights()[at] == if result { height - depth } else { height }
  }

  outcome = @tree.rewrite(0, @tree.size(), (_, height) => {
    if height < depth { :decline } else { :put(height - depth) }
  })

  outcome is :rewritten
}

// Raises each section to the highest before it. A function with effects leaves the tree valid too.
pub fn Dike.level_up(edit self, from: Int, to: Int) {
  claim @heights().size == old @heights().size
  claim every at, height in old @heights() { from <= at < to or @heights()[at] == height }

  var highest: u16 = 0
  _ = @tree.rewrite(from, to, (_, height) => {
    highest = max(highest, height)
    :put(highest)
  })
}

pub fn Dike.holds(self, water: u16) -> Bool {
  claim succeeds and result == every height in @heights() { height >= water }

  proof @fold_shows_leak(0, @tree.size(), water)
  @tree.fold(0, @tree.size()) >= water
}

// Whether the whole dike would hold if some work were carried out first.
pub fn Dike.would_hold(self, from: Int, to: Int, work: Work, water: u16) -> Bool {
  claim succeeds == (0 <= from <= to <= @heights().size)
  claim if succeeds {
    result == every at, height in @heights() {
      (if from <= at < to { after_work(work, height) } else { height }) >= water
    }
  }

  spec planned = lows().plain_update(@heights(), from, to, work)
  proof lowest_shows_leak(planned[0..@tree.size()], water)
  @tree.preview(from, to, work, 0, @tree.size()) >= water
}

pub fn Dike.first_leak(self, water: u16) -> Int? {
  claim succeeds and every at in 0..(result else @heights().size) { @heights()[at] >= water }
  claim if succeeds and result is some(at) { @heights()[at] < water }

  prove every at in 0..@tree.size() {
    (@tree.plain_fold(0, at + 1) >= water) == @holds_along(0, at + 1, water)
  } by {
    @fold_shows_leak(0, at + 1, water)
  }

  @tree.find_first(0, @tree.size(), lowest => lowest < water)
}

pub fn Dike.last_leak(self, water: u16) -> Int? {
  claim succeeds and every at in (result else -1) + 1..@heights().size { @heights()[at] >= water }
  claim if succeeds and result is some(at) { @heights()[at] < water }

  prove every at in 0..@tree.size() {
    (@tree.plain_fold(at, @tree.size()) >= water) == @holds_along(at, @tree.size(), water)
  } by {
    @fold_shows_leak(at, @tree.size(), water)
  }

  @tree.find_last(0, @tree.size(), lowest => lowest < water)
}

spec fn Dike.holds_along(self, from: Int, to: Int, water: u16) -> Bool {
  require 0 <= from, to <= @heights().size

  every at in from..to { @heights()[at] >= water }
}

proof fn Dike.fold_shows_leak(self, from: Int, to: Int, water: u16) {
  require 0 <= from <= to <= @heights().size
  decreases to - from
  claim (@tree.plain_fold(from, to) >= water) == @holds_along(from, to, water)

  if from < to { @fold_shows_leak(from, to - 1, water) }
}

proof fn lowest_shows_leak(heights: [u16], water: u16) {
  decreases heights.size
  claim (lows().plain_fold(heights) >= water) == every height in heights { height >= water }

  if heights.size > 0 { lowest_shows_leak(heights[..heights.size - 1], water) }
}
