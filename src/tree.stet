// Finds which of many upright boxes overlap another, by halving them again and again. Empty space
// costs it nothing. Every coordinate here is a key from coarse.stet.

import sorted
import ./coarse

const leaf_size = 16

pub data Bounds { low: [Int; 3], high: [Int; 3] }
pub data Item { number: Size, center: [Int; 3], bounds: Bounds }

pub type Tree { bounds: Bounds, contents: Contents }
  claim every item in @contents.items() { @bounds.contains(item.bounds) }

type Contents = leaf(List<Item>) | fork(Tree, Tree)

pub spec fn Tree.items(self) -> [Item] { @contents.items() }

spec fn Contents.items(self) -> [Item] {
  match self {
    :leaf(items) => items
    :fork(lower, upper) => lower.contents.items() + upper.contents.items()
  }
}

spec fn Bounds.contains(self, other: Bounds) -> Bool {
  every axis in 0..3 {
    @low[axis] <= other.low[axis] and other.high[axis] <= @high[axis]
  }
}

// Bounds that only touch overlap too.
pub fn Bounds.overlaps(self, other: Bounds) -> Bool {
  (@low[0] <= other.high[0])
    & (other.low[0] <= @high[0])
    & (@low[1] <= other.high[1])
    & (other.low[1] <= @high[1])
    & (@low[2] <= other.high[2])
    & (other.low[2] <= @high[2])
}

fn Bounds.union(self, other: Bounds) -> Bounds {
  claim result.contains(self) and result.contains(other)

  var both = self
  for axis in 0..3 {
    both.low[axis] = min(@low[axis], other.low[axis])
    both.high[axis] = max(@high[axis], other.high[axis])
  }

  both
}

// It leaves the items in the tree's order, in which those that are close mostly come together.
pub fn Tree.of(edit items: [Item]) -> Tree {
  require items.size > 0
  claim is_permutation(items, old items) and result.items() == items
  decreases items.size

  if items.size <= leaf_size {
    var bounds = items[0].bounds
    for item in items { bounds = bounds.union(item.bounds) }
    return Tree { bounds, contents: :leaf(items) }
  }

  half = items.size / 2
  put_lowest_first(edit items, half)
  lower = Tree.of(edit items[..half])
  upper = Tree.of(edit items[half..])
  Tree { bounds: lower.bounds.union(upper.bounds), contents: :fork(lower, upper) }
}

// Moves this many of the lowest items to the front, along the axis where they're spread widest.
fn put_lowest_first(edit items: [Item], count: Int) {
  claim is_permutation(items, old items)

  axis = widest_axis(items)
  var heights = items.map(item => item.center[axis])
  sorted.select_nth(edit heights, count, (a, b) => a < b)

  // Those that tie with the divider go between the lower ones and the higher.
  var placed = 0
  for most in [heights[count] - 1, heights[count]] {
    for at in placed..items.size {
      if items[at].center[axis] > most { continue }
      items.swap(placed, at)
      placed += 1
    }
  }
}

// Taking the axes in turn would waste splits on a sheet or a thread, whose halves would overlap.
fn widest_axis(items: [Item]) -> Int {
  var all = Bounds { low: items[0].center, high: items[0].center }
  for item in items {
    all = all.union(Bounds { low: item.center, high: item.center })
  }

  [0, 1, 2].max_by(axis => coarse.log2_distance(all.low[axis], all.high[axis]))
    else panic("there are three axes")
}

// Adds the number of each item that overlaps the region.
pub fn Tree.collect(self, region: Bounds, edit numbers: List<Size>) {
  claim every number in old numbers { numbers.has(number) }
  claim every item in @items() {
    if item.bounds.overlaps(region) { numbers.has(item.number) }
  }

  match @contents {
    :leaf(items) => for item in items {
      if item.bounds.overlaps(region) { numbers.push(item.number) }
    }
    :fork(lower, upper) => {
      if lower.bounds.overlaps(region) { lower.collect(region, edit numbers) }
      if upper.bounds.overlaps(region) { upper.collect(region, edit numbers) }
    }
  }
}
