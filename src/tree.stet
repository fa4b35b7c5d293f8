// Finds which of many balls touch another, by halving them again and again. Empty space costs it
// nothing. It knows each center and radius only by its keys, from coarse.stet.

import sorted
import ./coarse
import ./probe { Ball, Bounds, Probe }

const leaf_size = 16

pub data Item { number: Size, center_keys: [Int; 3], radius_key: Int }

pub fn Item.bounds(self) -> Bounds {
  Bounds { low_keys: @center_keys, high_keys: @center_keys, radius_key: @radius_key }
}

pub type Tree { bounds: Bounds, contents: Contents }
  claim every item in @contents.items() { @bounds.contains(item.bounds()) }

type Contents = leaf(List<Item>) | fork(Tree, Tree)

pub spec fn Tree.items(self) -> [Item] { @contents.items() }

spec fn Contents.items(self) -> [Item] {
  match self {
    :leaf(items) => items
    :fork(lower, upper) => lower.contents.items() + upper.contents.items()
  }
}

// It leaves the items in the tree's order, in which those that are close mostly come together.
pub fn Tree.of(edit items: [Item]) -> Tree {
  require items.size > 0
  claim is_permutation(items, old items) and result.items() == items
  decreases items.size

  if items.size <= leaf_size {
    var bounds = items[0].bounds()
    for item in items { bounds = bounds.union(item.bounds()) }
    return Tree { bounds, contents: :leaf(items) }
  }

  half = items.size / 2
  put_lowest_first(edit items, half)
  lower = Tree.of(edit items[..half])
  upper = Tree.of(edit items[half..])
  Tree { bounds: lower.bounds.union(upper.bounds), contents: :fork(lower, upper) }
}

// Moves this many of the lowest items to the front, along the axis where they're spread widest.
fn put_lowest_first(edit items: [Item], count: Int) {
  claim is_permutation(items, old items)

  axis = widest_axis(items)
  var keys = items.map(item => item.center_keys[axis])
  sorted.select_nth(edit keys, count, (a, b) => a < b)

  // Those that tie with the divider go between the lower ones and the higher.
  var placed = 0
  for most in [keys[count] - 1, keys[count]] {
    for at in placed..items.size {
      if items[at].center_keys[axis] > most { continue }
      items.swap(placed, at)
      placed += 1
    }
  }
}

// Taking the axes in turn would waste splits on a sheet or a thread, whose halves would overlap.
fn widest_axis(items: [Item]) -> Int {
  var all = items[0].bounds()
  for item in items { all = all.union(item.bounds()) }

  [0, 1, 2].max_by(axis => coarse.log2_distance(all.low_keys[axis], all.high_keys[axis]))
    else panic("there are three axes")
}

// Adds the number of each item that may be wanted, unless it's done.
pub fn Tree.collect(self, probe: Probe, is_done: [Bool], edit numbers: List<Size>) {
  claim every number in old numbers { numbers.has(number) }
  claim every ball: Ball {
    every item in @items() {
      if probe.wanted.has(ball)
          and item.bounds().holds(ball)
          and is_done.get(item.number) == false {
        numbers.has(item.number)
      }
    }
  }

  match @contents {
    :leaf(items) => for item in items {
      if not is_done[item.number] and probe.may_find(item.bounds()) { numbers.push(item.number) }
    }
    :fork(lower, upper) => {
      if probe.may_find(lower.bounds) { lower.collect(probe, is_done, edit numbers) }
      if probe.may_find(upper.bounds) { upper.collect(probe, is_done, edit numbers) }
    }
  }
}
