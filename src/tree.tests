import random { Rng }

fn any_item(edit rng: Rng, number: Size, spread: Int) -> Item {
  radius = rng.below(20) >> rng.below(6)
  var center = [0; 3], low = [0; 3], high = [0; 3]
  for axis in 0..3 {
    center[axis] = rng.between(-spread, spread)
    (low[axis], high[axis]) = (center[axis] - radius, center[axis] + radius)
  }

  Item { number, center, bounds: Bounds { low, high } }
}

test "a tree gives each item that touches a region once, and no other" {
  var rng = random.new(each(0..3))
  spread = each(0, 3, 30)
  var items =
    List.filled_by(each(1, leaf_size, leaf_size + 1, 300), at => any_item(edit rng, at, spread))
  tree = Tree.of(edit items)
  for _ in 0..20 {
    region = any_item(edit rng, 0, spread).bounds
    touching = items.filter(item => [0, 1, 2].all(axis => {
      max(item.bounds.low[axis], region.low[axis]) <= min(item.bounds.high[axis], region.high[axis])
    }))

    var numbers = List<Size>()
    tree.collect(region, edit numbers)
    expect numbers.sorted() == touching.map(item => item.number).sorted()
  }
}
