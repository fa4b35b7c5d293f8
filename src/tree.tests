import big { Integer }
import random { Rng }
import ./exact { Vector }
import ./probe { Reach }

// Numbers this small are their own keys.
fn any_item(edit rng: Rng, number: Size, spread: Int) -> Item {
  var center_keys = [0; 3]
  for edit x in center_keys { x = rng.between(-spread, spread) }
  Item { number, center_keys, radius_key: rng.below(20) >> rng.below(6) }
}

fn are_touching(first: Item, second: Item) -> Bool {
  squared = [0, 1, 2].sum(axis => (first.center_keys[axis] - second.center_keys[axis]).pow(2))
  squared <= (first.radius_key + second.radius_key).pow(2)
}

test "a tree gives each waiting item that touches a ball once, and no other" {
  var rng = random.new(each(0..3))
  spread = each(0, 3, 30)
  var items =
    List.filled_by(each(1, leaf_size, leaf_size + 1, 300), at => any_item(edit rng, at, spread))
  tree = Tree.of(edit items)
  for _ in 0..20 {
    (ball, is_done) = (any_item(edit rng, 0, spread), items.map(_ => rng.chance(0.25)))
    touching = items.filter(item => not is_done[item.number] and are_touching(item, ball))

    [x, y, z] = ball.center_keys
    reach = Reach(Integer.from_int(ball.radius_key), Integer.from_int(19))
    var numbers = List<Size>()
    tree.collect(Probe(Vector(x, y, z), reach), is_done, edit numbers)
    expect numbers.sorted() == touching.map(item => item.number).sorted()
  }
}
