// Plans a search's turns: their order, how far each one looks, and the tree that they ask.

import big
import ./coarse { key_of }
import ./probe { Ball, Reach, keys_of }
import ./scene { Scene, Site }
import ./tree { Item, Tree }

spec fn ball_of(site: Site) -> Ball {
  Ball { center: site.inside.vector.value(), radius: site.radius.value() }
}

// Whether each site has an item that stands for it.
pub spec fn is_indexed_by(scene: Scene, items: [Item]) -> Bool {
  opaque
  every number, site in scene.sites {
    any item in items { item.number == number and item.bounds().holds(ball_of(site)) }
  }
}

// How many binary digits a site's radius has.
pub spec fn radius_digits(scene: Scene, number: Int) -> Int {
  if scene.sites.get(number) is some(site) {
    big.bit_size(site.radius.magnitude.value())
  } else {
    0
  }
}

// Returns a tree of the sites, and the order of their turns. Those with the most digits in their
// radii go first, so that one large site doesn't make all the others look far. Otherwise they keep
// the tree's order, in which each turn reads much the same memory as the last.
pub fn plan(scene: Scene) -> (Tree, List<Size>) {
  claim is_indexed_by(scene, result.0.items())
  claim every number in 0..scene.sites.size { result.1.has(number) }
  claim every later, number in result.1 {
    every earlier in 0..later {
      radius_digits(scene, number) <= radius_digits(scene, result.1[earlier])
    }
  }

  var items = List.filled_by(scene.sites.size, number => {
    Site { inside, radius, given: _ } = scene.sites[number]
    Item { number, center_keys: keys_of(inside.vector), radius_key: key_of(radius) }
  })

  index = Tree.of(edit items)

  var order = items.map(item => item.number)
  digits = scene.sites.map(site => site.radius.magnitude.bit_length())
  order.sort_by_int(number => -digits[number])
  (index, order)
}

// How far a site has to look on its turn. No site that's still waiting has more than twice its
// radius, so a giant that has had its turn costs the small ones nothing.
pub fn reach_of(scene: Scene, number: Size) -> Reach {
  proved require scene.is_valid()
  claim result.own.value() == scene.cutoff.value() + scene.sites[number].radius.value()
  claim every other, site in scene.sites {
    if radius_digits(scene, other) <= radius_digits(scene, number) {
      site.radius.value() <= result.widest()
    }
  } by {
    if radius_digits(scene, other) <= radius_digits(scene, number) {
      no_more_digits_is_at_most_twice(site.radius.value(), scene.sites[number].radius.value())
    }
  }

  radius = scene.sites[number].radius
  twice = radius.mul_int(2)
  widest = if twice.compare(scene.largest_radius) < 0 { twice } else { scene.largest_radius }
  Reach(scene.cutoff.add(radius), widest)
}

proof fn no_more_digits_is_at_most_twice(small: Int, large: Int) {
  require small >= 0, large >= 0, big.bit_size(small) <= big.bit_size(large)
  claim small <= 2 * large
}
