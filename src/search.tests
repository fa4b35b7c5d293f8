import big { Integer }
import random { Rng }
import ./home_box { HomeBox }
import ./exact { Basis }
import ./scene { Site }

// Sites of very mixed sizes. Every number is multiplied by 2^zeros.
fn any_scene(edit rng: Rng, zeros: Size, middle: Int) -> Scene {
  (scale, side) = (Integer.from_int(1).shl(zeros), 1 << 30)
  home = HomeBox(Basis {
    a: Vector(side, 0, 0).times(scale),
    b: Vector(0, side, 0).times(scale),
    c: Vector(0, 0, side).times(scale),
  })

  sites = List.filled_by(60, _ => {
    point = Vector(middle + rng.below(40), rng.below(40) - middle, rng.between(-20, 20))
    Site(home, point.times(scale), scale.mul_int(rng.below(32) >> rng.below(6)))
  })

  cutoff = scale.mul_int(rng.below(3))
  Scene { home: home, sites, cutoff, largest_radius: scale.mul_int(31) }
}

// The exact test is the slow part, so this is what keeps a search's cost in step with its links.
test "the sites that are put to the exact test are those within reach, at any scale" {
  var rng = random.new(each(0..4))
  scene = any_scene(edit rng, each(0, 24, 48, 100, 1_500), each(0, 1 << 28))
  (index, _) = turns.plan(scene)
  search = Search { scene, index, is_done: scene.sites.map(_ => false) }
  for site in scene.sites {
    reach = scene.cutoff.add(site.radius)
    nearby = search.sites_near(site.inside.vector, Reach(reach, scene.largest_radius))
    for number, other in scene.sites {
      expect nearby.has(number) == other.is_touching(site.inside.vector, reach)
    }
  }
}
