// What a search for links is given, in whole numbers, and which links are within reach there.

import big { Integer }
import ./home_box { HomeBox }
import ./exact { SpecVector, Vector }
import ./hop { Hop }
import ./links { SpecLink }
import ./padding { is_own }

// A point's copy that's inside the home box, and its radius.
pub data Site { inside: Hop, radius: Integer, given: ProofOnly<SpecVector> }

pub fn Site.new(home: HomeBox, point: Vector, radius: Integer) -> Site {
  Site { inside: home.copy_inside(point), radius, given: proof_only(point.value()) }
}

pub spec fn Site.touches(self, center: SpecVector, radius: Int) -> Bool {
  @inside.vector.value().minus(center).is_within(radius + @radius.value())
}

pub fn Site.is_touching(self, center: Vector, radius: Integer) -> Bool {
  claim if radius.value() + @radius.value() >= 0 {
    result == @touches(center.value(), radius.value())
  }

  reach = radius.add(@radius)
  @inside.vector.minus(center).length_squared().compare(reach.mul(reach)) <= 0
}

// Two sites reach as far as the cutoff plus both of their radii.
pub data Scene { home: HomeBox, sites: List<Site>, cutoff: Integer, largest_radius: Integer }

pub spec fn Scene.is_valid(self) -> Bool {
  opaque
  @cutoff.value() >= 0 and every site in @sites {
    0 <= site.radius.value() <= @largest_radius.value()
      and site.inside.is_copy_of(site.given, @home.edges)
      and @home.holds(site.inside.vector.value())
  }
}

// Whether the copy that a link names is within reach.
pub spec fn Scene.reaches(self, link: SpecLink) -> Bool {
  opaque
  from = @sites.get(link.from) else return false
  to = @sites.get(link.to) else return false
  way = to.given.minus(from.given).plus(@home.edges.travel(link.shift))
  way.is_within(@cutoff.value() + from.radius.value() + to.radius.value())
}

// Whether no link crosses an edge that was added to a line or a plane.
pub spec fn Scene.has_dimensions(self, n: Int) -> Bool {
  opaque
  1 <= n <= 3 and every link: SpecLink {
    if @reaches(link) { is_own(link.shift, n) }
  }
}

pub proof fn reach_is_mutual(scene: Scene, link: SpecLink) {
  require scene.reaches(link)
  claim scene.reaches(link.reversed())
}
