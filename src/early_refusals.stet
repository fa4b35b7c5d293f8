// Tells, without searching, that some scenes have too many links. It's never wrong to say so, and a
// scene that it lets through is still held to the limit as its links are found.

import big { Integer }
import ./exact { Vector }
import ./scene { Scene }

pub fn surely_has_too_many(scene: Scene, dimensions: Int, limit: Int) -> Bool {
  require scene.sites.size > 0

  has_too_many_copies(scene, dimensions, limit) or is_too_crowded(scene, limit)
}

// Whether one site surely has too many links to its own copies, which might be too many to count.
fn has_too_many_copies(scene: Scene, dimensions: Int, limit: Int) -> Bool {
  fewest =
    scene.home.fewest_own_links(scene.cutoff.add(scene.largest_radius.mul_int(2)), dimensions)
  fewest.compare(Integer.from_int(limit)) > 0
}

// Whether there are too many pairs of sites that share a small cube. Its side is at most half of
// either's reach, or else it holds just one position, so they're all linked. Without this, each
// site that's just out of a crowd's reach could test all of it before the crowd's turn came.
fn is_too_crowded(scene: Scene, limit: Int) -> Bool {
  var crowds = Map<(Int, Vector), Int>(), spare = limit
  for site in scene.sites {
    zeros = max(scene.cutoff.add(site.radius.mul_int(2)).magnitude.bit_length() - 2, 0)
    Vector { x, y, z } = site.inside.vector
    cube = Vector { x: x.shr(zeros), y: y.shr(zeros), z: z.shr(zeros) }
    edit crowd = crowds.get_or_insert((zeros, cube), 0)
    if crowd > spare { return true }
    spare -= crowd
    crowd += 1
  }

  false
}
