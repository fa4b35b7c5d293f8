// Geometry in a slanted box that repeats forever, in one, two or three dimensions.
//
// A point is an array of its coordinates. A *shift* is a whole number for each of the box's edges,
// and moving a point by a shift gives a *copy* of it.

pub module

import ./src/displacement
import ./src/periodic_box
import ./src/problem
import ./src/tracks

pub type PeriodicBox<n> = periodic_box.PeriodicBox<n>
pub type Displacement<n> = displacement.Displacement<n>
pub type Image<n> = periodic_box.Image<n>
pub type Tracker<n> = tracks.Tracker<n>
pub type Problem = problem.Problem

// Undoes a track's jumps across the walls. The first point stays where it is, and each later one
// becomes its copy nearest to the one before. For a track that's too long to hold, use a Tracker.
pub fn unwrap<n>(box: PeriodicBox<n>, track: [[F64; n]]) -> List<Image<n>> fails Problem {
  var tracker = Tracker<n>.new()
  track.map(point => tracker.follow(box, point))
}
