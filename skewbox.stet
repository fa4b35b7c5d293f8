// Geometry in a slanted box that repeats forever, in one, two or three dimensions.
//
// A point is an array of its coordinates. A *shift* is a whole number for each of the box's edges,
// and moving a point by a shift gives a *copy* of it.

pub module

import ./src/displacement
import ./src/periodic_box
import ./src/problem

pub type PeriodicBox<n> = periodic_box.PeriodicBox<n>
pub type Displacement<n> = displacement.Displacement<n>
pub type Problem = problem.Problem
