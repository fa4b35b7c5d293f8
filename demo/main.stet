// A tour of the package, in a sheared box from a simulation.

import skewbox { Link, PeriodicBox, nearest_links, reassemble, unwrap }

fn main() {
  box = PeriodicBox([[10.0, 0.0, 0.0], [24.0, 8.0, 0.0], [3.0, 18.0, 9.0]])

  Console.print("The shortest equivalent edges:")
  for edge in box.short_edges() { Console.print("  {edge.vector}, by the shift {edge.shift}") }

  nearest = box.displacement([1.0, 1.0, 1.0], [30.0, 20.0, 8.0])
  Console.print("The nearest copy of a point is {nearest.length().to_fixed(2)} away:")
  Console.print("  {nearest.vector}, by the shift {nearest.shift}")

  show_track(box)
  show_groups(box)
}

fn show_track(box: PeriodicBox<3>) {
  recorded = [[8.0, 1.0, 0.5], [11.0, 1.0, 0.5], [4.0, 1.0, 0.5], [9.0, 19.0, 8.5]]
  Console.print("An atom that jumped across two walls:")
  for at, image in unwrap(box, recorded) {
    Console.print("  {recorded[at]} was at {image.position}")
  }
}

fn show_groups(box: PeriodicBox<3>) {
  // The first three are a molecule that a wall has split. The last two repeat along a polymer.
  atoms = [
    [0.5, 0.5, 0.25],
    [9.75, 0.5, 0.25],
    [0.75, 1.25, 0.25],
    [12.0, 10.0, 4.0],
    [16.0, 10.0, 4.0],
  ]
  var bonds = nearest_links(box, atoms, [(0, 1), (0, 2), (3, 4)])

  // This bond doesn't go to the nearest copy, so it gives its own shift.
  bonds.push(Link { from: 4, to: 3, shift: [1, 0, 0] })

  assembly = reassemble(box, atoms, bonds)
  for group in assembly.groups {
    match group.extent {
      :whole => {
        Console.print("Atoms {group.members} are whole:")
        for atom in group.members { Console.print("  {assembly.images[atom].position}") }
      }
      :endless(reason) => {
        Console.print("Atoms {group.members} go on forever:")
        Console.print("  bonds {reason.legs.map(leg => leg.link)} add up to {reason.shift}")
      }
    }
  }
}
