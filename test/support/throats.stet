// Prints the throats of two pucks of a hundred million voxels, and how deep a diameter of 4 gets.
import pores { Shape }
import ../../particles
import ../../puck { Recipe }

fn main() {
  for porosity in [0.2, 0.35] {
    grid = puck.pack(Shape(640, 640, 250), Recipe { grind: 16.0, fines: 0.15, porosity, seed: 1 })
    profile = particles.measure(grid).profile()
    Console.print("{profile.throat() else 0.0} {profile.depth_reached(4.0) else -1}")
  }
}
