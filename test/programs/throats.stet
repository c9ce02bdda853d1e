// Prints the throats of two pucks of a hundred million voxels, and how deep a diameter of 4 gets.
// Then it prints the first one's in micrometres, with the depths of three diameters.
import pores { Grid, Shape }
import ../../particles
import ../../puck { Recipe }

fn main() {
  for porosity in [0.2, 0.35] {
    profile = particles.measure(pack(porosity)).profile()
    Console.print("{profile.throat() else 0.0} {profile.depth_reached(4.0) else -1}")
  }

  profile = particles.measure(pack(0.2), voxel_size: 25.0).profile()
  depths = [60.0, 90.0, 100.0].map(diameter => profile.depth_reached(diameter) else -1)
  Console.print("{(profile.throat() else 0.0).to_fixed(2)} {depths}")
}

fn pack(porosity: F64) -> Grid {
  puck.pack(Shape(640, 640, 250), Recipe { grind: 16.0, fines: 0.15, porosity, seed: 1 })
}
