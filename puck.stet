// Makes up an espresso puck: round grounds in a round basket.
//
// Grounds are dropped at random places until few enough voxels are empty. They may overlap, which
// stands in for the way that tamping crushes them together.

pub module

import ./packer/grounds { Mix }
import ./packer/narrow
import ./packer/tamping
import ./packer/ways
import ./pores { Grid, Shape }
import ./shape { max_voxels }

// A ground's diameter, from one voxel up to the longest side that a grid can have. It's always in
// voxels, unlike a `particles.Diameter`, which may be in micrometres and may be below 1.
pub type Diameter = F64 where 1.0 <= it <= F64(max_voxels)
pub type Share = F64 where 0.0 <= it <= 1.0

// A puck that's only a few grounds thick or wide gets more dust than `fines` says.
pub data Recipe {
  grind: Diameter = 16.0,  // The diameter of a typical ground, in voxels.
  fines: Share = 0.15,     // The share of the coffee that's dust, a quarter of that size.
  porosity: Share = 0.2,   // The share of the basket that's left empty. Tamping harder lowers it.
  seed: Int = 0,
}

// Returns the diameter of a typical fine, which is at least one voxel.
pub fn Recipe.fine_diameter(self) -> Diameter { grounds.typical_fine(@grind) }

// Returns a grid whose basket just fits inside its sides. All that's outside the basket is solid.
//
// The porosity only says when to stop. So lowering it closes some of the same puck's pores, and
// never opens any.
pub fn pack(shape: Shape, recipe: Recipe = Recipe {}) -> Grid {
  mix = Mix(shape, recipe.grind, recipe.fines)
  match ways.choose(shape, recipe.porosity) {
    :solid => Grid(shape)
    :rows => narrow.pack(mix, recipe.porosity, recipe.seed)
    :batches => tamping.tamp(mix, recipe.porosity, recipe.seed)
  }
}
