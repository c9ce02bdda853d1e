// Finds which pores join up in a three-dimensional grid of solid and empty voxels.

pub module

import ./grid
import ./shape

pub type Side = shape.Side
pub type Shape = shape.Shape
pub type BadShape = shape.BadShape
pub type Position = shape.Position
pub type Grid = grid.Grid
