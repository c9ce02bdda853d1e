# Notes

## Rules that must always hold
1. Two empty voxels share a label exactly when a path of empty voxels links them, as a plain flood
   fill would find. A solid voxel has no label.
2. A region is named after its first voxel in scan order.
3. Every region is reported once, with its true size, and is said to carry water exactly when it
   touches both the top and the bottom.
4. Every answer, for water or for a particle, is exact, and is the same for any number of threads
   and any thickness of slab.
5. On a hundred million voxels, every call takes seconds, however many regions there are, however
   wide or winding they are, and however flat the grid is. The exception is packing a very narrow
   grid, or to a porosity near 0.
   - Labelling for water takes little memory beyond one label a voxel, and the answers about
     particles take little beyond two. The list of wet regions may cost what it holds.
   - A grid of a common width, such as 8,192, takes at most half as long again to measure as one
     that's two voxels narrower.
   - No voxel size takes noticeable time or memory.
6. The same recipe always makes the same puck, on any number of threads.
7. An empty voxel's width is what `(2.0 * F64(n).sqrt() - 1.0) * voxel_size` gives, where n is the
   squared straight-line distance in voxels from its centre to the nearest solid voxel's. A solid
   voxel has no width.
   - All that's beyond the four sides is solid, and what's above the top or below the bottom isn't.
   - If the width is a whole number of voxels, and the size has at most nine significant digits,
     the width is the larger of that product and the same product written as a decimal. So a
     particle that exactly fits gets in, whether its diameter was multiplied out or typed.
8. A particle fits at an empty voxel whose width is at least its diameter, with no tolerance. Its
   labelling is the ordinary one of the grid in which only those voxels are empty.
9. A particle enters anywhere in the top layer that it fits, and moves across faces in any
   direction. It reaches a layer exactly when its diameter is at most that layer's figure in the
   profile. So its labelling, its depth and the throat always agree, even when a reported figure is
   handed straight back as the diameter.
10. A voxel size is from 0.001 to 1,000,000 micrometres, and is 1 if none is given. It's the unit of
    widths, the profile's figures and particles' diameters, and of nothing else.

## Other rules
- A slab that's thicker than the grid is the whole grid, and the last slab may be thinner than the rest.
- Slabs that are so thin that there would be more than 4,096 are made thicker.
- Two labellings are equal exactly when their grids are.
- Each ground is 0.7 to 1.3 times its typical size.
- Changing a grid doesn't change the widths that were measured in it.
- The demo heads its column `throat (um)` whenever `--voxel-size` is given, even as 1.
