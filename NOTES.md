# Notes

## Rules that must always hold
1. Two empty voxels share a label exactly when a path of empty voxels links them, as a plain flood
   fill would find. A solid voxel has no label.
2. A region is named after its first voxel in scan order.
3. Every region is reported once, with its true size, and is said to carry water exactly when it
   touches both the top and the bottom.
4. Labels and reports are the same for any number of threads and any thickness of slab.
5. Labelling a hundred million voxels for water takes seconds, and little memory beyond one label
   each, however many regions they hold and however those wind. The list of wet regions may cost
   what it holds. Packing as many takes seconds too, however flat the puck, but for a very narrow
   grid or a porosity near 0.
6. The same recipe always makes the same puck, on any number of threads.
7. An empty voxel's width is twice the straight-line distance from its centre to the nearest solid
   voxel's centre, less one, in voxels, and then times the voxel size. All that's beyond the four
   sides is solid, and what's above the top or below the bottom isn't. A solid voxel has no width.
8. A particle fits at an empty voxel whose width is at least its diameter. Its labelling is the
   ordinary one of the grid in which only those voxels are empty.
9. A particle enters anywhere in the top layer that it fits, and moves across faces in any
   direction. It reaches a layer exactly when its diameter is at most that layer's figure in the
   profile. So its labelling, its depth and the throat always agree, even when a reported figure is
   handed straight back as the diameter.
10. Widths, a particle's labelling, its depth and the profile are exact, and the same for any number
    of threads and any thickness of slab.
11. On a hundred million voxels each of those takes seconds, however wide or winding the pores, and
    little memory beyond two labels a voxel. A grid of a common width, such as 8,192, takes at most
    half as long again to measure as one that's two voxels narrower.
12. A voxel size is from 0.001 to 1,000,000 micrometres, and is 1 if none is given. It's the unit of
    widths, the profile's figures and particles' diameters, and of nothing else. A size of 1 changes
    no answer, and no size takes noticeable time or memory.
13. With a voxel size of at most nine significant digits, a particle fits at a width of a whole
    number of voxels if its diameter is that number times the size, written as a decimal. With any
    size, so does a diameter that the caller gets by multiplying a width in voxels by the size.

## Other rules
- In a grid with one layer, that layer is both the top and the bottom, so every region carries water.
- A slab that's thicker than the grid is the whole grid, and the last slab may be thinner than the rest.
- Slabs that are so thin that there would be more than 4,096 are made thicker, which changes no answer.
- Two labellings are equal exactly when their grids are.
- A puck's porosity is a share of its basket, and not of the whole grid, whose corners are solid.
  Packing stops at the first ground that reaches it, so grounds that are large for the grid overshoot.
- Each ground is 0.7 to 1.3 times its typical size. Fines are typically a quarter of the grind, and
  at least one voxel.
- A width is what `(2.0 * F64(n).sqrt() - 1.0) * voxel_size` gives for the whole squared distance n,
  so only the square root and the last product are rounded. Where that falls short of rule 13's
  decimal, the width is the decimal. A diameter is compared with that very number, with no tolerance.
- Changing a grid doesn't change the widths that were measured in it.
- The demo heads its column `throat (um)` whenever `--voxel-size` is given, even as 1.
