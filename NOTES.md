# Notes

## Open questions
- SPEC.md asks for one label per voxel, but doesn't say how wide. Labels are 32 bits here, so a grid
  has at most 4,294,967,295 voxels, and a larger one is refused. Going further would double the
  memory of every grid's labels.

## Rules that must always hold
1. Two empty voxels share a label exactly when a path of empty voxels links them, as a plain flood
   fill would find. A solid voxel has no label.
2. A region is named after its first voxel in scan order.
3. Every region is reported once, with its true size, and is said to carry water exactly when it
   touches both the top and the bottom.
4. Labels and reports are the same for any number of threads and any thickness of slab.
5. A hundred million voxels take seconds, and little memory beyond one label each, however many
   regions they hold and however those wind.
6. The same recipe always makes the same puck, on any number of threads.

## Other rules
- In a grid with one layer, that layer is both the top and the bottom, so every region carries water.
- A slab that's thicker than the grid is the whole grid, and the last slab may be thinner than the rest.
- Slabs that are so thin that there would be more than 4,096 are made thicker, which changes no answer.
- Two labellings are equal exactly when their grids are.
- A puck's porosity is a share of its basket, and not of the whole grid, whose corners are solid.
  Packing stops at the first ground that reaches it, so grounds that are large for the grid overshoot.
- Each ground is 0.7 to 1.3 times its typical size. Fines are typically a quarter of the grind, and
  at least one voxel.
