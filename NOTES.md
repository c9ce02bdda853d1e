# Notes

## Open questions
- SPEC.md asks for one label per voxel, but doesn't say how wide. Labels are 32 bits here, so a grid
  has at most 4,294,967,295 voxels, and a larger one is refused. Going further would double the
  memory of every grid's labels.
- Does rule 5 cover `wet_regions()`? It returns a list, which takes 32 bytes a region as it's made.
  That's small for a puck, but a flat checkerboard of a hundred million voxels peaks at 1.6 GB. An
  iterator would take nothing, but would break callers that use the list. Today such a caller can go
  through `regions()` instead.
- Does rule 5 cover packing every shape and recipe? A hundred million voxels take 6 to 12 s if the
  grid is one voxel wide, and up to 80 s if the grind is 1 too. A grind of 1 with a porosity of one
  in a million takes about 70 s at 640 x 640 x 250. Narrow grids are packed on one thread, and would
  need a parallel packer of their own. Or these could be refused.
- Should `fines` be the exact share of dust? It's the share in a puck that's much larger than its
  grounds, and a smaller one gets more, as large grounds more often fall outside it. 0.15 gives 0.16
  at 640 x 640 x 250 with a grind of 16, 0.18 in the demo, and 0.39 in a single layer. Correcting it
  would change the puck that nearly every recipe makes.

## Rules that must always hold
1. Two empty voxels share a label exactly when a path of empty voxels links them, as a plain flood
   fill would find. A solid voxel has no label.
2. A region is named after its first voxel in scan order.
3. Every region is reported once, with its true size, and is said to carry water exactly when it
   touches both the top and the bottom.
4. Labels and reports are the same for any number of threads and any thickness of slab.
5. A hundred million voxels take seconds, and little memory beyond one label each, however many
   regions they hold and however those wind.
6. The same recipe always makes the same puck, on any number of threads.

## Other rules
- In a grid with one layer, that layer is both the top and the bottom, so every region carries water.
- A slab that's thicker than the grid is the whole grid, and the last slab may be thinner than the rest.
- Slabs that are so thin that there would be more than 4,096 are made thicker, which changes no answer.
- Two labellings are equal exactly when their grids are.
- A puck's porosity is a share of its basket, and not of the whole grid, whose corners are solid.
  Packing stops at the first ground that reaches it, so grounds that are large for the grid overshoot.
- Each ground is 0.7 to 1.3 times its typical size. Fines are typically a quarter of the grind, and
  at least one voxel.
