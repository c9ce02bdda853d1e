# Reviews

## 2027-01-07, at cbd5822
One minor bug, about time. No wrong label, region, width, profile or puck, and no panic on allowed input.

### Bug
**A wide, flat puck with a fine grind takes a minute or more to pack.**
- **Input:** `puck.pack(Shape(10_000, 10_000, 1), Recipe { grind: 1.0, porosity: 0.05, seed: 1 })`, in an optimized build on four idle cores.
- **Right answer:** seconds. Rule 5 of NOTES.md excepts only a very narrow grid or a porosity near 0, and README.md says that its Limits have the worst cases. At 640 x 640 x 250, this recipe takes 4.9 s, or 17 s on one core.
- **What it did:** it took 59 s. It took 33 s with a porosity of 0.2 and no fines, and 80 s with a porosity of 0.01, where 640 x 640 x 250 takes 7 s. With a grind of 16 and a porosity of 0.2, it takes 1.5 s.

### For the owner to decide
Both are gaps that README.md names.
1. **With a voxel size, a particle that exactly fits can be said to lodge.** This is the open question in NOTES.md, and departs from the ticket.
   - Pack `Shape(200, 200, 60)` with `Recipe { grind: 12.0, porosity: 0.3 }`, which is the demo's first puck, and measure it with a voxel size of 1.2. Its throat is 3 voxels, which shows as 3.60 um.
   - A diameter of 3.6 has depth 30, and gets through no region. The ticket gives it the answers of 3.6 / 1.2 = 3 voxels, which are depth 59 and one region.
   - Round numbers often do this. For sizes of 0.1 to 50 in steps of 0.1, and widths of 3, 5, 7 and 9 voxels, the product written as a decimal doesn't fit in 361 of 2,000 cases. Dividing, as the ticket says, would mend 114 of those but spoil 47 others. So neither rule makes an exact fit dependable.
2. **A very narrow puck can take longer than the "up to 80 s" under Limits.** `Shape(1, 1, 100_000_000)` with a grind of 1 took 71 s at a porosity of 0.2, and 130 s at 0.05.

### What was tried
All but the demo went through a separate program that added the package with `stet add`.
- **Answers.** 8,752 grids, of pucks and twenty patterns such as cones, gyroids, mazes, sieves and tangled noise, on 1 to 8 threads, with and without AVX-512. Labels and regions matched the tests' flood fill at three thicknesses. Widths, profiles, depths and particles' labellings matched newly written models, at voxel sizes from 0.001 to 1,000,000, and at a reported figure, just above it, and the extreme diameters.
- **Pucks.** 3,364 matched the plain packer, with the ends of the grind, the fines and the seed, porosities from 0.0001 to 1, and grinds where the packer changes its method.
- **Time and memory.** 84 grids of a hundred million voxels, from a cube to a single layer or column. Labelling took at most 3.1 s, measuring 5.2 s and a profile 6 s, within 823 MB. About 50 pucks of that size were timed too. Nothing larger was tried.
- **Callers.** Eight tasks at once, a closure that fails in `Grid.of`, not-a-number, places just outside the grid, and odd options for the demo. Each did as documented.
