# Reviews

## 2027-01-07, at cbd5822
One minor bug, about time. No wrong label, region, width, profile or puck, and no panic on allowed input.

### Bug
**A wide, flat puck with a fine grind takes a minute or more to pack.**
- **Input:** `puck.pack(Shape(10_000, 10_000, 1), Recipe { grind: 1.0, porosity: 0.05, seed: 1 })`, in an optimized build on four idle cores.
- **Right answer:** seconds. Rule 5 of NOTES.md excepts only a very narrow grid or a porosity near 0, and README.md says that its Limits have the worst cases. At 640 x 640 x 250, this recipe takes 4.9 s, or 17 s on one core.
- **What it did:** it took 59 s. It took 33 s with a porosity of 0.2 and no fines, and 80 s with a porosity of 0.01, where 640 x 640 x 250 takes 7 s. With a grind of 16 and a porosity of 0.2, it takes 1.5 s.

### For the owner to decide
Both are gaps that README.md names.
1. **With a voxel size, a particle that exactly fits can be said to lodge.** This is the open question in NOTES.md, and departs from the ticket.
   - Pack `Shape(200, 200, 60)` with `Recipe { grind: 12.0, porosity: 0.3 }`, which is the demo's first puck, and measure it with a voxel size of 1.2. Its throat is 3 voxels, which shows as 3.60 um.
   - A diameter of 3.6 has depth 30, and gets through no region. The ticket gives it the answers of 3.6 / 1.2 = 3 voxels, which are depth 59 and one region.
   - Round numbers often do this. For sizes of 0.1 to 50 in steps of 0.1, and widths of 3, 5, 7 and 9 voxels, the product written as a decimal doesn't fit in 361 of 2,000 cases. Dividing, as the ticket says, would mend 114 of those but spoil 47 others. So neither rule makes an exact fit dependable.
2. **A very narrow puck can take longer than the "up to 80 s" under Limits.** `Shape(1, 1, 100_000_000)` with a grind of 1 took 71 s at a porosity of 0.2, and 130 s at 0.05.

### What was tried
All but the demo went through a separate program that added the package with `stet add`.
- **Answers.** 8,752 grids, of pucks and twenty patterns such as cones, gyroids, mazes, sieves and tangled noise, on 1 to 8 threads, with and without AVX-512. Labels and regions matched the tests' flood fill at three thicknesses. Widths, profiles, depths and particles' labellings matched newly written models, at voxel sizes from 0.001 to 1,000,000, and at a reported figure, just above it, and the extreme diameters.
- **Pucks.** 3,364 matched the plain packer, with the ends of the grind, the fines and the seed, porosities from 0.0001 to 1, and grinds where the packer changes its method.
- **Time and memory.** 84 grids of a hundred million voxels, from a cube to a single layer or column. Labelling took at most 3.1 s, measuring 5.2 s and a profile 6 s, within 823 MB. About 50 pucks of that size were timed too. Nothing larger was tried.
- **Callers.** Eight tasks at once, a closure that fails in `Grid.of`, not-a-number, places just outside the grid, and odd options for the demo. Each did as documented.

## 2027-01-07, at 9a64ea7
No new bug. This review looked where the one above didn't. Times are from optimized builds on four idle cores.

The bug above is still there, and isn't only in a single layer. Its recipe takes 57 s at 7,071 x 7,071 x 2, 33 s at 5,773 x 5,773 x 3, 22 s at 4,472 x 4,472 x 5, and 10 s at 3,162 x 3,162 x 10.

### For the owner to decide
Each is a gap that README.md or NOTES.md names. The two above are still open as well.
1. **A finer scan of the same channel can show a narrower throat.** A channel an even number of voxels across reads one narrower, as rule 7 requires, and that shows when scans of different resolution are compared. A straight square channel 100 um across has a throat of 50, 75, 100, 90 and 95 um at voxel sizes of 50, 25, 20, 10 and 5. A particle of 80 um can't enter it at 25, and gets through at 20.
2. **The demo's porosity column shows what was asked for, which a coarse grind overshoots.** With `--grind 200`, the row marked 30% is a puck with 17.9% of its basket empty, and the row marked 20% repeats it. The rows for 10%, 5% and 3% are alike too. Over 200 seeds at the demo's size, asking for 0.3 gave as little as 0.15 with a grind of 100, and 0.26 with 60. With the default of 12, it was always within 0.0005.
3. **Measuring a single layer can take much longer than README.md's times suggest.** It says that such a grid mostly uses one thread, and gives 2.8 s for an empty one. Empty layers of a hundred million voxels that are 1,024, 8,192 or 16,384 wide took 10 to 12 s. Beyond the size that rule 11 covers, it's minutes: 138 s for a nearly empty 46,349 x 46,349 x 1, and 363 s for an empty 65,535 x 65,537 x 1, where README.md gives 32 s for a puck that large. Sampled widths of those two were right.

### What was tried
- **Widths beyond 2^31 voxels,** in five grids of up to the largest size. A puck under a very long shaft had the widths, profile, depths and particle's labels of the same puck under a short one. In open grids with up to 40 solid voxels, two million sampled widths each matched a direct formula, up to the greatest possible width of 65,535.
- **Pucks beyond 2^31 voxels.** Nine matched the plain packer. They were tall, deep, flat, cubic or a single line, with grinds from 2.5 to 1,000,000.
- **Time and memory** at a hundred million voxels, for sides that are powers of two, random tree mazes, and columns that cross every seam of one-layer slabs. Labelling the columns took at most 1.7 s and 425 MB. A profile took at most 6.4 s and 804 MB.
- **Closures for `Grid.of`** that read files, sleep, keep state, or call the package again, at 18 widths from 1 to 5,000.
- **Callers.** Whole studies inside `parallel.map`, `cores.map` and `cores.compute` gave the usual answers. So did the next study after one was canceled, or stopped by a limit on time or memory. Memory didn't grow over 100,000 small studies.
- **Builds.** README.md's three samples ran as written, and `stet release` passed for one of them. The package's tests pass as JavaScript and as Wasm, but for the few that those can't run. No other kind of processor was tried.
