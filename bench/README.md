# Time and memory
These are for ordinary grids, and [the package's README](../README.md#limits) has the slow cases. Run the commands from the project's top.

bench/study.stet times a study in two parts, on grids of 640 x 640 x 250. `pucks` packs, labels and reads twelve pucks. `scans` does the same for twenty scans that it holds as bytes, half of them speckled, and looks up a cut through each.

    stet build bench/study.stet -o tmp/study && tmp/study pucks && tmp/study scans

These were measured by hand on four shared cores, whose speed varied by about a third:

| Part | Making grids | Labelling | Reading | In all | Without AVX-512 | Peak memory |
|-|-:|-:|-:|-:|-:|-:|
| `pucks` | 0.57 s | 0.26 s | 0.004 s | 0.83 s | 1.5 s | 64 MB |
| `scans` | 0.28 s | 1.0 s | 0.13 s | 1.4 s | 2.3 s | 156 MB beyond the scans |

A labelling takes four bytes a run, three for each region (and eight more if it has over 254 voxels), and 1.25 bits a voxel including the grid. That's never much more than four bytes a voxel. Here the memory is the whole program's peak:

| Grid | Voxels | Regions | Labelling | Memory |
|-|-:|-:|-:|-:|
| A puck | 102 million | 39,183 | 0.024 s | 50 MB |
| The same, on one core | 102 million | 39,183 | 0.07 s | |
| Noise, a third of it empty | 102 million | 4,679,010 | 0.09 s | 137 MB |
| A checkerboard | 102 million | 51,200,000 | 0.15 s | 388 MB |
| The largest grid, nearly all empty | 4,295 million | 1 | 0.22 s | 667 MB |

Packing takes time in step with the grid, and longer for a finer grind or a lower porosity. On four cores, 102 million voxels take 0.04 s with the default recipe, 2 s with a grind of 1, and 7 s if the porosity is 0.01 too. A flat puck takes longer, as more of its grounds miss it: with a grind of 1 and a porosity of 0.05, 10,000 x 10,000 x 1 takes 5 to 8 s, where 640 x 640 x 250 takes 4.5 s.

To time a puck on your own machine, give its sides, grind, fines and porosity:

    stet build test/programs/packing.stet -o tmp/packing && tmp/packing 1 1 100000000 1 0.15 0.05 --seed 1

A label is worked out when it's asked for, which takes about 20 ns for an empty voxel. So reading every label of those grids takes 0.3 s for the puck and 0.8 s for the noise.

Widths take four bytes a voxel. A particle's labelling adds what any labelling takes, and finding the profile adds at most about four bytes a voxel until it's done. These grids have about a hundred million voxels, and the memory is the whole program's peak:

| Grid | Measuring | Profile | Labelling for a diameter of 1 | Memory |
|-|-:|-:|-:|-:|
| A puck | 0.6 s | 0.25 s | 0.04 s | 446 MB |
| A checkerboard | 0.7 s | 0.15 s | 0.16 s | 794 MB |
| One winding path | 0.8 s | 2.6 s | 0.09 s | 620 MB |
| A cavern with scattered specks and a solid floor | 1.1 s | 4.1 s | 0.04 s | 831 MB |
| One empty layer | 3.2 s | 0.3 s | 0.04 s | 614 MB |
