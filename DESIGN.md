# How the package works
It has three parts. Each has a public module at the top, and a folder for the rest.

| Part | What callers import | Its folder |
|-|-|-|
| The labeller | pores.stet | labeller/ |
| The particles | particles.stet | particles/ |
| The packer | puck.stet | packer/ |

All three use shape.stet and grid.stet. Inside a folder, `pub` marks what the modules at the top use, and callers can't import it.

| Where | What's there |
|-|-|
| rules.stet, proved.stet | These say what labels and regions have to be. The claims in pores.stet tie the real code to them. |
| proofs/, labeller/proofs/, packer/proofs/ | These serve only the proofs, and none of their code is built. `stet prove` keeps its long searches in proofs/found. |
| NAME.tests | A module's tests are beside it. |
| test/models/ | The plain models must share no code with what they check. |
| test/support/ | These are the grids and the helpers that tests and programs share. |
| test/, slow/ | Each script begins by saying what it checks. |
| test/programs/ | Each program is named for the script that runs it, or else lists its scripts. |
| bench/, demo/ | These use the package as a caller would. |

## The labeller
It keeps one 32-bit cell for each *run*, which is an unbroken line of empty voxels in a row. A voxel's run is found by counting bits (numbering.stet).
1. Each slab is linked on its own thread, by union-find over its runs (linking.stet), and its trees are measured (sizing.stet). The contacts between runs are first turned into lists with vector code (tallies.stet), so that few branches depend on the grid.
2. Slabs are joined across their seams in pairs, then pairs of pairs, with the seams of each round on separate threads (seams.stet).
3. Each slab names its roots and lists their sizes, again on its own thread (naming.stet and census.stet).

A union always keeps the earlier run as the root, so names don't depend on the order of the work.

## The particles
**Measuring** keeps each voxel's *clearance*, which is its squared distance from the nearest solid voxel, as a 32-bit whole number. That's found one axis at a time, with work that doesn't grow with a pore's width (clearance.stet). Where a layer's columns would crowd the cache, as they do at a width of 8,192, they're copied out sixteen at a time. Only the last square root, and the product with the voxel size, are rounded (scaling.stet). Those are worked out when they're asked for, so a voxel size takes no noticeable time or memory.

**A profile** takes one flood from the top, which starts with the largest particle that can enter and shrinks it whenever it's stuck. No voxel is visited twice (descent.stet).

## The packer
Every way of packing makes exactly the puck that dropping one ground at a time would, and ways.stet chooses among them. A very narrow grid really is packed like that (narrow.stet). Any other is laid out in strips, and takes its grounds in batches:
1. Threads jump ahead in the recipe's random numbers (dice.stet), make their own stretches of its grounds, and sort them into bands of layers (pouring.stet).
2. Each band is filled on its own thread, mostly in single precision (balls.stet and specks.stet). Wherever rounding could change a voxel, the exact arithmetic is used (strips.stet).
3. Batches stop short of the porosity, and the last few grounds go in one by one (tamping.stet).

A puck of under 16 layers has too few bands to share out. So in a large batch, four threads each fill their own copy of it, at about a bit a voxel, and the copies are then merged (pouring.stet).
