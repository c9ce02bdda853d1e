// Fails if making or labelling any pattern takes time that grows much faster than its grid.
import pores { Shape }
import ../support/patterns { Pattern, make_grid }

// A larger grid fits in no cache, which alone makes each voxel up to about twice as slow.
const most_slowdown = 3.0

// Nanoseconds for each voxel.
data Pace { making: F64, labelling: F64 }

fn main() -> u8 {
  var has_failed = false
  for pattern in Pattern.all {
    usual = pace(pattern, Shape(640, 640, 250))
    for shape in [Shape(2560, 2560, 250), Shape(640, 640, 4000)] {
      large = pace(pattern, shape)
      (making, labelling) = (large.making / usual.making, large.labelling / usual.labelling)
      Console.print(
        "{pattern} {shape.width} x {shape.depth} x {shape.height}: a voxel takes "
          + "{making.to_fixed(1)} times as long to make, and {labelling.to_fixed(1)} to label"
      )
      if max(making, labelling) > most_slowdown { has_failed = true }
    }
  }

  if has_failed { 1 } else { 0 }
}

// Labelling includes reading the reports.
fn pace(pattern: Pattern, shape: Shape) -> Pace {
  start = Clock.monotonic()
  grid = make_grid(pattern, shape)
  made = Clock.monotonic()
  _ = pores.label(grid).regions().count()
  labelled = Clock.monotonic()
  scale = 1e9 / F64(shape.voxel_count())
  Pace {
    making: (made - start).float_seconds() * scale,
    labelling: (labelled - made).float_seconds() * scale,
  }
}
