// How a script names a grid to a program.

import ../../pores { Grid, Shape }
import ./patterns { Pattern, make_grid }

// It's written as one argument, with a pattern and three sides, such as "puck 640 640 250".
pub data Sample { pattern: Pattern, shape: Shape }

pub Sample is Shown {
  fn text(self) -> Text { "{@pattern} {@shape.width} {@shape.depth} {@shape.height}" }
}

pub Sample is FromText {
  misfit = "must be a pattern and three sides, such as \"puck 640 640 250\""

  fn read(text: Str) -> Sample? {
    [pattern, width, depth, height] = text.words().list() else return none
    shape = Shape(try width.to_int(), try depth.to_int(), try height.to_int()) catch _ {
      return none
    }

    Sample { pattern: try Pattern.from_name(pattern), shape }
  }
}

// With `is_plain`, a puck is made by the plain packer.
pub fn Sample.grid(self, is_plain: Bool = false) -> Grid { make_grid(@pattern, @shape, is_plain) }

expect Sample.read("noise 4 3 2") == Sample { pattern: :noise, shape: Shape(4, 3, 2) }
expect Sample.read(each("noise 4 3", "noise 4 3 0", "fog 4 3 2")) is none
