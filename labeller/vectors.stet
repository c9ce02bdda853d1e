// Works on the forest's cells sixteen at a time. `base` is the number of the run at `cells[0]`.

internal const lanes = 16
internal type Vector = [u32; lanes]

internal inline fn load(items: [u32], at: Int) -> Vector {
  claim 0 <= at <= items.size - lanes and every k in 0..lanes { result[k] == items[at + k] }

  var vector: Vector = [0; lanes]
  part = items[at..at + lanes]
  for k in 0..lanes { vector[k] = part[k] }
  vector
}

internal inline fn widen(items: [u16], at: Int) -> Vector {
  claim 0 <= at <= items.size - lanes and every k in 0..lanes { result[k] == items[at + k] }

  var vector: Vector = [0; lanes]
  part = items[at..at + lanes]
  for k in 0..lanes { vector[k] = part[k] }
  vector
}

internal inline fn store(edit items: [u32], at: Int, vector: Vector) {
  claim 0 <= at <= items.size - lanes
  claim every i, item in items {
    item == if at <= i < at + lanes { vector[i - at] } else { (old items)[i] }
  }

  items[at..at + lanes].copy_from(vector)
}

// Returns `items[number - base]` for each number.
internal inline fn gather(items: [u32], base: u32, numbers: Vector) -> Vector {
  claim every k in 0..lanes {
    0 <= numbers[k] - base < items.size and result[k] == items[numbers[k] - base]
  }

  var vector: Vector = [0; lanes]
  for k in 0..lanes { vector[k] = numbers[k] - base }
  for k in 0..lanes { vector[k] = items[Int(vector[k])] }
  vector
}

// Calls `visit` with each of `from..to`, which must be below `size`. A loop that follows pointers
// can't use vectors, but it's so short that its own counting is worth saving.
internal inline fn each_unrolled(size: Int, from: Int, to: Int, visit: fn(Int)) {
  require 0 <= from <= to <= size

  var at = from
  while at + 8 <= to {
    for k in 0..8 { visit(at + k) }
    at += 8
  }

  for last in at..to { visit(last) }
}
