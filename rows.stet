// Works on the forest's cells sixteen at a time. `base` is the number of the run at `cells[0]`.
//
// Each hot loop in this package has a function of its own that isn't inlined, since one loop that
// can't use 64-byte vectors denies them to all the others in its function.

internal const lanes = 16
internal type Row = [u32; lanes]

internal inline fn load(items: [u32], at: Int) -> Row {
  var row: Row = [0; lanes]
  part = items[at..at + lanes]
  for k in 0..lanes { row[k] = part[k] }
  row
}

internal inline fn widen(items: [u16], at: Int) -> Row {
  var row: Row = [0; lanes]
  part = items[at..at + lanes]
  for k in 0..lanes { row[k] = part[k] }
  row
}

internal inline fn store(edit items: [u32], at: Int, row: Row) {
  items[at..at + lanes].copy_from(row)
}

// Returns `items[number - base]` for each number.
internal inline fn gather(items: [u32], base: u32, numbers: Row) -> Row {
  var row: Row = [0; lanes]
  for k in 0..lanes { row[k] = numbers[k] - base }
  for k in 0..lanes { row[k] = items[Int(row[k])] }
  row
}
