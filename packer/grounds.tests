test "it takes many fines to match the volume of one ground" {
  expect share_by_count(0.25, 3.0) == 0.9
  expect share_by_count(0.0, 4.0) == 0.0 and share_by_count(1.0, 4.0) == 1.0
}
