const unsorted: List<Row> = [
  Row { up_to: 4, loss: 9 },
  Row { up_to: 1, loss: 2 },
  Row { up_to: 2, loss: 4.5 },
]

test "wear that's on a row takes that row" {
  expect diameter_lost(unsorted, 1) == 2
  expect diameter_lost(unsorted, 2) == 4.5
  expect diameter_lost(unsorted, 4) == 9
}

test "wear between two rows takes the next row up" {
  expect diameter_lost(unsorted, 0.01) == 2
  expect diameter_lost(unsorted, 2.01) == 9
}

test "an unworn flange costs nothing" {
  expect diameter_lost(unsorted, 0) == 0
  expect diameter_lost([], 0) == 0
}

test "wear beyond the table has no answer" {
  expect diameter_lost(unsorted, 4.01) is none
  expect diameter_lost([], 0.01) is none
}
