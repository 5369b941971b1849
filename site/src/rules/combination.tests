fn parts_of(flags: [Bool]) -> List<List<Position>> {
  Combination.where_true(flags).parts().map(it => it.positions())
}

test "combinations go from the fewest pumps to the most" {
  expect parts_of([true, true, true]) == [[0], [1], [2], [0, 1], [0, 2], [1, 2], [0, 1, 2]]
}

test "a pump that's left out is in no combination" {
  expect parts_of([true, false, true]) == [[0], [2], [0, 2]]
  expect parts_of([false]).is_empty()
  expect parts_of([]).is_empty()
}

test "six pumps make 63 combinations" { expect parts_of([true; 6]).size == 63 }
