import ../samples { september }

fn found(first_position: Size, last_position: Size, day: Int) -> Finding {
  Finding { first_position, last_position, day: september(day) }
}

expect latest([]) == []

test "a later finding splits an earlier one, whichever is given first" {
  (whole, middle) = (found(1, 9, 12), found(4, 5, 13))
  expect latest(each([whole, middle], [middle, whole]))
    == [found(1, 3, 12), middle, found(6, 9, 12)]
}

test "neighbors are joined if they have the same day, and a gap is kept" {
  expect latest([found(5, 6, 12), found(0, 4, 12), found(8, 8, 12)])
    == [found(0, 6, 12), found(8, 8, 12)]
}

test "finding the same bands every night takes no more room" {
  expect latest(List.filled_by(30, night => found(0, 999, night + 1))) == [found(0, 999, 30)]
}
