import ./samples { basin }

fn margin(stored: Volume, take inflow: List<Volume>, hour: Size = 0) -> Margin {
  Outlook(basin("Ash", stored, inflow)).margin(hour, stored)
}

test "a margin counts the hours that a shut basin lasts, and being full isn't overflowing" {
  expect margin(90, [11, 0, 0]) == Margin { hours: 0, room: -1 }
  expect margin(90, [10, 0, 5]) == Margin { hours: 2, room: -5 }
  expect margin(90, [5, 0, 5]) == Margin { hours: unlimited, room: 0 }
}

test "inflow that has already come is left out" {
  expect margin(90, [50, 5, 6], hour: 1) == Margin { hours: 1, room: -1 }
  expect margin(90, [50, 5, 6], hour: 2) == Margin { hours: unlimited, room: 4 }
}

test "the sooner overflow is more urgent, then the larger one, then the least room to spare" {
  margins = [
    margin(0, [0, 101, 0]),
    margin(99, [0, 0, 50]),
    margin(99, [0, 0, 2]),
    margin(10, [0, 0, 85]),
    margin(90, [0, 0, 0]),
  ]
  expect margins.is_sorted()
}
