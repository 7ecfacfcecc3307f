import ./samples { basin }

fn margin(stored: Volume, take inflow: List<Volume>, hour: Size = 0) -> Margin {
  Outlook(basin("Ash", stored, inflow), List.filled(inflow.size, 0)).margin(hour, stored)
}

test "a margin counts the hours that a shut basin lasts, and being full isn't overflowing" {
  expect margin(90, [11, 0, 0]) == Margin { hours: 0, room: -1 }
  expect margin(90, [10, 0, 5]) == Margin { hours: 2, room: -5 }
  expect margin(90, [5, 0, 5]) == Margin { hours: unlimited, room: 0 }
}

test "inflow that has already come is left out" {
  expect margin(90, [50, 5, 6], hour: 1) == Margin { hours: 1, room: -1 }
  expect margin(90, [50, 5, 6], hour: 2) == Margin { hours: unlimited, room: 4 }
}

test "the sooner overflow is more urgent, then the larger one, then the least room to spare" {
  margins = [
    margin(0, [0, 101, 0]),
    margin(99, [0, 0, 50]),
    margin(99, [0, 0, 2]),
    margin(10, [0, 0, 85]),
    margin(90, [0, 0, 0]),
  ]
  expect margins.is_sorted()
}

test "safe levels allow for the outlet and the channel, and stay within the basin" {
  expect safe_levels(basin("Ash", 0, [0, 0, 0, 0, 30], outlet_limit: 10), [99, 99, 99, 4, 99])
    == [100, 94, 84, 80, 100]
  expect safe_levels(basin("Ash", 0, [0, 0, 500], outlet_limit: 10), [99, 99, 99]) == [10, 0, 100]
}

test "a request sorts the water by how soon it has to go" {
  outlook = Outlook(basin("Ash", 0, [0, 30, 20], outlet_limit: 10), [99, 99, 99])
  expect outlook.request(0, 102) == Request { excess: 2, due: 32, for_storm: 52, most: 10 }
  expect outlook.request(0, 60) == Request { for_storm: 10, most: 10 }
  expect outlook.request(2, 7) == Request { most: 7 }
}
