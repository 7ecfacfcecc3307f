// Basins 0 and 1 each have a branch of their own, and both branches lead into stretch 2.
const fork: List<Route> = [
  Route { stretches: [0, 2], hours: 0 },
  Route { stretches: [1, 2], hours: 0 },
]

test "the more urgent basin is served first, and the other gets what's left" {
  requests = [Request { most: 7 }, Request { most: 7 }]
  expect share([9, 9, 10], fork, requests, [0, 1]) == Shares { releases: [7, 3], room: [2, 6, 0] }
  expect share([9, 9, 10], fork, requests, [1, 0]) == Shares { releases: [3, 7], room: [6, 2, 0] }
}

test "room that one basin can't reach goes to the next" {
  requests = [Request { most: 7 }, Request { most: 7 }]
  expect share([2, 9, 10], fork, requests, [0, 1]) == Shares { releases: [2, 7], room: [0, 2, 1] }
}

test "every excess goes before water that could wait" {
  requests = [Request { most: 10, excess: 1 }, Request { most: 10, excess: 4 }]
  expect share([10, 10, 10], fork, requests, [0, 1]).releases == [6, 4]
}

test "a spill takes room from the releases that could wait" {
  requests = [Request { most: 10 }, Request { most: 1, excess: 7 }]
  expect share([10, 10, 10], fork, requests, [0, 1]) == Shares { releases: [3, 1], room: [7, 3, 0] }
}

test "an excess that doesn't fit overloads the channel, and holds the other basins back" {
  requests = [Request { most: 20, excess: 14 }, Request { most: 5 }]
  expect share([20, 20, 10], fork, requests, [0, 1])
    == Shares { releases: [10, 0], room: [6, 20, -4] }
}

test "each kind of need is met for every basin before the next kind" {
  requests = [Request { due: 1, for_storm: 4, most: 9 }, Request { due: 2, for_storm: 3, most: 9 }]
  granted = [1, 3, 5, 7, 9].map(room => share([9, 9, room], fork, requests, [0, 1]).releases)
  expect granted == [[1, 0], [1, 2], [3, 2], [4, 3], [6, 3]]
}
