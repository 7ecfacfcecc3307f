import ./samples { basin, stretch }

fn district(take stretches: List<Stretch>, take basins: List<Basin>) -> District {
  District(Scenario { stretches, basins })
}

test "routes follow the channel, in whatever order its stretches are listed" {
  valley = district(
    [
      stretch("creek", travel_hours: 3, into: "town"),
      stretch("town", travel_hours: 1),
      stretch("fork", travel_hours: 2, into: "creek"),
      stretch("ditch", travel_hours: 9),
    ],
    [
      basin("Ash", 0, [0, 0], into: "fork", travel_hours: 4),
      basin("Birch", 0, [0, 0], into: "town"),
      basin("Cedar", 0, [0, 0], into: "ditch"),
    ],
  )
  expect valley.hours == 2
  expect valley.routes == [
    Route { stretches: [2, 0, 1], hours: 10 },
    Route { stretches: [1], hours: 1 },
    Route { stretches: [3], hours: 9 },
  ]
  expect valley.routes[0].stretches.map(passed => valley.travel_hours(0, passed)) == [4, 6, 9]
}

test "a district may be empty" { expect district([], []).hours == 0 }

test "names have to be unique and known" {
  ash = basin("Ash", 0, [0])
  expect district([stretch("creek"), stretch("creek")], []) fails :repeated_stretch("creek")
  expect district([stretch("creek")], [ash, ash]) fails :repeated_basin("Ash")
  expect district([stretch("brook")], [ash]) fails :unknown_stretch("creek")
  expect district([stretch("creek", into: "sea")], []) fails :unknown_stretch("sea")
}

test "a channel can't run in a circle" {
  expect district([stretch("a", into: "a")], []) fails :circular_channel("a")
  expect district(
    [stretch("a", into: "b"), stretch("b", into: "c"), stretch("c", into: "b")],
    [],
  ) fails :circular_channel("b")
}

test "all forecasts cover the same hours" {
  expect district(
    [stretch("creek")],
    [basin("Ash", 0, [0, 0]), basin("Birch", 0, [0])],
  ) fails :uneven_forecast("Birch", 1, 2)
}

test "totals that an Int can't hold are refused" {
  most = Int.max_value()
  creek = stretch("creek", travel_hours: 1)
  expect district([creek], [basin("Ash", 1, [most - 1])]).hours == 1
  expect district([creek], [basin("Ash", 0, [most]), basin("Birch", 1, [0])]) fails :too_much_water
  expect district([creek], [basin("Ash", 0, [0], travel_hours: most - 2)]).hours == 1
  expect district(
    [creek],
    [basin("Ash", 0, [0], travel_hours: each(most - 1, most))],
  ) fails :too_much_travel
}

test "a clearance is the narrowest capacity on the way, each at its hour of arrival" {
  valley = district(
    [stretch("creek", [0, 5, 9], travel_hours: 1, into: "town"), stretch("town", [0, 0, 8, 2, 20])],
    [basin("Ash", 0, [0, 0, 0], travel_hours: 1)],
  )
  expect valley.clearances(0) == [5, 2, 9]
}

test "each refusal says what's wrong" {
  expect "{Problem.repeated_stretch("creek")}" == "two stretches are named creek"
  expect "{Problem.repeated_basin("Ash")}" == "two basins are named Ash"
  expect "{Problem.unknown_stretch("sea")}" == "no stretch is named sea"
  expect "{Problem.circular_channel("creek")}" == "the channel runs in a circle through creek"
  expect "{Problem.uneven_forecast("Birch", 1, 2)}"
    == "Birch has 1 hour of inflow, but the first basin has 2"
  expect "{Problem.too_much_water}"
    == "the storage and inflows add up to more than 9223372036854775807"
  expect "{Problem.too_much_travel}" == "some water would arrive after hour 9223372036854775807"
}
