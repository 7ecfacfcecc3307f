// A scenario whose parts fit together, with each basin's route traced to the channel's mouth.
// Basins and stretches are known by their positions in the scenario.

part proofs/district

import ./rules
import ./scenario { Basin, Hours, Name, Scenario, Stretch, Volume }

pub type District {
  pub readonly stretches: List<Stretch>,
  pub readonly basins: List<Basin>,
  pub readonly hours: Size,                       // the length of the forecast
  internal readonly routes: List<Route>,          // for each basin
  internal readonly hours_to_mouth: List<Hours>,  // from the top of each stretch
}
  claim @routes.size == @basins.size and @hours_to_mouth.size == @stretches.size
  claim every basin in @basins { basin.inflow.size == @hours }
  claim every route in @routes { route.is_within(@stretches.size) }

  // Every volume and every hour in a plan fits in an Int.
  claim total_water(@basins) <= Int.max_value()
  claim every route in @routes { route.hours + @hours <= Int.max_value() }

  // A name in a route, a spill or a flood can only mean one thing.
  claim @basins.all_distinct(basin => basin.name)
  claim @stretches.all_distinct(stretch => stretch.name)
  claim every index, basin in @basins {
    is_route_of(basin, @routes[index], @stretches, @hours_to_mouth)
  }

// The stretches that a basin's water passes, in order, and how long it takes from outlet to mouth.
pub data Route { stretches: List<Size>, hours: Hours }

// Whether a route is within a channel of `size` stretches, and passes none of them twice.
pub spec fn Route.is_within(self, size: Int) -> Bool {
  every at, stretch in @stretches { stretch < size and not @stretches[..at].has(stretch) }
}

// Whether a path goes down the channel, one stretch after another, to a mouth.
pub spec fn leads_to_mouth(stretches: [Stretch], path: [Size]) -> Bool {
  path.size > 0 and path.all(stretch => stretch < stretches.size) and every at, stretch in path {
    into = stretches[stretch].into
    if at + 1 == path.size {
      into is none
    } else {
      into is some(name) and name == stretches[path[at + 1]].name
    }
  }
}

pub spec fn hours_along(stretches: [Stretch], path: [Size]) -> Int {
  path.sum(stretch => stretches.get(stretch)?.travel_hours else 0)
}

// Whether a route is the one that the scenario gives a basin, with the right delay to each stretch.
pub spec fn is_route_of(
  basin: Basin,
  route: Route,
  stretches: [Stretch],
  hours_to_mouth: [Int],
) -> Bool {
  leads_to_mouth(stretches, route.stretches)
    and hours_to_mouth.size == stretches.size
    and stretches[route.stretches[0]].name == basin.into
    and every at, stretch in route.stretches {
      route.hours - hours_to_mouth[stretch]
        == basin.travel_hours + hours_along(stretches, route.stretches[..at])
    }
}

// Whether a scenario's parts fit together.
pub spec fn fits_together(stretches: [Stretch], basins: [Basin]) -> Bool {
  hours = basins.first()?.inflow.size else 0
  stretches.all_distinct(stretch => stretch.name)
    and basins.all_distinct(basin => basin.name)
    and total_water(basins) <= Int.max_value()
    and every stretch in stretches { drains_within(stretches, stretch.name, Int.max_value()) }
    and every basin in basins {
      basin.inflow.size == hours
        and drains_within(stretches, basin.into, Int.max_value() - hours - basin.travel_hours)
    }
}

// Whether the channel leads from a stretch of this name to a mouth, in at most `hours`.
pub spec fn drains_within(stretches: [Stretch], name: Str, hours: Int) -> Bool {
  any path: [Size] {
    leads_to_mouth(stretches, path)
      and stretches[path[0]].name == name
      and hours_along(stretches, path) <= hours
  }
}

pub spec fn total_water(basins: [Basin]) -> Int {
  basins.sum(basin => basin.storage + basin.inflow.sum())
}

pub type Problem =
  | repeated_stretch(Text)
  | repeated_basin(Text)
  | unknown_stretch(Text)
  | circular_channel(Text)
  | uneven_forecast(basin: Text, hours: Int, expected: Int)
  | too_much_water
  | too_much_travel

pub Problem is Shown {
  fn text(self) -> Text {
    match self {
      :repeated_stretch(name) => "two stretches are named {name}"
      :repeated_basin(name) => "two basins are named {name}"
      :unknown_stretch(name) => "no stretch is named {name}"
      :circular_channel(name) => "the channel runs in a circle through {name}"
      :uneven_forecast(basin, hours, expected) => "{basin} has {hours.with_noun("hour", "hours")} of inflow, but the first basin has {expected}"
      :too_much_water => "the storage and inflows add up to more than {Int.max_value()}"
      :too_much_travel => "some water would arrive after hour {Int.max_value()}"
    }
  }
}

pub fn District.new(take scenario: Scenario) -> District fails Problem {
  claim terminates
  claim never panics
  claim succeeds == fits_together((old scenario).stretches, (old scenario).basins)
  claim if succeeds {
    result.basins == (old scenario).basins and result.stretches == (old scenario).stretches
  }

  Scenario { stretches, basins } = take scenario
  hours = basins.first()?.inflow.size else 0
  check_basins(basins, hours)

  positions = positions_by_name(stretches)
  next = next_stretches(stretches, positions)
  var hours_to_mouth = List<Hours>()
  for first in 0..stretches.size {
    invariant hours_to_mouth.size == first
    invariant every done in stretches[..first] {
      drains_within(stretches, done.name, Int.max_value())
    }

    proof drains_by_position(stretches, next, first, Int.max_value())
    route = trace_route(stretches, next, first, 0)
    hours_to_mouth.push(route.hours)
  }

  var routes = List<Route>()
  for index, basin in basins {
    invariant routes.size == index
    invariant every done, route in routes {
      route.is_within(stretches.size)
        and route.hours + hours <= Int.max_value()
        and is_route_of(basins[done], route, stretches, hours_to_mouth)
    }

    invariant every done in basins[..index] {
      drains_within(stretches, done.into, Int.max_value() - hours - done.travel_hours)
    }

    first = position_of(positions, basin.into)
    proof drains_by_position(stretches, next, first, Int.max_value() - hours - basin.travel_hours)
    route = trace_route(stretches, next, first, basin.travel_hours)
    proof takes_its_path(stretches, next, route.stretches)
    if route.hours > Int.max_value() - hours { fail Problem.too_much_travel }
    proof delays_add_up(stretches, next, hours_to_mouth, basin, route)
    routes.push(route)
  }

  District { stretches, basins, hours, routes, hours_to_mouth }
}

// How long a basin's water takes to reach the top of a stretch on its route.
fn District.travel_hours(self, basin: Size, stretch: Size) -> Int {
  @routes[basin].hours - @hours_to_mouth[stretch]
}

// For each hour, the capacity of the narrowest stretch that a basin's release would meet.
internal fn District.clearances(self, basin: Size) -> List<Volume> {
  proved require basin < @basins.size
  claim result == rules.clearances(self, basin)

  List.filled_by(@hours, hour => {
    var narrowest: Volume = Int.max_value()
    for at, stretch in @routes[basin].stretches {
      invariant narrowest == rules.narrowest(self, basin, hour, @routes[basin].stretches[..at])

      arrival = hour + @travel_hours(basin, stretch)
      narrowest = min(narrowest, @stretches[stretch].capacity_at(arrival))
    }

    narrowest
  })
}

// Since all the water together fits in an Int, so does any sum of volumes in a plan.
fn check_basins(basins: [Basin], hours: Size) {
  claim succeeds
    == (basins.all_distinct(basin => basin.name)
      and basins.all(basin => basin.inflow.size == hours)
      and total_water(basins) <= Int.max_value())

  var names = Set<Text>(), water = 0
  for index, basin in basins {
    invariant every name in names {
      any done in basins[..index] { done.name == name }
    }

    if names.has(basin.name) { fail Problem.repeated_basin(basin.name) }
    names.add(basin.name)
    if basin.inflow.size != hours {
      fail Problem.uneven_forecast(basin.name, basin.inflow.size, hours)
    }

    water = water.checked_add(basin.storage) else fail Problem.too_much_water
    for hour, inflow in basin.inflow {
      invariant water == total_water(basins[..index]) + basin.storage + basin.inflow[..hour].sum()

      water = water.checked_add(inflow) else fail Problem.too_much_water
    }
  }
}

fn positions_by_name(stretches: [Stretch]) -> Map<Text, Size> {
  claim succeeds == stretches.all_distinct(stretch => stretch.name)
  claim if succeeds { finds(result, stretches) }

  var positions = Map<Text, Size>()
  for position, stretch in stretches {
    if positions.has(stretch.name) { fail Problem.repeated_stretch(stretch.name) }
    positions[stretch.name] = position
  }

  positions
}

// The position of the stretch that each one leads into.
fn next_stretches(stretches: [Stretch], positions: Map<Text, Size>) -> List<Size?> {
  proved require finds(positions, stretches)
  claim succeeds == every stretch in stretches {
    if stretch.into is some(name) { positions.has(name) }
  }

  claim if succeeds { links(stretches, result) }

  stretches.map(stretch => if stretch.into is some(name) {
    some(position_of(positions, name))
  } else {
    none
  })
}

fn position_of(positions: Map<Text, Size>, name: Str) -> Size {
  positions.get(name) else fail Problem.unknown_stretch(name)
}

// Follows the channel down from `first`, for water that takes `lead_hours` to get there.
fn trace_route(stretches: [Stretch], next: [Size?], first: Size, lead_hours: Hours) -> Route {
  proved require links(stretches, next) and first < stretches.size
  claim if fails {
    not reaches_mouth(stretches, next, first, Int.max_value() - lead_hours)
  }

  claim if succeeds { result.is_within(stretches.size) }
  claim if succeeds {
    follows(next, result.stretches) and result.stretches[0] == first
  }

  claim if succeeds {
    result.hours == lead_hours + hours_along(stretches, result.stretches)
  }

  var path = List<Size>(), hours = lead_hours, current = first
  var is_passed = List.filled(stretches.size, false)
  loop {
    decreases is_passed.count(is_done => not is_done)
    invariant hours == lead_hours + hours_along(stretches, path)

    invariant (path.first() else current) == first
    invariant every stretch, is_done in is_passed { is_done == path.has(stretch) }

    proof goes_on_from(stretches, next, path, current)
    if is_passed[current] { fail Problem.circular_channel(stretches[current].name) }
    is_passed[current] = true
    path.push(current)
    hours = hours.checked_add(stretches[current].travel_hours) else fail Problem.too_much_travel
    current = next[current] else return Route { stretches: path, hours }
  }
}
