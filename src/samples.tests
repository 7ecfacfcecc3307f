// Short ways to write a scenario in a test.

import random
import ./scenario { Basin, Capacities, Hours, Name, Scenario, Stretch, Volume }

pub fn stretch(
  take name: Name,
  take capacity: Capacities = [10],
  travel_hours: Hours = 0,
  take into: Name? = none,
) -> Stretch {
  Stretch { name, capacity, travel_hours, into }
}

// A basin that holds 100.
pub fn basin(
  take name: Name,
  storage: Volume,
  take inflow: List<Volume>,
  outlet_limit: Volume = 100,
  take into: Name = "creek",
  travel_hours: Hours = 0,
) -> Basin {
  Basin { name, capacity: 100, storage, outlet_limit, inflow, into, travel_hours }
}

// The most that a random scenario may have of each thing. Volumes are multiplied by `unit`.
pub data Scale { stretches: Int = 4, basins: Int = 5, hours: Int = 9, unit: Int = 1 }

// A crowded scenario, in which ties, empty basins, spills and floods are all common.
pub fn random_scenario(seed: u64, scale: Scale = Scale {}) -> Scenario {
  var rng = random.new(seed), stretches = List<Stretch>(), basins = List<Basin>()
  stretch_count = 1 + rng.below(scale.stretches)

  // The channel grows with the number of basins, or it would always be in flood.
  width = 14 * scale.unit * scale.basins / 5
  for index in 0..stretch_count {
    is_mouth = index == 0 or rng.below(8) == 0
    stretches.push(Stretch {
      name: "s{index}",
      capacity: random_volumes(edit rng, 1 + rng.below(scale.hours - 1), below: width),
      travel_hours: rng.below(3),
      into: if is_mouth { none } else { "s{rng.below(index)}" },
    })
  }

  rng.shuffle(edit stretches)
  hours = rng.below(scale.hours + 1)
  storm = 1 + rng.below(10 * scale.unit)
  for index in 0..1 + rng.below(scale.basins) {
    capacity = rng.below(25 * scale.unit)
    basins.push(Basin {
      name: "b{index}",
      capacity,
      storage: rng.below(capacity + 1),
      outlet_limit: rng.below(9 * scale.unit),
      inflow: random_volumes(edit rng, hours, below: storm),
      into: "s{rng.below(stretch_count)}",
      travel_hours: if rng.below(20) == 0 { 15 } else { rng.below(3) },
    })
  }

  Scenario { stretches, basins }
}

fn random_volumes(edit rng: random.Rng, count: Size, below: Int) -> List<Volume> {
  var volumes = List<Volume>()
  for _ in 0..count { volumes.push(rng.below(below)) }
  volumes
}
