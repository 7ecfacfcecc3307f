// What the planners supply: the basins, the channel and the forecast. Hours are counted from 0, and
// all volumes are in one unit of the planners' choice.

import json { Json }

pub type Volume = Int where it >= 0, "can't be negative"
pub type Hours = Int where it >= 0, "can't be negative"
pub type Name = Text where not it.is_blank(), "can't be blank"
pub type Capacities = List<Volume> where it.size > 0, "needs at least one hour's capacity"

pub data Scenario { stretches: List<Stretch>, basins: List<Basin> }

pub data Stretch {
  name: Name,
  capacity: Capacities,  // what may arrive in each hour, where the last number holds from then on
  travel_hours: Hours,   // from its top to its bottom
  into: Name? = none,    // the next stretch down, unless this one is a mouth
}

pub data Basin {
  name: Name,
  capacity: Volume,
  storage: Volume,       // at the start of hour 0
  outlet_limit: Volume,  // the most that it can release in an hour
  inflow: List<Volume>,  // the forecast for each hour
  into: Name,            // the stretch that it drains into
  travel_hours: Hours,   // from its outlet to the top of that stretch
} where storage <= capacity, "storage is above capacity"

pub Scenario is Json

internal fn Stretch.capacity_at(self, hour: Int) -> Volume {
  @capacity[hour.clamp(0, @capacity.size - 1)]
}

// Reads a scenario from JSON. An unknown field is refused, since a misspelled `into` would
// otherwise cut the channel in two.
pub fn read(source: [u8]) -> Scenario { json.decode_strict<Scenario>(source) }
