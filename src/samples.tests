// Short ways to write a scenario in a test.

import ./scenario { Basin, Capacities, Hours, Name, Stretch, Volume }

pub fn stretch(
  take name: Name,
  take capacity: Capacities = [10],
  travel_hours: Hours = 0,
  take into: Name? = none,
) -> Stretch {
  Stretch { name, capacity, travel_hours, into }
}

// A basin that holds 100.
pub fn basin(
  take name: Name,
  storage: Volume,
  take inflow: List<Volume>,
  outlet_limit: Volume = 100,
  take into: Name = "creek",
  travel_hours: Hours = 0,
) -> Basin {
  Basin { name, capacity: 100, storage, outlet_limit, inflow, into, travel_hours }
}
