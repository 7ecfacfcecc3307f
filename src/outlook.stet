// What the forecast means for one basin.

import ./scenario { Basin, Volume }
import ./sharing { Request }

pub type Outlook {
  pub readonly capacity: Volume,
  pub readonly outlet_limit: Volume,
  inflow_before: List<Volume>,  // the total before each hour, and then the whole forecast's
  safe_levels: List<Volume>,  // for the end of each hour: any more is sure to add to a later spill
}

// How far a basin is from overflowing if it releases nothing more. The least is the most urgent.
pub data Margin {
  hours: Int,  // whole hours before it spills, which is `unlimited` if the forecast never fills it
  room: Int,   // left at the end of the forecast, and negative if it spills
}

pub Margin is Ordered

const unlimited = Int.max_value()

// `clearances` has the most that the channel could take from the basin in each hour.
pub fn Outlook.new(basin: Basin, clearances: [Volume]) -> Outlook {
  claim result.capacity == basin.capacity and result.outlet_limit == basin.outlet_limit

  var inflow_before: List<Volume> = [0], total: Volume = 0
  for inflow in basin.inflow {
    total += inflow
    inflow_before.push(total)
  }

  Outlook {
    capacity: basin.capacity,
    outlet_limit: basin.outlet_limit,
    inflow_before,
    safe_levels: safe_levels(basin, clearances),
  }
}

// Works back from the end of the forecast, supposing that the basin has the channel to itself.
fn safe_levels(basin: Basin, clearances: [Volume]) -> List<Volume> {
  var levels = List<Volume>(), level: Volume = basin.capacity
  for hour, inflow in reverse basin.inflow {
    levels.push(level)
    fall = min(basin.outlet_limit, clearances[hour]) - inflow
    level += fall.clamp(-level, basin.capacity - level)
  }

  levels.reversed()
}

// The margin of a basin that holds `stored` at the start of `hour`.
pub fn Outlook.margin(self, hour: Size, stored: Volume) -> Margin {
  room_now = @capacity - stored
  so_far = @inflow_before[hour]
  totals = @inflow_before[hour + 1..]
  safe_hours = totals.partition_point(total => total - so_far <= room_now)
  Margin {
    hours: if safe_hours < totals.size { safe_hours } else { unlimited },
    room: room_now - @inflow_from(hour),
  }
}

// What a basin asks for in an hour when its storage and inflow come to `on_hand`.
pub fn Outlook.request(self, hour: Size, on_hand: Volume) -> Request {
  Request {
    excess: max(on_hand - @capacity, 0),
    due: max(on_hand - @safe_levels[hour], 0),
    for_storm: max(on_hand + @inflow_from(hour + 1) - @capacity, 0),
    most: min(on_hand, @outlet_limit),
  }
}

fn Outlook.inflow_from(self, hour: Size) -> Volume {
  @inflow_before[@inflow_before.size - 1] - @inflow_before[hour]
}
