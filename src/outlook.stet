// What the forecast means for one basin.

part proofs/outlook

import ./scenario { Basin, Volume }
import ./sharing { Request }
import ./urgency

pub type Outlook {
  pub readonly capacity: Volume,
  pub readonly outlet_limit: Volume,
  inflow_before: List<Volume>,  // the total before each hour, and then the whole forecast's
  safe_levels: List<Volume>,  // for the end of each hour: any more is sure to add to a later spill
  pub readonly basin: ProofOnly<Basin>,
  pub readonly clearances: ProofOnly<List<Volume>>,
}
  claim @capacity == @basin.capacity and @outlet_limit == @basin.outlet_limit
  claim @inflow_before.size == @basin.inflow.size + 1 and @safe_levels.size == @basin.inflow.size
  claim every hour, total in @inflow_before { total == @basin.inflow[..hour].sum() }
  claim every hour, level in @safe_levels { level == safe_level(@basin, @clearances, hour + 1) }

// How far a basin is from overflowing if it releases nothing more. The least is the most urgent.
pub data Margin {
  hours: Int,  // whole hours before it spills, which is `unlimited` if the forecast never fills it
  room: Int,   // left at the end of the forecast, and negative if it spills
}

pub Margin is Ordered

const unlimited = Int.max_value()

// `clearances` has the most that the channel could take from the basin in each hour.
pub fn Outlook.new(basin: Basin, clearances: [Volume]) -> Outlook {
  proved require clearances.size == basin.inflow.size and basin.inflow.sum() <= Int.max_value()
  claim result.basin == basin and result.clearances == clearances

  var inflow_before: List<Volume> = [0], total: Volume = 0
  for hour, inflow in basin.inflow {
    invariant inflow_before.size == hour + 1 and total == basin.inflow[..hour].sum()

    total += inflow
    inflow_before.push(total)
  }

  Outlook {
    capacity: basin.capacity,
    outlet_limit: basin.outlet_limit,
    inflow_before,
    safe_levels: safe_levels(basin, clearances),
    basin: proof_only(basin),
    clearances: proof_only(clearances),
  }
}

// Works back from the end of the forecast, supposing that the basin has the channel to itself.
fn safe_levels(basin: Basin, clearances: [Volume]) -> List<Volume> {
  proved require clearances.size == basin.inflow.size
  claim result.size == basin.inflow.size
  claim every hour, level in result { level == safe_level(basin, clearances, hour + 1) }

  var levels = List<Volume>(), level: Volume = basin.capacity
  for hour, inflow in reverse basin.inflow {
    invariant levels.size == basin.inflow.size - hour
      and level == safe_level(basin, clearances, hour)
    invariant every back, done in levels {
      done == safe_level(basin, clearances, basin.inflow.size - back)
    }

    levels.push(level)
    fall = min(basin.outlet_limit, clearances[hour]) - inflow
    level += fall.clamp(-level, basin.capacity - level)
  }

  levels.reversed()
}

// The margin of a basin that holds `stored` at the start of `hour`.
pub fn Outlook.margin(self, hour: Size, stored: Volume) -> Margin {
  proved require hour < @basin.inflow.size and stored <= @capacity
  claim result.hours == urgency.hours_to_overflow(@basin, hour, stored)
  claim result.room == urgency.final_room(@basin, hour, stored)

  proof totals_rise(@basin, @inflow_before)
  room_now = @capacity - stored
  so_far = @inflow_before[hour]
  totals = @inflow_before[hour + 1..]
  safe_hours = totals.partition_point(total => total - so_far <= room_now)
  Margin {
    hours: if safe_hours < totals.size { safe_hours } else { unlimited },
    room: room_now - @inflow_from(hour),
  }
}

// What a basin asks for in an hour when its storage and inflow come to `on_hand`.
pub fn Outlook.request(self, hour: Size, on_hand: Volume) -> Request {
  proved require hour < @basin.inflow.size
  proved require on_hand + @basin.inflow[hour + 1..].sum() <= Int.max_value()
  claim result.most == min(on_hand, @basin.outlet_limit)
  claim result.excess == max(on_hand - @basin.capacity, 0)
  claim every level in 1..=on_hand {
    sharing.round_of(result, on_hand - level + 1) == urgency.round(@basin, @clearances, hour, level)
  } by {
    if level <= @capacity { unsafe_water_spills(@basin, @clearances, hour + 1, level) }
  }

  Request {
    excess: max(on_hand - @capacity, 0),
    due: max(on_hand - @safe_levels[hour], 0),
    for_storm: max(on_hand + @inflow_from(hour + 1) - @capacity, 0),
    most: min(on_hand, @outlet_limit),
  }
}

fn Outlook.inflow_from(self, hour: Size) -> Volume {
  @inflow_before[@inflow_before.size - 1] - @inflow_before[hour]
}
