// What the forecast means for one basin.

import ./scenario { Basin, Volume }

pub type Outlook {
  capacity: Volume,
  inflow_before: List<Volume>,  // the total before each hour, and then the whole forecast's
}

// How far a basin is from overflowing if it releases nothing more. The least is the most urgent.
pub data Margin {
  hours: Int,  // whole hours before it spills, which is `unlimited` if the forecast never fills it
  room: Int,   // left at the end of the forecast, and negative if it spills
}

pub Margin is Ordered

const unlimited = Int.max_value()

pub fn Outlook.new(basin: Basin) -> Outlook {
  var inflow_before: List<Volume> = [0], total: Volume = 0
  for inflow in basin.inflow {
    total += inflow
    inflow_before.push(total)
  }

  Outlook { capacity: basin.capacity, inflow_before }
}

// The margin of a basin that holds `stored` at the start of `hour`.
pub fn Outlook.margin(self, hour: Size, stored: Volume) -> Margin {
  room_now = @capacity - stored
  so_far = @inflow_before[hour]
  totals = @inflow_before[hour + 1..]
  safe_hours = totals.partition_point(total => total - so_far <= room_now)
  Margin {
    hours: if safe_hours < totals.size { safe_hours } else { unlimited },
    room: room_now - (@inflow_before[@inflow_before.size - 1] - so_far),
  }
}
