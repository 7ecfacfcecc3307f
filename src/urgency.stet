// What rule 6 of NOTES.md means by pressing water, and by closest to overflowing. It's stated by
// what would happen to one basin under the forecast, and knows nothing of how the planner works
// that out.

import ./scenario { Basin }

// The whole hours that a shut basin lasts, if it holds `stored` at the start of `hour`.
pub spec fn hours_to_overflow(basin: Basin, hour: Int, stored: Int) -> Int {
  range_list(0, basin.inflow.size - hour).find_where(
    lasted => stored + inflow_between(basin, hour, hour + lasted + 1) > basin.capacity
  ) else Int.max_value()
}

// The room that it would have at the end of the forecast, which is negative if it overflows.
pub spec fn final_room(basin: Basin, hour: Int, stored: Int) -> Int {
  basin.capacity - stored - inflow_between(basin, hour, basin.inflow.size)
}

// How pressing the top unit of water is, as one of README.md's four rounds, counted from 0. `level`
// is what the basin would have at the end of `hour` if it kept that unit.
pub spec fn round(basin: Basin, clearances: [Int], hour: Int, level: Int) -> Int {
  if level > basin.capacity {
    0
  } else if spill_alone(basin, clearances, hour + 1, level)
      > spill_alone(basin, clearances, hour + 1, level - 1) {
    1
  } else if final_room(basin, hour + 1, level) < 0 {
    2
  } else {
    3
  }
}

// All that a basin spills from `hour` on, with its gate open and the channel to itself.
// `clearances` has the most that the channel could take from it in each hour.
pub spec fn spill_alone(basin: Basin, clearances: [Int], hour: Int, stored: Int) -> Int {
  decreases max(basin.inflow.size - hour, 0)

  inflow = basin.inflow.get(hour) else return 0
  left = max(stored + inflow - min(basin.outlet_limit, clearances.get(hour) else 0), 0)
  max(left - basin.capacity, 0)
    + spill_alone(basin, clearances, hour + 1, min(left, basin.capacity))
}

pub spec fn inflow_between(basin: Basin, from: Int, to: Int) -> Int {
  if 0 <= from <= to <= basin.inflow.size { basin.inflow[from..to].sum() } else { 0 }
}
