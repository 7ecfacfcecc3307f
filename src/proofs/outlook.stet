// Why running totals and one pass backward give what following the forecast forward would.

part of outlook

// The most that a basin can hold at the start of `hour` without adding to a later spill.
spec fn safe_level(basin: Basin, clearances: [Int], hour: Int) -> Int {
  decreases max(basin.inflow.size - hour, 0)
  claim 0 <= result <= basin.capacity

  inflow = basin.inflow.get(hour) else return basin.capacity
  fall = min(basin.outlet_limit, clearances.get(hour) else 0) - inflow
  max(0, min(basin.capacity, safe_level(basin, clearances, hour + 1) + fall))
}

proof fn unsafe_water_spills(basin: Basin, clearances: [Int], hour: Int, level: Int) {
  require 0 <= hour, 1 <= level <= basin.capacity
  decreases max(basin.inflow.size - hour, 0)
  claim urgency.spill_alone(basin, clearances, hour, level)
      - urgency.spill_alone(basin, clearances, hour, level - 1)
    == if level > safe_level(basin, clearances, hour) { 1 } else { 0 }

  if hour < basin.inflow.size {
    left = level + basin.inflow[hour] - min(basin.outlet_limit, clearances.get(hour) else 0)
    if 1 <= left <= basin.capacity { unsafe_water_spills(basin, clearances, hour + 1, left) }
  }
}

proof fn totals_rise(basin: Basin, totals: [Int]) {
  require totals.size == basin.inflow.size + 1
  require every hour, total in totals { total == basin.inflow[..hour].sum() }
  claim every to in 0..totals.size {
    every from in 0..=to {
      totals[from] <= totals[to]
        and totals[to] - totals[from] == urgency.inflow_between(basin, from, to)
    }
  }
}
