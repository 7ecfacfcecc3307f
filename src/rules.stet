// The rules of NOTES.md that are about the channel and the report, as the planner's claims use
// them. They're stated by the clock, and know nothing of waves.

import ./district { District }
import ./planner { Flood, Schedule, Spill }

// Rule 2.
pub spec fn releases_fit(district: District, schedules: [Schedule]) -> Bool {
  every stretch in 0..district.stretches.size {
    every hour: Int {
      released_into(district, schedules, stretch, hour) <= capacity(district, stretch, hour)
    }
  }
}

// Rule 3. A release that meets a flood comes from a basin that's still full afterward.
pub spec fn floods_are_not_fed(district: District, schedules: [Schedule]) -> Bool {
  schedules.size == district.basins.size and every basin, schedule in schedules {
    every hour, step in schedule.steps {
      step.release == 0
        or step.storage == district.basins[basin].capacity
        or every stretch in district.routes[basin].stretches {
          room_left(district, schedules, stretch, hour + delay(district, basin, stretch)) >= 0
        }
    }
  }
}

// Rule 7.
pub spec fn no_room_is_wasted(district: District, schedules: [Schedule]) -> Bool {
  schedules.size == district.basins.size and every basin, schedule in schedules {
    every hour, step in schedule.steps {
      step.storage + step.spill == 0
        or step.release == district.basins[basin].outlet_limit
        or any stretch in district.routes[basin].stretches {
          room_left(district, schedules, stretch, hour + delay(district, basin, stretch)) <= 0
        }
    }
  }
}

// Rule 5, for basins: each spill is listed, and all that's listed is a spill.
pub spec fn lists_spills(schedules: [Schedule], spills: [Spill]) -> Bool {
  every schedule in schedules {
    every hour, step in schedule.steps {
      step.spill == 0 or any spill in spills { spill.hour == hour and is_spill_of(schedule, spill) }
    }
  }
    and every spill in spills {
      any schedule in schedules { is_spill_of(schedule, spill) }
    }
}

// Rule 5, for stretches.
pub spec fn lists_floods(district: District, schedules: [Schedule], floods: [Flood]) -> Bool {
  every stretch in 0..district.stretches.size {
    every hour: Int {
      room_left(district, schedules, stretch, hour) >= 0 or any flood in floods {
        flood.hour == hour and is_flood_of(district, schedules, stretch, flood)
      }
    }
  }
    and every flood in floods {
      any stretch in 0..district.stretches.size { is_flood_of(district, schedules, stretch, flood) }
    }
}

// Rule 5 again. Planners add the volumes up, so no place is listed twice for one hour.
pub spec fn spills_are_in_order(spills: [Spill]) -> Bool {
  spills.sorted((a, b) => a.hour < b.hour)
    and spills.all_distinct(spill => (spill.hour, spill.basin))
}

pub spec fn floods_are_in_order(floods: [Flood]) -> Bool {
  floods.sorted((a, b) => a.hour < b.hour)
    and floods.all_distinct(flood => (flood.hour, flood.stretch))
}

// All the water that the basins spill.
pub spec fn total_spill(schedules: [Schedule]) -> Int {
  schedules.sum(schedule => schedule.steps.sum(step => step.spill))
}

pub spec fn is_spill_of(schedule: Schedule, spill: Spill) -> Bool {
  spill.basin == schedule.basin
    and spill.volume > 0
    and spill.volume == spill_in(schedule, spill.hour)
}

pub spec fn is_flood_of(
  district: District,
  schedules: [Schedule],
  stretch: Int,
  flood: Flood,
) -> Bool {
  0 <= stretch < district.stretches.size
    and flood.stretch == district.stretches[stretch].name
    and flood.volume > 0
    and flood.volume == -room_left(district, schedules, stretch, flood.hour)
}

pub spec fn room_left(district: District, schedules: [Schedule], stretch: Int, hour: Int) -> Int {
  capacity(district, stretch, hour)
    - released_into(district, schedules, stretch, hour)
    - spilled_into(district, schedules, stretch, hour)
}

// The releases that arrive at the top of a stretch in one hour.
pub spec fn released_into(
  district: District,
  schedules: [Schedule],
  stretch: Int,
  hour: Int,
) -> Int {
  range_list(0, schedules.size).sum(basin => if feeds(district, basin, stretch) {
    release_in(schedules[basin], hour - delay(district, basin, stretch))
  } else {
    0
  })
}

pub spec fn spilled_into(
  district: District,
  schedules: [Schedule],
  stretch: Int,
  hour: Int,
) -> Int {
  range_list(0, schedules.size).sum(basin => if feeds(district, basin, stretch) {
    spill_in(schedules[basin], hour - delay(district, basin, stretch))
  } else {
    0
  })
}

pub spec fn release_in(schedule: Schedule, hour: Int) -> Int {
  if 0 <= hour < schedule.steps.size { schedule.steps[hour].release } else { 0 }
}

pub spec fn spill_in(schedule: Schedule, hour: Int) -> Int {
  if 0 <= hour < schedule.steps.size { schedule.steps[hour].spill } else { 0 }
}

pub spec fn capacity(district: District, stretch: Int, hour: Int) -> Int {
  found = district.stretches.get(stretch) else return 0
  hourly = found.capacity
  if hour < 0 {
    hourly[0]
  } else if hour < hourly.size {
    hourly[hour]
  } else {
    hourly[hourly.size - 1]
  }
}

pub spec fn feeds(district: District, basin: Int, stretch: Int) -> Bool {
  0 <= basin < district.routes.size and district.routes[basin].stretches.has(stretch)
}

// The hours from a basin's outlet to the top of a stretch that it feeds.
pub spec fn delay(district: District, basin: Int, stretch: Int) -> Int {
  (district.routes.get(basin)?.hours else 0) - (district.hours_to_mouth.get(stretch) else 0)
}
