// The rules of NOTES.md that are about the channel and the report, as the planner's claims use
// them. They're stated by the clock, and know nothing of waves.

import ./district { District }
import ./planner { Flood, Schedule, Spill }
import ./urgency

// Rule 2.
pub spec fn releases_fit(district: District, schedules: [Schedule]) -> Bool {
  every stretch in 0..district.stretches.size {
    every hour: Int {
      released_into(district, schedules, stretch, hour) <= capacity(district, stretch, hour)
    }
  }
}

// Rule 3. A release that meets a flood comes from a basin that's still full afterward.
pub spec fn floods_are_not_fed(district: District, schedules: [Schedule]) -> Bool {
  schedules.size == district.basins.size and every basin, schedule in schedules {
    every hour, step in schedule.steps {
      step.release == 0
        or step.storage == district.basins[basin].capacity
        or every stretch in district.routes[basin].stretches {
          room_left(district, schedules, stretch, hour + delay(district, basin, stretch)) >= 0
        }
    }
  }
}

// Rule 6. A basin that's held back has a full stretch below it, and all that other basins release
// into that stretch for the same hour is ahead of it in line.
pub spec fn urgent_water_goes_first(district: District, schedules: [Schedule]) -> Bool {
  schedules.size == district.basins.size and every basin, schedule in schedules {
    every hour, step in schedule.steps {
      step.storage + step.spill == 0
        or step.release == district.basins[basin].outlet_limit
        or any stretch in district.routes[basin].stretches {
          gives_way(district, schedules, basin, hour, stretch)
        }
    }
  }
}

pub spec fn gives_way(
  district: District,
  schedules: [Schedule],
  basin: Int,
  hour: Int,
  stretch: Int,
) -> Bool {
  schedule = schedules.get(basin) else return false
  arrival = hour + delay(district, basin, stretch)

  // Water that would spill gives way only to releases, and not to other spills.
  is_full = if spill_in(schedule, hour) > 0 {
    released_into(district, schedules, stretch, arrival) >= capacity(district, stretch, arrival)
  } else {
    room_left(district, schedules, stretch, arrival) <= 0
  }

  refused = place_in_line(district, basin, schedule, hour, release_in(schedule, hour) + 1)
  is_full and every rival, other in schedules {
    left_at = arrival - delay(district, rival, stretch)
    rival == basin
      or not feeds(district, rival, stretch)
      or release_in(other, left_at) == 0
      or place_in_line(district, rival, other, left_at, release_in(other, left_at))
        .is_ahead_of(refused)
  }
}

// Where a unit of water stands in line. The fields decide in this order, and the least goes first.
pub spec data Place { round: Int, hours_to_overflow: Int, final_room: Int, basin: Int }

pub spec fn Place.is_ahead_of(self, other: Place) -> Bool {
  (@round, @hours_to_overflow, @final_room, @basin)
    < (other.round, other.hours_to_overflow, other.final_room, other.basin)
}

// The place of the nth unit that a basin could release in an hour. It depends on the hours before
// that one, and not on what the basin was granted in it.
pub spec fn place_in_line(
  district: District,
  index: Int,
  schedule: Schedule,
  hour: Int,
  nth: Int,
) -> Place {
  basin = district.basins.get(index)
    else return Place { round: 0, hours_to_overflow: 0, final_room: 0, basin: index }
  stored = schedule.steps.get(hour - 1)?.storage else basin.storage
  if_kept = stored + (basin.inflow.get(hour) else 0) - nth + 1
  Place {
    round: urgency.round(basin, clearances(district, index), hour, if_kept),
    hours_to_overflow: urgency.hours_to_overflow(basin, hour, stored),
    final_room: urgency.final_room(basin, hour, stored),
    basin: index,
  }
}

// For each hour, the least capacity that a basin's release would meet on its way.
pub spec fn clearances(district: District, basin: Int) -> [Int] {
  route = district.routes.get(basin) else return []
  range_list(0, district.hours).map(hour => narrowest(district, basin, hour, route.stretches))
}

pub spec fn narrowest(district: District, basin: Int, hour: Int, stretches: [Size]) -> Int {
  last = stretches.last() else return Int.max_value()
  min(
    narrowest(district, basin, hour, stretches[..stretches.size - 1]),
    capacity(district, last, hour + delay(district, basin, last)),
  )
}

// The harm that rule 6 is there to stop, without its order: a basin that spills with outlet to
// spare meets a stretch that's filled by releases, and none of those could have stayed where it
// was.
pub spec fn no_spill_is_needless(district: District, schedules: [Schedule]) -> Bool {
  schedules.size == district.basins.size and every basin, schedule in schedules {
    every hour, step in schedule.steps {
      step.spill == 0
        or step.release == district.basins[basin].outlet_limit
        or any stretch in district.routes[basin].stretches {
          is_filled_by_full_basins(
            district,
            schedules,
            stretch,
            hour + delay(district, basin, stretch),
          )
        }
    }
  }
}

pub spec fn is_filled_by_full_basins(
  district: District,
  schedules: [Schedule],
  stretch: Int,
  hour: Int,
) -> Bool {
  schedules.size == district.basins.size
    and released_into(district, schedules, stretch, hour) >= capacity(district, stretch, hour)
    and every basin, schedule in schedules {
      left_at = hour - delay(district, basin, stretch)
      not feeds(district, basin, stretch)
        or release_in(schedule, left_at) == 0
        or schedule.steps[left_at].storage == district.basins[basin].capacity
    }
}

// Rule 7.
pub spec fn no_room_is_wasted(district: District, schedules: [Schedule]) -> Bool {
  schedules.size == district.basins.size and every basin, schedule in schedules {
    every hour, step in schedule.steps {
      step.storage + step.spill == 0
        or step.release == district.basins[basin].outlet_limit
        or any stretch in district.routes[basin].stretches {
          room_left(district, schedules, stretch, hour + delay(district, basin, stretch)) <= 0
        }
    }
  }
}

// Rule 5, for basins: each spill is listed, and all that's listed is a spill.
pub spec fn lists_spills(schedules: [Schedule], spills: [Spill]) -> Bool {
  every schedule in schedules {
    every hour, step in schedule.steps {
      step.spill == 0 or any spill in spills { spill.hour == hour and is_spill_of(schedule, spill) }
    }
  }
    and every spill in spills {
      any schedule in schedules { is_spill_of(schedule, spill) }
    }
}

// Rule 5, for stretches.
pub spec fn lists_floods(district: District, schedules: [Schedule], floods: [Flood]) -> Bool {
  every stretch in 0..district.stretches.size {
    every hour: Int {
      room_left(district, schedules, stretch, hour) >= 0 or any flood in floods {
        flood.hour == hour and is_flood_of(district, schedules, stretch, flood)
      }
    }
  }
    and every flood in floods {
      any stretch in 0..district.stretches.size { is_flood_of(district, schedules, stretch, flood) }
    }
}

// Rule 5 again. Planners add the volumes up, so no place is listed twice for one hour.
pub spec fn spills_are_in_order(spills: [Spill]) -> Bool {
  spills.sorted((a, b) => a.hour < b.hour)
    and spills.all_distinct(spill => (spill.hour, spill.basin))
}

pub spec fn floods_are_in_order(floods: [Flood]) -> Bool {
  floods.sorted((a, b) => a.hour < b.hour)
    and floods.all_distinct(flood => (flood.hour, flood.stretch))
}

// All the water that the basins spill.
pub spec fn total_spill(schedules: [Schedule]) -> Int {
  schedules.sum(schedule => schedule.steps.sum(step => step.spill))
}

pub spec fn is_spill_of(schedule: Schedule, spill: Spill) -> Bool {
  spill.basin == schedule.basin
    and spill.volume > 0
    and spill.volume == spill_in(schedule, spill.hour)
}

pub spec fn is_flood_of(
  district: District,
  schedules: [Schedule],
  stretch: Int,
  flood: Flood,
) -> Bool {
  0 <= stretch < district.stretches.size
    and flood.stretch == district.stretches[stretch].name
    and flood.volume > 0
    and flood.volume == -room_left(district, schedules, stretch, flood.hour)
}

pub spec fn room_left(district: District, schedules: [Schedule], stretch: Int, hour: Int) -> Int {
  capacity(district, stretch, hour)
    - released_into(district, schedules, stretch, hour)
    - spilled_into(district, schedules, stretch, hour)
}

// The releases that arrive at the top of a stretch in one hour.
pub spec fn released_into(
  district: District,
  schedules: [Schedule],
  stretch: Int,
  hour: Int,
) -> Int {
  range_list(0, schedules.size).sum(basin => if feeds(district, basin, stretch) {
    release_in(schedules[basin], hour - delay(district, basin, stretch))
  } else {
    0
  })
}

pub spec fn spilled_into(
  district: District,
  schedules: [Schedule],
  stretch: Int,
  hour: Int,
) -> Int {
  range_list(0, schedules.size).sum(basin => if feeds(district, basin, stretch) {
    spill_in(schedules[basin], hour - delay(district, basin, stretch))
  } else {
    0
  })
}

pub spec fn release_in(schedule: Schedule, hour: Int) -> Int {
  if 0 <= hour < schedule.steps.size { schedule.steps[hour].release } else { 0 }
}

pub spec fn spill_in(schedule: Schedule, hour: Int) -> Int {
  if 0 <= hour < schedule.steps.size { schedule.steps[hour].spill } else { 0 }
}

pub spec fn capacity(district: District, stretch: Int, hour: Int) -> Int {
  found = district.stretches.get(stretch) else return 0
  hourly = found.capacity
  if hour < 0 {
    hourly[0]
  } else if hour < hourly.size {
    hourly[hour]
  } else {
    hourly[hourly.size - 1]
  }
}

pub spec fn feeds(district: District, basin: Int, stretch: Int) -> Bool {
  0 <= basin < district.routes.size and district.routes[basin].stretches.has(stretch)
}

// The hours from a basin's outlet to the top of a stretch that it feeds.
pub spec fn delay(district: District, basin: Int, stretch: Int) -> Int {
  (district.routes.get(basin)?.hours else 0) - (district.hours_to_mouth.get(stretch) else 0)
}
