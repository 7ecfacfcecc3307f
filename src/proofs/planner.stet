// Why a plan that's sound in each wave is sound by the clock.

part of planner

spec fn is_planned_until(district: District, schedules: [Schedule], wave: Int) -> Bool {
  schedules.size == district.basins.size
    and every index, schedule in schedules { covers(district, index, schedule, wave) }
}

// A basin's schedule is sound, and has its hours in the waves before `wave`.
spec fn covers(district: District, index: Int, schedule: Schedule, wave: Int) -> Bool {
  basin = district.basins.get(index) else return false
  schedule.basin == basin.name
    and schedule.steps.size == hours_before(district, index, wave)
    and storage.is_sound(basin, schedule.steps)
}

// How many of a basin's hours belong to the waves before `wave`.
spec fn hours_before(district: District, basin: Int, wave: Int) -> Int {
  max(0, min(district.hours, wave - (district.routes.get(basin)?.hours else 0)))
}

spec fn is_in_wave(district: District, basin: Int, wave: Int) -> Bool {
  0 <= basin < district.routes.size and 0 <= wave - district.routes[basin].hours < district.hours
}

spec fn match_basins(district: District, outlooks: [Outlook]) -> Bool {
  outlooks.size == district.basins.size and every index, basin in district.basins {
    outlooks[index].basin == basin
      and outlooks[index].clearances == rules.clearances(district, index)
  }
}

// Whether a request says truly what a basin can release and would spill in a wave.
spec fn is_true_request(
  district: District,
  index: Int,
  steps: [Step],
  wave: Int,
  request: Request,
) -> Bool {
  if not is_in_wave(district, index, wave) { return request.most == 0 and request.excess == 0 }
  basin = district.basins[index]
  stored = if steps.size == 0 { basin.storage } else { steps[steps.size - 1].storage }
  on_hand = stored + (basin.inflow.get(steps.size) else 0)
  request.most == min(on_hand, basin.outlet_limit)
    and request.excess == max(on_hand - basin.capacity, 0)
}

// `after` is `before` with one more step for each basin in the wave.
spec fn adds_wave(
  district: District,
  before: [Schedule],
  after: [Schedule],
  wave: Int,
  releases: [Int],
) -> Bool {
  is_planned_until(district, before, wave)
    and is_planned_until(district, after, wave + 1)
    and releases.size == after.size
    and every index, schedule in after {
      adds_step(district, index, before[index], schedule, wave, releases[index])
    }
}

spec fn adds_step(
  district: District,
  index: Int,
  before: Schedule,
  after: Schedule,
  wave: Int,
  release: Int,
) -> Bool {
  covers(district, index, after, wave + 1)
    and before.steps.is_prefix_of(after.steps)
    and rules.release_in(after, wave - district.routes[index].hours) == release
}

// A wave changes each stretch's flow in one hour only, when nothing else was due.
proof fn wave_arrives(
  district: District,
  before: [Schedule],
  after: [Schedule],
  wave: Int,
  releases: [Int],
  spills: [Int],
  stretch: Int,
  hour: Int,
) {
  require adds_wave(district, before, after, wave, releases), 0 <= stretch < district.stretches.size
  require spills.size == after.size
  require every index, schedule in after {
    rules.spill_in(schedule, wave - district.routes[index].hours) == spills[index]
  }

  spec is_now = hour + district.hours_to_mouth[stretch] == wave
  claim if is_now {
    rules.released_into(district, after, stretch, hour)
      == sharing.load(district.routes, releases, stretch)
  }

  claim if is_now {
    rules.spilled_into(district, after, stretch, hour)
      == sharing.load(district.routes, spills, stretch)
  }

  claim if is_now { rules.released_into(district, before, stretch, hour) == 0 }
  claim if is_now { rules.spilled_into(district, before, stretch, hour) == 0 }
  claim if not is_now {
    rules.released_into(district, after, stretch, hour)
      == rules.released_into(district, before, stretch, hour)
  }

  claim if not is_now {
    rules.spilled_into(district, after, stretch, hour)
      == rules.spilled_into(district, before, stretch, hour)
  }
}

// `room` is what a wave leaves in each stretch, and the other hours are as they were.
spec fn leaves_room(
  district: District,
  before: [Schedule],
  after: [Schedule],
  wave: Int,
  room: [Int],
) -> Bool {
  room.size == district.stretches.size and every stretch, left in room {
    every hour: Int {
      if hour + district.hours_to_mouth[stretch] == wave {
        rules.room_left(district, after, stretch, hour) == left
          and rules.room_left(district, before, stretch, hour) >= 0
      } else {
        rules.room_left(district, after, stretch, hour)
          == rules.room_left(district, before, stretch, hour)
      }
    }
  }
}

proof fn wave_fills(
  district: District,
  before: [Schedule],
  after: [Schedule],
  wave: Int,
  shares: Shares,
  spills: [Int],
) {
  require adds_wave(district, before, after, wave, shares.releases),
    spills.size == after.size,
    shares.room.size == district.stretches.size
  require every index, schedule in after {
    rules.spill_in(schedule, wave - district.routes[index].hours) == spills[index]
  }

  require every stretch, room in shares.room {
    capacity = rules.capacity(district, stretch, wave - district.hours_to_mouth[stretch])
    released = sharing.load(district.routes, shares.releases, stretch)
    released <= capacity
      and room == capacity - released - sharing.load(district.routes, spills, stretch)
  }

  require rules.releases_fit(district, before)
  claim rules.releases_fit(district, after)
  claim leaves_room(district, before, after, wave, shares.room)

  prove every stretch in 0..district.stretches.size {
    every hour: Int {
      rules.released_into(district, after, stretch, hour) <= rules.capacity(district, stretch, hour)
    }
  } by {
    wave_arrives(district, before, after, wave, shares.releases, spills, stretch, hour)
  }

  prove every stretch, left in shares.room {
    every hour: Int {
      if hour + district.hours_to_mouth[stretch] == wave {
        rules.room_left(district, after, stretch, hour) == left
          and rules.room_left(district, before, stretch, hour) >= 0
      } else {
        rules.room_left(district, after, stretch, hour)
          == rules.room_left(district, before, stretch, hour)
      }
    }
  } by {
    wave_arrives(district, before, after, wave, shares.releases, spills, stretch, hour)
  }
}

// `after` is `before` and a flood for each stretch that a wave has overloaded.
spec fn adds_floods(
  district: District,
  wave: Int,
  room: [Int],
  before: [Flood],
  after: [Flood],
) -> Bool {
  before.is_prefix_of(after)
    and every stretch, left in room {
      left >= 0 or any flood in after { is_overload(district, wave, stretch, left, flood) }
    }
    and every flood in after[before.size..] {
      any stretch, left in room { is_overload(district, wave, stretch, left, flood) }
    }
}

spec fn is_overload(district: District, wave: Int, stretch: Int, room: Int, flood: Flood) -> Bool {
  0 <= stretch < district.stretches.size
    and room < 0
    and flood.stretch == district.stretches[stretch].name
    and flood.hour + district.hours_to_mouth[stretch] == wave
    and flood.volume == -room
}

spec fn is_from_another_wave(district: District, wave: Int, flood: Flood) -> Bool {
  every index, stretch in district.stretches {
    flood.stretch != stretch.name or flood.hour + district.hours_to_mouth[index] != wave
  }
}

spec fn can_release(basin: Basin, steps: [Step], release: Int) -> Bool {
  release <= basin.outlet_limit
    and release
      <= (steps.last()?.storage else basin.storage) + (basin.inflow.get(steps.size) else 0)
}

proof fn each_basin_fits(district: District) {
  claim every basin in district.basins { basin.storage + basin.inflow.sum() <= Int.max_value() }
}

// A wave can't spill more than all the water that there is.
proof fn excesses_fit(district: District, schedules: [Schedule], wave: Int, requests: [Request]) {
  require is_planned_until(district, schedules, wave), requests.size == schedules.size
  require every index, request in requests {
    is_true_request(district, index, schedules[index].steps, wave, request)
  }

  claim requests.sum(request => request.excess) <= Int.max_value()

  // No basin has more on hand than it started with and has been sent.
  prove every index, basin in district.basins {
    requests[index].excess <= basin.storage + basin.inflow.sum()
  } by {
    storage.holds_no_more_than_came(basin, schedules[index].steps)
  }

  prove every count in 0..=requests.size {
    requests[..count].sum(request => request.excess) <= total_water(district.basins[..count])
  }
}
