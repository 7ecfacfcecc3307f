// Why a plan that keeps the order of urgency in each wave keeps it by the clock.

part of planner

// The place of a unit in the first hour that a basin's schedule doesn't have yet.
spec fn next_place(district: District, index: Int, schedule: Schedule, nth: Int) -> rules.Place {
  rules.place_in_line(district, index, schedule, schedule.steps.size, nth)
}

spec fn has_true_rounds(
  district: District,
  index: Int,
  schedule: Schedule,
  request: Request,
) -> Bool {
  every nth in 1..=request.most {
    sharing.round_of(request, nth) == next_place(district, index, schedule, nth).round
  }
}

spec fn is_margin_of(
  district: District,
  schedules: [Schedule],
  index: Int,
  margin: Margin,
) -> Bool {
  schedule = schedules.get(index) else return false
  place = next_place(district, index, schedule, 1)
  margin.hours == place.hours_to_overflow and margin.room == place.final_room
}

spec fn is_by_urgency(district: District, schedules: [Schedule], order: [Size]) -> Bool {
  order.all(index => index < schedules.size) and every later in 0..order.size {
    every earlier in 0..later {
      a = next_place(district, order[earlier], schedules[order[earlier]], 1)
      b = next_place(district, order[later], schedules[order[later]], 1)
      (a.hours_to_overflow, a.final_room, a.basin) < (b.hours_to_overflow, b.final_room, b.basin)
    }
  }
}

// A wave doesn't touch the hours in which earlier ones arrived.
proof fn gave_way_earlier(
  district: District,
  before: [Schedule],
  after: [Schedule],
  wave: Int,
  releases: [Int],
  spills: [Int],
  basin: Int,
  hour: Int,
  stretch: Int,
) {
  require adds_wave(district, before, after, wave, releases), spills.size == after.size
  require every index, schedule in after {
    rules.spill_in(schedule, wave - district.routes[index].hours) == spills[index]
  }

  require 0 <= basin < before.size,
    0 <= hour < before[basin].steps.size,
    0 <= stretch < district.stretches.size
  require rules.gives_way(district, before, basin, hour, stretch)
  claim rules.gives_way(district, after, basin, hour, stretch)

  arrival = hour + rules.delay(district, basin, stretch)
  wave_arrives(district, before, after, wave, releases, spills, stretch, arrival)
  prove every rival, other in after {
    left_at = arrival - rules.delay(district, rival, stretch)
    rules.release_in(other, left_at) == rules.release_in(before[rival], left_at)
      and (rules.release_in(other, left_at) == 0
        or other.steps.get(left_at - 1)?.storage == before[rival].steps.get(left_at - 1)?.storage)
  }
}

// The order within a wave is the order by the clock, since the wave has its hours to itself.
proof fn gives_way_now(
  district: District,
  before: [Schedule],
  after: [Schedule],
  wave: Int,
  requests: [Request],
  order: [Size],
  shares: Shares,
  turn: Int,
  stretch: Int,
) {
  require is_shared(district, before, after, wave, requests, order, shares)
  require 0 <= turn < order.size, 0 <= stretch < district.stretches.size
  require shares.releases[order[turn]] < requests[order[turn]].most
  require is_outranked(district, wave, requests, order, shares, turn, stretch)
  claim rules.gives_way(district, after, order[turn], before[order[turn]].steps.size, stretch)

  basin = order[turn]
  hour = before[basin].steps.size
  arrival = hour + rules.delay(district, basin, stretch)
  wave_arrives(
    district,
    before,
    after,
    wave,
    shares.releases,
    sharing.spills(requests, shares.releases),
    stretch,
    arrival,
  )
  refused = next_place(district, basin, before[basin], shares.releases[basin] + 1)
  prove refused == rules.place_in_line(
    district,
    basin,
    after[basin],
    hour,
    rules.release_in(after[basin], hour) + 1,
  )
  prove every other, rival in order {
    if other != turn and shares.releases[rival] > 0 and rules.feeds(district, rival, stretch) {
      next_place(district, rival, before[rival], shares.releases[rival]).is_ahead_of(refused)
    }
  }

  prove every rival, other in after {
    left_at = arrival - rules.delay(district, rival, stretch)
    rules.release_in(other, left_at) == shares.releases[rival]
      and (shares.releases[rival] == 0
        or (order.has(rival)
          and rules.place_in_line(district, rival, other, left_at, shares.releases[rival])
            == next_place(district, rival, before[rival], shares.releases[rival])))
  }
}

// `after` is `before` and a wave, whose shares came from true requests and the order of urgency.
spec fn is_shared(
  district: District,
  before: [Schedule],
  after: [Schedule],
  wave: Int,
  requests: [Request],
  order: [Size],
  shares: Shares,
) -> Bool {
  adds_wave(district, before, after, wave, shares.releases)
    and requests.size == after.size
    and leaves_room(district, before, after, wave, shares.room)
    and is_by_urgency(district, before, order)
    and every index in order { is_in_wave(district, index, wave) }
    and every index, request in requests {
      shares.releases[index] <= request.most
        and is_true_request(district, index, before[index].steps, wave, request)
        and rules.spill_in(after[index], wave - district.routes[index].hours)
          == sharing.spills(requests, shares.releases)[index]
        and (not is_in_wave(district, index, wave)
          or (order.has(index) and has_true_rounds(district, index, before[index], request)))
    }
}

// What `sharing.share` says of the stretch that holds a basin back.
spec fn is_outranked(
  district: District,
  wave: Int,
  requests: [Request],
  order: [Size],
  shares: Shares,
  turn: Int,
  stretch: Int,
) -> Bool {
  sharing.went_to_others(district.routes, requests, order, shares.releases, turn, stretch)
    and 0 <= stretch < min(shares.room.size, district.stretches.size)
    and if shares.releases[order[turn]] < requests[order[turn]].excess {
      sharing.load(district.routes, shares.releases, stretch)
        >= rules.capacity(district, stretch, wave - district.hours_to_mouth[stretch])
    } else {
      shares.room[stretch] <= 0
    }
}

proof fn wave_is_fair(
  district: District,
  before: [Schedule],
  after: [Schedule],
  wave: Int,
  requests: [Request],
  order: [Size],
  shares: Shares,
) {
  require is_shared(district, before, after, wave, requests, order, shares)
  require every turn, basin in order {
    shares.releases[basin] == requests[basin].most
      or any stretch in district.routes[basin].stretches {
        is_outranked(district, wave, requests, order, shares, turn, stretch)
      }
  }

  require rules.urgent_water_goes_first(district, before)
  claim rules.urgent_water_goes_first(district, after)

  prove every basin, schedule in before {
    every hour in 0..schedule.steps.size {
      every stretch in district.routes[basin].stretches {
        if rules.gives_way(district, before, basin, hour, stretch) {
          rules.gives_way(district, after, basin, hour, stretch)
        }
      }
    }
  } by {
    gave_way_earlier(
      district,
      before,
      after,
      wave,
      shares.releases,
      sharing.spills(requests, shares.releases),
      basin,
      hour,
      stretch,
    )
  }

  prove every turn, basin in order {
    every stretch in district.routes[basin].stretches {
      if shares.releases[basin] < requests[basin].most
          and is_outranked(district, wave, requests, order, shares, turn, stretch) {
        rules.gives_way(district, after, basin, before[basin].steps.size, stretch)
      }
    }
  } by {
    gives_way_now(district, before, after, wave, requests, order, shares, turn, stretch)
  }
}

// Only water that would spill is ever ahead of water that does.
proof fn spills_are_needed(district: District, schedules: [Schedule]) {
  require rules.urgent_water_goes_first(district, schedules)
  require every index, schedule in schedules {
    storage.is_sound(district.basins[index], schedule.steps)
  }

  claim rules.no_spill_is_needless(district, schedules)

  // A release is from the first round just when the basin ends its hour full.
  prove every basin, schedule in schedules {
    every hour, step in schedule.steps {
      (rules.place_in_line(district, basin, schedule, hour, step.release).round == 0)
          == (step.storage == district.basins[basin].capacity)
        and (step.spill == 0
          or rules.place_in_line(district, basin, schedule, hour, step.release + 1).round == 0)
    }
  }
}
