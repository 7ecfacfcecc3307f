// Plans every basin's releases over the forecast.
//
// The plan is made a wave at a time, and a wave is named for the hour at which it reaches the
// mouth. Going by the hour of release would let a distant basin book a stretch hours before a
// nearer and more urgent one could ask for it. In a wave, all who compete for the same room ask
// together.

part proofs/planner, proofs/priority

import json { Json }
import ./district { District, total_water }
import ./outlook { Margin, Outlook }
import ./rules
import ./scenario { Basin, Volume }
import ./sharing { Request, Shares }
import ./storage { Step }

pub data Plan {
  schedules: List<Schedule>,  // in the order of the district's basins
  spills: List<Spill>,        // earliest first
  floods: List<Flood>,        // earliest first
}

pub data Schedule { basin: Text, steps: List<Step> }  // a step for each hour

// Water that goes over a basin's spillway in one hour.
pub data Spill { hour: Int, basin: Text, volume: Volume }

// Water beyond its capacity that spills bring to a stretch in one hour.
pub data Flood { hour: Int, stretch: Text, volume: Volume }

pub Plan is Json

pub fn plan(district: District) -> Plan {
  claim terminates
  claim never panics
  claim result.schedules.size == district.basins.size
  claim every index, basin in district.basins {
    schedule = result.schedules[index]
    schedule.basin == basin.name
      and schedule.steps.size == district.hours
      and storage.is_sound(basin, schedule.steps)
  }

  claim rules.releases_fit(district, result.schedules)
  claim rules.floods_are_not_fed(district, result.schedules)
  claim rules.urgent_water_goes_first(district, result.schedules)
  claim rules.no_spill_is_needless(district, result.schedules)
  claim rules.no_room_is_wasted(district, result.schedules)
  claim rules.lists_spills(result.schedules, result.spills)
  claim rules.lists_floods(district, result.schedules, result.floods)
  claim rules.spills_are_in_order(result.spills) and rules.floods_are_in_order(result.floods)
  claim result.spills.sum(spill => spill.volume) == rules.total_spill(result.schedules)

  proof each_basin_fits(district)
  outlooks = List.filled_by(
    district.basins.size,
    index => Outlook(district.basins[index], district.clearances(index)),
  )
  var schedules = district.basins.map(basin => Schedule { basin: basin.name, steps: [] })
  var floods = List<Flood>(), first_unplanned = 0
  while next_wave(district, first_unplanned) is some(wave) {
    decreases Int.max_value() - first_unplanned
    invariant first_unplanned >= 0
    invariant is_planned_until(district, schedules, first_unplanned)
    invariant rules.releases_fit(district, schedules)
    invariant rules.floods_are_not_fed(district, schedules)
    invariant rules.urgent_water_goes_first(district, schedules)
    invariant rules.no_room_is_wasted(district, schedules)
    invariant rules.lists_floods(district, schedules, floods)
    invariant floods.all_distinct(flood => (flood.hour, flood.stretch))

    room = plan_wave(district, outlooks, wave, edit schedules)
    add_floods(district, wave, room, edit floods)
    first_unplanned = wave + 1
  }

  proof spills_are_needed(district, schedules)
  Plan { spills: spills_in(schedules), floods: floods.sorted_by(flood => flood.hour), schedules }
}

// The first wave from `earliest` on that any basin's water can be in.
fn next_wave(district: District, earliest: Int) -> Int? {
  claim if result is some(wave) { max(earliest, 0) <= wave < Int.max_value() }
  claim every basin in 0..district.basins.size {
    hours_before(district, basin, earliest)
      == if result is some(wave) { hours_before(district, basin, wave) } else { district.hours }
  }

  district.routes
    .filter_map(route => {
      wave = max(earliest, route.hours)
      if wave - route.hours < district.hours { wave } else { none }
    })
    .min()
}

// The hour in which a basin releases into a wave, if that's within the forecast.
fn release_hour(district: District, basin: Size, wave: Int) -> Size? {
  hour = wave - district.routes[basin].hours
  if 0 <= hour < district.hours { hour } else { none }
}

// Adds an hour to the schedule of each basin in the wave, and returns each stretch's room after it.
fn plan_wave(
  district: District,
  outlooks: [Outlook],
  wave: Int,
  edit schedules: List<Schedule>,
) -> List<Int> {
  proved require is_planned_until(district, schedules, wave) and match_basins(district, outlooks)
  proved require rules.releases_fit(district, schedules)
  proved require rules.floods_are_not_fed(district, schedules)
  proved require rules.urgent_water_goes_first(district, schedules)
  proved require rules.no_room_is_wasted(district, schedules)
  proved require wave >= 0
  claim result.all(left => left >= -Int.max_value())
  claim is_planned_until(district, schedules, wave + 1)
  claim leaves_room(district, old schedules, schedules, wave, result)
  claim rules.releases_fit(district, schedules)
  claim rules.floods_are_not_fed(district, schedules)
  claim rules.urgent_water_goes_first(district, schedules)
  claim rules.no_room_is_wasted(district, schedules)

  requests = requests_in(district, outlooks, schedules, wave)
  proof excesses_fit(district, schedules, wave, requests)
  order = by_urgency(district, outlooks, schedules, wave)
  shares = sharing.share(capacities_in(district, wave), district.routes, requests, order)
  record_wave(district, wave, shares.releases, edit schedules)
  proof wave_fills(
    district,
    old schedules,
    schedules,
    wave,
    shares,
    sharing.spills(requests, shares.releases),
  )
  proof wave_is_fair(district, old schedules, schedules, wave, requests, order, shares)
  shares.room
}

// A basin that isn't in the wave asks for nothing.
fn requests_in(
  district: District,
  outlooks: [Outlook],
  schedules: [Schedule],
  wave: Int,
) -> List<Request> {
  proved require is_planned_until(district, schedules, wave) and match_basins(district, outlooks)
  proved require wave >= 0
  claim result.size == district.basins.size
  claim every index, request in result {
    is_true_request(district, index, schedules[index].steps, wave, request)
  }

  claim every index, request in result {
    not is_in_wave(district, index, wave)
      or has_true_rounds(district, index, schedules[index], request)
  }

  proof each_basin_fits(district)
  List.filled_by(district.basins.size, index => {
    hour = release_hour(district, index, wave) else return Request {}
    proof storage.holds_no_more_than_came(district.basins[index], schedules[index].steps)
    outlooks[index].request(hour, storage.on_hand(district.basins[index], schedules[index].steps))
  })
}

// The basins in a wave, starting with the closest to overflowing. A tie goes to the first listed.
fn by_urgency(
  district: District,
  outlooks: [Outlook],
  schedules: [Schedule],
  wave: Int,
) -> List<Size> {
  proved require is_planned_until(district, schedules, wave) and match_basins(district, outlooks)
  proved require wave >= 0
  claim every index in result { is_in_wave(district, index, wave) }
  claim is_by_urgency(district, schedules, result)
  claim result.all_distinct(index => index)
  claim every index in 0..district.basins.size {
    not is_in_wave(district, index, wave) or result.has(index)
  }

  var queue = List<(Margin, Size)>()
  for index, basin in district.basins {
    invariant every done in 0..index {
      not is_in_wave(district, done, wave) or any entry in queue { entry.1 == done }
    }

    invariant every entry in queue {
      entry.1 < index
        and is_in_wave(district, entry.1, wave)
        and is_margin_of(district, schedules, entry.1, entry.0)
    }

    invariant queue.all_distinct(entry => entry.1)

    hour = release_hour(district, index, wave) else continue
    queue.push((outlooks[index].margin(hour, storage.stored(basin, schedules[index].steps)), index))
  }

  queue.sort()
  queue.map(((_, index)) => index)
}

// Each stretch's capacity in the hour when a wave arrives there.
fn capacities_in(district: District, wave: Int) -> List<Volume> {
  proved require wave >= 0
  claim result.size == district.stretches.size
  claim every index, capacity in result {
    capacity == rules.capacity(district, index, wave - district.hours_to_mouth[index])
  }

  List.filled_by(
    district.stretches.size,
    index => district.stretches[index].capacity_at(wave - district.hours_to_mouth[index]),
  )
}

fn record_wave(district: District, wave: Int, releases: [Volume], edit schedules: List<Schedule>) {
  proved require is_planned_until(district, schedules, wave) and releases.size == schedules.size
  proved require every index, release in releases {
    release == 0 or is_in_wave(district, index, wave)
  }

  proved require wave >= 0 and every index, release in releases {
    release == 0 or can_release(district.basins[index], schedules[index].steps, release)
  }

  claim adds_wave(district, old schedules, schedules, wave, releases)

  for index, basin in district.basins {
    invariant every later in index..schedules.size { schedules[later] == (old schedules)[later] }
    invariant every done in 0..index {
      adds_step(district, done, (old schedules)[done], schedules[done], wave, releases[done])
    }

    if release_hour(district, index, wave) is none { continue }
    proof storage.holds_no_more_than_came(basin, schedules[index].steps)
    storage.record_hour(basin, edit schedules[index].steps, releases[index])
  }
}

fn add_floods(district: District, wave: Int, room: [Int], edit floods: List<Flood>) {
  proved require room.size == district.stretches.size
  proved require wave >= 0 and room.all(left => left >= -Int.max_value())
  proved require every flood in floods { is_from_another_wave(district, wave, flood) }
  proved require floods.all_distinct(flood => (flood.hour, flood.stretch))
  claim adds_floods(district, wave, room, old floods, floods)
  claim floods.all_distinct(flood => (flood.hour, flood.stretch))

  for index, stretch in district.stretches {
    if room[index] >= 0 { continue }
    hour = wave - district.hours_to_mouth[index]
    floods.push(Flood { hour, stretch: stretch.name, volume: -room[index] })
  }
}

fn spills_in(schedules: [Schedule]) -> List<Spill> {
  proved require schedules.all_distinct(schedule => schedule.basin)
  claim rules.lists_spills(schedules, result) and rules.spills_are_in_order(result)
  claim result.sum(spill => spill.volume) == rules.total_spill(schedules)

  var spills = List<Spill>()
  for index, schedule in schedules {
    invariant rules.lists_spills(schedules[..index], spills)
    invariant spills.all_distinct(spill => (spill.hour, spill.basin))

    spec earlier = spills
    for hour, step in schedule.steps {
      invariant earlier.is_prefix_of(spills)
      invariant spills.all_distinct(spill => (spill.hour, spill.basin))
      invariant every spill in spills { spill.basin != schedule.basin or spill.hour < hour }
      invariant spills.sum(spill => spill.volume)
        == earlier.sum(spill => spill.volume) + schedule.steps[..hour].sum(done => done.spill)

      if step.spill > 0 {
        spills.push(Spill { hour, basin: schedule.basin, volume: step.spill })
      }
    }
  }

  spills.sorted_by(spill => spill.hour)
}
