// Shares the channel's room for one wave, which is all the water that reaches the mouth in the same
// hour. That water meets in every stretch that it shares, and meets no other wave's.

part proofs/sharing

import ./district { Route }
import ./scenario { Volume }

// What one basin asks of a wave. These are totals for the hour, and aren't added together.
pub data Request {
  excess: Volume = 0,     // what it will spill now unless that's released
  due: Volume = 0,        // what it will spill sooner or later unless that's released now
  for_storm: Volume = 0,  // what it has to release at some time, to hold the rest of the forecast
  most: Volume = 0,       // all that it can release, which limits the other three
}

pub data Shares {
  releases: List<Volume>,  // for each basin
  room: List<Int>,         // left in each stretch, and negative where spills overload it
}

// `order` lists the basins from the most urgent to the least. `routes` and `requests` have an item
// for each basin, and `capacities` one for each stretch.
pub fn share(capacities: [Volume], routes: [Route], requests: [Request], order: [Size]) -> Shares {
  proved require routes.size == requests.size, every basin in order { basin < routes.size }
  proved require every route in routes { route.is_within(capacities.size) }
  proved require every basin, request in requests { request.most == 0 or order.has(basin) }
  proved require order.all_distinct(basin => basin)
  proved require requests.sum(request => request.excess) <= Int.max_value()
  claim result.room.all(left => left >= -Int.max_value())
  claim result.releases.size == requests.size and result.room.size == capacities.size
  claim every basin, request in requests { result.releases[basin] <= request.most }
  claim every stretch, capacity in capacities { load(routes, result.releases, stretch) <= capacity }
  claim every stretch, capacity in capacities {
    result.room[stretch]
      == capacity
        - load(routes, result.releases, stretch)
        - load(routes, spills(requests, result.releases), stretch)
  }

  claim every basin, request in requests {
    if result.releases[basin] > request.excess {
      every stretch in routes[basin].stretches { result.room[stretch] >= 0 }
    }
  }

  claim every basin, request in requests {
    result.releases[basin] == request.most or is_blocked(result.room, routes[basin])
  }

  claim every turn, basin in order {
    result.releases[basin] == requests[basin].most or any stretch in routes[basin].stretches {
      went_to_others(routes, requests, order, result.releases, turn, stretch)
        and if result.releases[basin] < requests[basin].excess {
          load(routes, result.releases, stretch) >= capacities[stretch]
        } else {
          result.room[stretch] <= 0
        }
    }
  }

  var shares = Shares {
    releases: List.filled(requests.size, 0),
    room: capacities.map(capacity => Int(capacity)),
  }

  // Excess water comes down the channel whether or not it's granted. So it goes first, and what's
  // spilled of it is booked before any water that could wait.
  shares.serve(routes, order, requests.map(request => min(request.excess, request.most)))
  spec relieved = shares
  shares.book_spills(routes, requests)
  spec booked = shares

  // Serving the most urgent basin in full would spend room on water that it could safely keep.
  shares.serve(routes, order, requests.map(request => min(request.due, request.most)))
  spec after_due = shares
  shares.serve(routes, order, requests.map(request => min(request.for_storm, request.most)))
  spec after_storm = shares
  shares.serve(routes, order, requests.map(request => request.most))

  // A basin that spills could release no more, so the spills that were booked are the final ones.
  prove every basin, request in requests {
    if relieved.releases[basin] < request.excess {
      relieved.releases[basin] == request.most or is_blocked(booked.room, routes[basin])
    }
  }

  prove every basin, request in requests {
    if relieved.releases[basin] < request.excess {
      shares.releases[basin] == relieved.releases[basin]
    }
  }

  prove spills(requests, shares.releases) == spills(requests, relieved.releases)
  prove every turn, basin in order {
    if shares.releases[basin] < requests[basin].most
        and shares.releases[basin] < requests[basin].excess {
      any stretch in routes[basin].stretches {
        went_to_others(routes, requests, order, shares.releases, turn, stretch)
          and load(routes, shares.releases, stretch) >= capacities[stretch]
      }
    }
  } by {
    round_is_final(
      routes,
      requests,
      order,
      0,
      List.filled(requests.size, 0),
      relieved,
      shares,
      turn,
    )
  }

  prove every turn, basin in order {
    if shares.releases[basin] < requests[basin].most
        and shares.releases[basin] >= requests[basin].excess {
      any stretch in routes[basin].stretches {
        went_to_others(routes, requests, order, shares.releases, turn, stretch)
          and shares.room[stretch] <= 0
      }
    }
  } by {
    spec round = round_of(requests[basin], shares.releases[basin] + 1)
    if round == 1 {
      round_is_final(routes, requests, order, 1, booked.releases, after_due, shares, turn)
    }

    if round == 2 {
      round_is_final(routes, requests, order, 2, after_due.releases, after_storm, shares, turn)
    }

    if round == 3 {
      round_is_final(routes, requests, order, 3, after_storm.releases, shares, shares, turn)
    }
  }

  shares
}

fn Shares.book_spills(edit self, routes: [Route], requests: [Request]) {
  proved require routes.size == requests.size and routes.size == @releases.size
  proved require every route in routes { route.is_within(@room.size) }
  proved require @room.all(left => left >= 0)
  proved require requests.sum(request => request.excess) <= Int.max_value()
  claim @room.all(left => left >= -Int.max_value())
  claim @releases == old @releases and @room.size == (old @room).size
  claim every stretch, room in @room {
    room == (old @room)[stretch] - load(routes, spills(requests, @releases), stretch)
      and room <= (old @room)[stretch]
  }

  for basin, request in requests {
    invariant @room.size == (old @room).size
    invariant every left in @room { left >= -requests[..basin].sum(done => done.excess) }
    invariant every stretch, room in @room {
      room == (old @room)[stretch] - load(routes[..basin], spills(requests, @releases), stretch)
        and room <= (old @room)[stretch]
    }

    prove requests[..basin].sum(done => done.excess) + request.excess <= Int.max_value()
    book(edit @room, routes[basin], max(request.excess - @releases[basin], 0))
  }
}

// Takes the basins in order, and raises each one's release as far toward its goal as there's room.
fn Shares.serve(edit self, routes: [Route], order: [Size], goals: [Volume]) {
  proved require routes.size == goals.size and routes.size == @releases.size
  proved require every basin in order { basin < routes.size }
  proved require every route in routes { route.is_within(@room.size) }
  proved require order.all_distinct(basin => basin)
  claim is_served(old self, self, routes, goals)
  claim every basin in order {
    @releases[basin] >= goals[basin] or is_blocked(@room, routes[basin])
  }

  claim every turn, basin in order {
    @releases[basin] >= goals[basin] or runs_out(routes, order, (old self).releases, self, turn)
  }

  for turn, basin in order {
    invariant is_served(old self, self, routes, goals)
    invariant every later in turn..order.size {
      @releases[order[later]] == (old self).releases[order[later]]
    }

    invariant every done in 0..turn {
      @releases[order[done]] >= goals[order[done]]
        or runs_out(routes, order, (old self).releases, self, done)
    }

    extra = room_for(@room, routes[basin], goals[basin] - @releases[basin])
    book(edit @room, routes[basin], extra)

    // This takes a long search, which a lemma spares later edits of the loop.
    proof adds_to_load(routes, @releases, basin, extra)
    @releases[basin] += extra
  }
}

// How much of `wanted` fits in every stretch of the route.
fn room_for(room: [Int], route: Route, wanted: Int) -> Volume {
  proved require route.is_within(room.size)
  claim result <= max(wanted, 0)
  claim every stretch in route.stretches { result <= max(room[stretch], 0) }
  claim result >= wanted or any stretch in route.stretches { room[stretch] <= result }

  var fits = wanted
  for stretch in route.stretches {
    if fits <= 0 { break }
    fits = min(fits, room[stretch])
  }

  max(fits, 0)
}

fn book(edit room: List<Int>, route: Route, volume: Volume) {
  proved require route.is_within(room.size)
  proved require volume == 0
    or every stretch in route.stretches { room[stretch] - volume >= -Int.max_value() }
  claim room.size == (old room).size
  claim every stretch, left in room {
    left == (old room)[stretch] - if route.stretches.has(stretch) { volume } else { 0 }
  }

  if volume == 0 { return }
  for stretch in route.stretches { room[stretch] -= volume }
}

// The total that reaches a stretch when each basin lets out its item of `volumes`.
pub spec fn load(routes: [Route], volumes: [Int], stretch: Int) -> Int {
  range_list(0, routes.size)
    .sum(basin => if routes[basin].stretches.has(stretch) { volumes.get(basin) else 0 } else { 0 })
}

pub spec fn spills(requests: [Request], releases: [Int]) -> [Int] {
  range_list(0, requests.size)
    .map(basin => max(requests[basin].excess - (releases.get(basin) else 0), 0))
}

pub spec fn is_blocked(room: [Int], route: Route) -> Bool {
  any stretch in route.stretches { stretch < room.size and room[stretch] <= 0 }
}

// The round, from 0 to 3, in which a basin asks for the nth unit of its release.
pub spec fn round_of(request: Request, nth: Int) -> Int {
  if nth <= request.excess {
    0
  } else if nth <= request.due {
    1
  } else if nth <= request.for_storm {
    2
  } else {
    3
  }
}

// Whether all that the other basins release into a stretch was ahead of the next unit of the basin
// at `turn` in the order: from an earlier round, or from the same round and an earlier turn.
pub spec fn went_to_others(
  routes: [Route],
  requests: [Request],
  order: [Size],
  releases: [Int],
  turn: Int,
  stretch: Int,
) -> Bool {
  routes.size == requests.size
    and releases.size == requests.size
    and order.all(basin => basin < requests.size)
    and 0 <= turn < order.size
    and every other, rival in order {
      granted = round_of(requests[rival], releases[rival])
      refused = round_of(requests[order[turn]], releases[order[turn]] + 1)
      other == turn
        or releases[rival] == 0
        or not routes[rival].stretches.has(stretch)
        or granted < refused
        or (granted == refused and other < turn)
    }
}

// What serving does: it turns room that exists into releases, and passes no goal.
spec fn is_served(before: Shares, after: Shares, routes: [Route], goals: [Int]) -> Bool {
  after.room.size == before.room.size
    and after.releases.size == routes.size
    and before.releases.size == routes.size
    and goals.size == routes.size
    and every stretch, room in before.room {
      min(room, 0) <= after.room[stretch] <= room
        and after.room[stretch] + load(routes, after.releases, stretch)
          == room + load(routes, before.releases, stretch)
    }
    and every basin, release in before.releases {
      release <= after.releases[basin] <= max(release, goals[basin])
        and (after.releases[basin] == release or not is_blocked(before.room, routes[basin]))
    }
}
