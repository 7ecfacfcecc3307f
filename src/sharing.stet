// Shares the channel's room for one wave, which is all the water that reaches the mouth in the same
// hour. That water meets in every stretch that it shares, and meets no other wave's.

import ./district { Route }
import ./scenario { Volume }

// What one basin asks of a wave. These are totals for the hour, and aren't added together.
pub data Request {
  excess: Volume = 0,     // what it will spill now unless that's released
  due: Volume = 0,        // what it will spill sooner or later unless that's released now
  for_storm: Volume = 0,  // what it has to release at some time, to hold the rest of the forecast
  most: Volume = 0,       // all that it can release, which limits the other three
}

pub data Shares {
  releases: List<Volume>,  // for each basin
  room: List<Int>,         // left in each stretch, and negative where spills overload it
}

// `order` lists the basins from the most urgent to the least. `routes` and `requests` have an item
// for each basin, and `capacities` one for each stretch.
pub fn share(capacities: [Volume], routes: [Route], requests: [Request], order: [Size]) -> Shares {
  var shares = Shares {
    releases: List.filled(requests.size, 0),
    room: capacities.map(capacity => Int(capacity)),
  }

  // Excess water comes down the channel whether or not it's granted. So it goes first, and what's
  // spilled of it is booked before any water that could wait.
  shares.serve(routes, order, requests.map(request => min(request.excess, request.most)))
  for basin, request in requests {
    book(edit shares.room, routes[basin], max(request.excess - shares.releases[basin], 0))
  }

  // Serving the most urgent basin in full would spend room on water that it could safely keep.
  shares.serve(routes, order, requests.map(request => min(request.due, request.most)))
  shares.serve(routes, order, requests.map(request => min(request.for_storm, request.most)))
  shares.serve(routes, order, requests.map(request => request.most))
  shares
}

// Takes the basins in order, and raises each one's release as far toward its goal as there's room.
fn Shares.serve(edit self, routes: [Route], order: [Size], goals: [Volume]) {
  for basin in order {
    extra = room_for(@room, routes[basin], goals[basin] - @releases[basin])
    book(edit @room, routes[basin], extra)
    @releases[basin] += extra
  }
}

// How much of `wanted` fits in every stretch of the route.
fn room_for(room: [Int], route: Route, wanted: Int) -> Volume {
  var fits = wanted
  for stretch in route.stretches {
    if fits <= 0 { break }
    fits = min(fits, room[stretch])
  }

  max(fits, 0)
}

fn book(edit room: List<Int>, route: Route, volume: Volume) {
  if volume == 0 { return }
  for stretch in route.stretches { room[stretch] -= volume }
}
