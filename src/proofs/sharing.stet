// Why four rounds, each in the order of urgency, let nobody jump the queue.

part of sharing

// In one round, a stretch filled up by `turn`, and nobody who came later got any of it.
spec fn runs_out(routes: [Route], order: [Size], before: [Int], after: Shares, turn: Int) -> Bool {
  before.size == routes.size
    and after.releases.size == routes.size
    and order.all(basin => basin < routes.size)
    and 0 <= turn < order.size
    and any stretch in routes[order[turn]].stretches {
      stretch < after.room.size
        and after.room[stretch] <= 0
        and every later in turn + 1..order.size {
          not routes[order[later]].stretches.has(stretch)
            or after.releases[order[later]] == before[order[later]]
        }
    }
}

// A stretch that runs out in some round is full for good, so later rounds don't change who has it.
proof fn round_is_final(
  routes: [Route],
  requests: [Request],
  order: [Size],
  round: Int,
  before: [Int],
  after: Shares,
  last: Shares,
  turn: Int,
) {
  require runs_out(routes, order, before, after, turn),
    requests.size == routes.size,
    last.releases.size == routes.size
  require round == round_of(requests[order[turn]], last.releases[order[turn]] + 1)
  require every basin, request in requests {
    (before[basin] == 0 or round_of(request, before[basin]) < round)
      and (after.releases[basin] == 0 or round_of(request, after.releases[basin]) <= round)
  }

  require every basin, route in routes {
    last.releases[basin] == after.releases[basin] or not is_blocked(after.room, route)
  }

  claim any stretch in routes[order[turn]].stretches {
    stretch < after.room.size
      and after.room[stretch] <= 0
      and went_to_others(routes, requests, order, last.releases, turn, stretch)
  }
}

proof fn adds_to_load(routes: [Route], releases: [Int], basin: Size, extra: Int) {
  require releases.size == routes.size, basin < routes.size
  claim every stretch: Size {
    load(routes, releases.with_item_at(basin, releases[basin] + extra), stretch)
      == load(routes, releases, stretch)
        + if routes[basin].stretches.has(stretch) { extra } else { 0 }
  }
}
