// Why the difference of two times to the mouth is the time from a basin to a stretch.

part of district

spec fn finds(positions: Map<Text, Size>, stretches: [Stretch]) -> Bool {
  every name, position in positions {
    position < stretches.size and stretches[position].name == name
  }
}

spec fn links(stretches: [Stretch], next: [Size?]) -> Bool {
  next.size == stretches.size and every index, stretch in stretches {
    if next[index] is some(below) {
      below < stretches.size and stretch.into is some(name) and name == stretches[below].name
    } else {
      stretch.into is none
    }
  }
}

spec fn follows(next: [Size?], path: [Size]) -> Bool {
  path.size > 0
    and every at, stretch in path { stretch < next.size and next[stretch] == path.get(at + 1) }
}

// Any path from `first` to a mouth takes `hours`.
spec fn takes(stretches: [Stretch], next: [Size?], first: Int, hours: Int) -> Bool {
  every path: [Size] {
    if follows(next, path) and path[0] == first { hours_along(stretches, path) == hours }
  }
}

proof fn paths_agree(next: [Size?], a: [Size], b: [Size]) {
  claim if follows(next, a) and follows(next, b) and a[0] == b[0] { a == b }

  if a.size > 1 and b.size > 1 { paths_agree(next, a[1..], b[1..]) }
}

proof fn takes_its_path(stretches: [Stretch], next: [Size?], known: [Size]) {
  require follows(next, known)
  claim takes(stretches, next, known[0], hours_along(stretches, known))

  prove every path: [Size] {
    if follows(next, path) and path[0] == known[0] { path == known }
  } by {
    paths_agree(next, path, known)
  }
}

proof fn delays_add_up(
  stretches: [Stretch],
  next: [Size?],
  hours_to_mouth: [Int],
  basin: Basin,
  route: Route,
) {
  require links(stretches, next),
    follows(next, route.stretches),
    hours_to_mouth.size == stretches.size
  require every first, hours in hours_to_mouth { takes(stretches, next, first, hours) }
  require stretches[route.stretches[0]].name == basin.into
  require route.hours == basin.travel_hours + hours_along(stretches, route.stretches)
  claim is_route_of(basin, route, stretches, hours_to_mouth)

  prove every at, stretch in route.stretches {
    follows(next, route.stretches[at..])
      and hours_to_mouth[stretch] == hours_along(stretches, route.stretches[at..])
  }
}
