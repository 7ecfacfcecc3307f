// Why tracing finds a route whenever there is one, and why the difference of two times to the mouth
// is the time from a basin to a stretch.

part of district

spec fn finds(positions: Map<Text, Size>, stretches: [Stretch]) -> Bool {
  every name, position in positions {
    position < stretches.size and stretches[position].name == name
  } and every stretch in stretches { positions.has(stretch.name) }
}

spec fn links(stretches: [Stretch], next: [Size?]) -> Bool {
  next.size == stretches.size and every index, stretch in stretches {
    if next[index] is some(below) {
      below < stretches.size and stretch.into is some(name) and name == stretches[below].name
    } else {
      stretch.into is none
    }
  }
}

spec fn follows(next: [Size?], path: [Size]) -> Bool {
  path.size > 0
    and every at, stretch in path { stretch < next.size and next[stretch] == path.get(at + 1) }
}

// Any path from `first` to a mouth takes `hours`.
spec fn takes(stretches: [Stretch], next: [Size?], first: Int, hours: Int) -> Bool {
  every path: [Size] {
    if follows(next, path) and path[0] == first { hours_along(stretches, path) == hours }
  }
}

proof fn paths_agree(next: [Size?], a: [Size], b: [Size]) {
  claim if follows(next, a) and follows(next, b) and a[0] == b[0] { a == b }

  if a.size > 1 and b.size > 1 { paths_agree(next, a[1..], b[1..]) }
}

proof fn takes_its_path(stretches: [Stretch], next: [Size?], known: [Size]) {
  require follows(next, known)
  claim takes(stretches, next, known[0], hours_along(stretches, known))

  prove every path: [Size] {
    if follows(next, path) and path[0] == known[0] { path == known }
  } by {
    paths_agree(next, path, known)
  }
}

proof fn delays_add_up(
  stretches: [Stretch],
  next: [Size?],
  hours_to_mouth: [Int],
  basin: Basin,
  route: Route,
) {
  require links(stretches, next),
    follows(next, route.stretches),
    hours_to_mouth.size == stretches.size
  require every first, hours in hours_to_mouth { takes(stretches, next, first, hours) }
  require stretches[route.stretches[0]].name == basin.into
  require route.hours == basin.travel_hours + hours_along(stretches, route.stretches)
  claim is_route_of(basin, route, stretches, hours_to_mouth)

  prove every at, stretch in route.stretches {
    follows(next, route.stretches[at..])
      and hours_to_mouth[stretch] == hours_along(stretches, route.stretches[at..])
  }
}

spec fn reaches_mouth(stretches: [Stretch], next: [Size?], first: Int, hours: Int) -> Bool {
  any path: [Size] {
    follows(next, path) and path[0] == first and hours_along(stretches, path) <= hours
  }
}

// Since names are unique, following them is the same as following positions.
proof fn drains_by_position(stretches: [Stretch], next: [Size?], first: Size, hours: Int) {
  require links(stretches, next), first < stretches.size
  require stretches.all_distinct(stretch => stretch.name)
  claim drains_within(stretches, stretches[first].name, hours)
    == reaches_mouth(stretches, next, first, hours)
}

// Any way to the mouth starts with the part that's been traced, and never comes back to it.
proof fn goes_on_from(stretches: [Stretch], next: [Size?], traced: [Size], current: Size) {
  require current < stretches.size
  require every at, stretch in traced {
    stretch < next.size and next[stretch] == some(traced.get(at + 1) else current)
  }

  claim every path: [Size] {
    if follows(next, path) and path[0] == (traced.first() else current) {
      not traced.has(current)
        and hours_along(stretches, traced) + stretches[current].travel_hours
          <= hours_along(stretches, path)
    }
  } by {
    starts_with_traced(next, traced, current, path)
    never_returns(next, path)
  }
}

proof fn starts_with_traced(next: [Size?], traced: [Size], current: Size, path: [Size]) {
  require every at, stretch in traced {
    stretch < next.size and next[stretch] == some(traced.get(at + 1) else current)
  }

  require follows(next, path), path[0] == (traced.first() else current)
  claim traced.is_prefix_of(path) and path.get(traced.size) == some(current)

  if traced.size > 0 { starts_with_traced(next, traced[1..], current, path[1..]) }
}

proof fn never_returns(next: [Size?], path: [Size]) {
  require follows(next, path)
  claim every later in 0..path.size {
    every earlier in 0..later { path[earlier] != path[later] }
  } by {
    // From a stretch that came twice, there would be two ways to the mouth, of different lengths.
    paths_agree(next, path[earlier..], path[later..])
  }
}
