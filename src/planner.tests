import random
import ./samples { basin, stretch }
import ./scenario { Basin, Scenario, Stretch }

fn plan_for(take stretches: List<Stretch>, take basins: List<Basin>) -> Plan {
  plan(District(Scenario { stretches, basins }))
}

// Each basin's releases, by the hour.
fn Plan.releases(self) -> List<List<Volume>> {
  @schedules.map(schedule => schedule.steps.map(step => step.release))
}

test "a basin drains as fast as its outlet and the channel allow" {
  drained =
    plan_for([stretch("creek", [10, 4, 10])], [basin("Ash", 20, [0, 0, 0, 0, 3], outlet_limit: 8)])
  expect drained.releases() == [[8, 4, 8, 0, 3]]
}

test "equal basins take turns, starting with the first listed" {
  basins = [basin("Birch", 20, [0, 0, 0, 0]), basin("Ash", 20, [0, 0, 0, 0])]
  expect plan_for([stretch("creek")], basins).releases() == [[10, 0, 10, 0], [0, 10, 0, 10]]
}

test "a basin under the next storm goes before a fuller one that stays dry" {
  basins = [basin("Dry", 99, [0, 0, 0]), basin("Wet", 50, [0, 0, 80])]
  expect plan_for([stretch("creek")], basins).releases() == [[0, 0, 0], [10, 10, 10]]
}

test "each stretch is booked for the hour when the water gets there" {
  stretches = [
    stretch("creek", [9, 8, 7, 9], travel_hours: 2, into: "town"),
    stretch("town", [0, 0, 0, 9, 9, 1, 9]),
  ]
  expect plan_for(stretches, [basin("Ash", 100, [0, 0, 0, 0], travel_hours: 1)]).releases()
    == [[8, 7, 1, 9]]
}

test "a distant basin can't take the room that a near and urgent one will need" {
  basins = [basin("Far", 50, [0, 0, 0, 0], travel_hours: 2), basin("Near", 100, [10, 10, 10, 10])]
  expect plan_for([stretch("creek")], basins).releases() == [[0, 0, 10, 10], [10, 10, 10, 10]]
}

test "hours to overflowing are counted from each basin's own release" {
  // In the creek's hour 2, Near has two hours left, and Far had three when it would have released.
  basins = [
    basin("Far", 100, [0, 0, 0, 10, 0], outlet_limit: 10, travel_hours: 2),
    basin("Near", 100, [0, 0, 0, 0, 10], outlet_limit: 10),
  ]
  expect plan_for([stretch("creek", [0, 0, 10, 30])], basins).releases()
    == [[0, 10, 10, 10, 10], [0, 0, 10, 10, 10]]
}

test "separate channels don't compete" {
  basins = [basin("Ash", 50, [0]), basin("Birch", 50, [0], into: "ditch")]
  expect plan_for([stretch("creek"), stretch("ditch", [3])], basins).releases() == [[10], [3]]
}

test "an empty district or forecast has an empty plan" {
  expect plan_for([], []).releases() == []
  expect plan_for([stretch("creek")], [basin("Ash", 5, [], travel_hours: each(0, Int.max_value()))])
      .releases()
    == [[]]
}

test "the longest journey and the largest volume are planned at once" {
  most = Int.max_value()
  far = Basin {
    ..basin("Far", 0, [most - 5, 0], outlet_limit: most, travel_hours: most - 2),
    capacity: most,
  }

  expect plan_for([stretch("creek", [most])], [far, basin("Near", 5, [0, 0])]).releases()
    == [[most - 5, 0], [5, 0]]
}

test "spills are listed earliest first, and needn't flood the channel" {
  basins = [
    basin("Ash", 100, [1, 0, 5], outlet_limit: 1),
    basin("Birch", 98, [0, 6, 1], outlet_limit: 0),
  ]
  wet = plan_for([stretch("creek")], basins)
  expect wet.spills == [
    Spill { hour: 1, basin: "Birch", volume: 4 },
    Spill { hour: 2, basin: "Ash", volume: 3 },
    Spill { hour: 2, basin: "Birch", volume: 1 },
  ]
  expect wet.floods == []
}

test "a flood is reported at each stretch that it overloads, even after the forecast ends" {
  stretches = [stretch("town", [12]), stretch("creek", [10], travel_hours: 3, into: "town")]
  wet = plan_for(stretches, [basin("Ash", 100, [25, 11], travel_hours: 1)])
  expect wet.releases() == [[10, 10]]
  expect wet.spills
    == [Spill { hour: 0, basin: "Ash", volume: 15 }, Spill { hour: 1, basin: "Ash", volume: 1 }]
  expect wet.floods == [
    Flood { hour: 1, stretch: "creek", volume: 15 },
    Flood { hour: 2, stretch: "creek", volume: 1 },
    Flood { hour: 4, stretch: "town", volume: 13 },
  ]
}

test "a basin with a small outlet starts early enough, though another would overflow sooner" {
  basins = [basin("Quick", 100, [0, 0, 5, 0]), basin("Slow", 100, [0, 0, 0, 8], outlet_limit: 2)]
  drained = plan_for([stretch("creek")], basins)
  expect drained.releases() == [[8, 8, 8, 8], [2, 2, 2, 2]]
  expect drained.spills == []
}

test "the most urgent basin takes only what it needs while another has a storm to make room for" {
  basins = [
    basin("Ash", 100, [0, 1, 0]),
    basin("Birch", 100, [0, 0, 14]),
    basin("Cedar", 100, [0, 0, 15]),
  ]
  drained = plan_for([stretch("creek")], basins)
  expect drained.releases() == [[1, 0, 0], [0, 10, 4], [9, 0, 6]]
  expect drained.spills == []
}

// This is the example in NOTES.md's question about the least spill.
test "the order of urgency can spill water that another plan would hold" {
  basins = [
    basin("Ash", 100, [0, 10, 0, 0]),
    basin("Birch", 100, [0, 20, 0, 0]),
    basin("Cedar", 100, [0, 10, 0, 20]),
  ]
  wet = plan_for([stretch("creek", [20])], basins)
  expect wet.releases() == [[0, 0, 0, 20], [0, 20, 0, 0], [20, 0, 20, 0]]
  expect wet.spills == [Spill { hour: 1, basin: "Ash", volume: 10 }]
  expect wet.floods == [Flood { hour: 1, stretch: "creek", volume: 10 }]
}

table Extreme | value: Volume {
  zero        | 0
  one         | 1
  half        | Int.max_value() / 2
  nearly_most | Int.max_value() - 2
  most        | Int.max_value()
}

test "extreme numbers are planned or refused, and overflow nothing" {
  var rng = random.new(1), planned = 0
  for _ in 0..20_000 {
    var n = List<Volume>()
    for _ in 0..14 {
      n.push(Extreme.all[rng.below(if rng.below(2) == 0 { 2 } else { 5 })].value)
    }

    stretches = [stretch("creek", [n[0], n[1]], n[2], into: "town"), stretch("town", [n[3]], n[4])]
    basins = [
      Basin { ..basin("Ash", 0, [n[5], n[6]], n[7], travel_hours: n[8]), capacity: n[9] },
      Basin {
        ..basin("Birch", 0, [0, n[10]], n[11], into: "town"),
        capacity: max(n[12], n[13]),
        storage: n[13],
      },
    ]
    extreme = plan_for(stretches, basins) catch :too_much_water | :too_much_travel { continue }
    expect extreme.releases().map(releases => releases.size) == [2, 2]
    planned += 1
  }

  expect planned > 5000
}
