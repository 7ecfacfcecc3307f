const sample = `
  {
    "stretches": [{"name": "creek", "capacity": [9, 4], "travel_hours": 2}],
    "basins": [
      {"name": "Ash", "capacity": 10, "storage": 7, "outlet_limit": 3, "inflow": [0, 5],
       "into": "creek", "travel_hours": 1}
    ]
  }
  `

// Returns the message for the sample with one piece of it replaced.
fn refusal(piece: Str, replacement: Str) -> Text {
  _ = read(sample.replace(piece, replacement)) catch e { return "{e}" }
  "accepted"
}

test "a scenario is read from JSON" {
  scenario = read(sample)
  expect scenario.stretches == [Stretch { name: "creek", capacity: [9, 4], travel_hours: 2 }]
  expect scenario.basins == [
    Basin {
      name: "Ash",
      capacity: 10,
      storage: 7,
      outlet_limit: 3,
      inflow: [0, 5],
      into: "creek",
      travel_hours: 1,
    },
  ]
}

test "a stretch's last capacity holds from then on" {
  creek = read(sample).stretches[0]
  expect [0, 1, 2, 1000].map(hour => creek.capacity_at(hour)) == [9, 4, 4, 4]
}

test "a value that makes no sense is refused with its place" {
  expect refusal(`"storage": 7`, `"storage": 10`) == "accepted"
  expect refusal(`"storage": 7`, `"storage": 11`) == `"basins[0]": storage is above capacity`
  expect refusal("[0, 5]", "[0, -5]") == `"basins[0].inflow[1]": can't be negative`
  expect refusal("[0, 5]", "[0, 5.5]") == `"basins[0].inflow[1]": must be a whole number`
  expect refusal("[9, 4]", "[]") == `"stretches[0].capacity": needs at least one hour's capacity`
  expect refusal(`"Ash"`, `" "`) == `"basins[0].name": can't be blank`
  expect refusal(`"travel_hours": 1`, `"travel_hours": -1`)
    == `"basins[0].travel_hours": can't be negative`
  expect refusal(`"travel_hours": 2`, `"travel_hours": 2, "in_to": "river"`)
    == `"stretches[0]": line 2: in_to isn't allowed here. Did you mean into?`
}
