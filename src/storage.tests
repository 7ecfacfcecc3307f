import ./samples { basin }

test "a basin fills to the brim, spills the rest and can be emptied" {
  ash = basin("Ash", 90, [15, 30, 0, 7])
  var steps = List<Step>()
  for release in [5, 10, 100, 7] { record_hour(ash, edit steps, release) }

  expect steps == [
    Step { inflow: 15, release: 5, spill: 0, storage: 100 },
    Step { inflow: 30, release: 10, spill: 20, storage: 100 },
    Step { inflow: 0, release: 100, spill: 0, storage: 0 },
    Step { inflow: 7, release: 7, spill: 0, storage: 0 },
  ]
}
