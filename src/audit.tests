// Checks whole plans against the rules in NOTES.md. The audit follows the water down the channel by
// name and by the clock, and knows nothing of routes or waves.

import ./district { District }
import ./planner { Flood, Plan, Spill }
import ./samples { Scale, random_scenario }
import ./scenario { Basin, Scenario, Stretch }

data Arrival { stretch: Text, hour: Int }
data Flow { released: Int = 0, total: Int = 0 }
type Rank = (Int, Int, Int, Int, Int)

fn stretch_named(scenario: Scenario, name: Str) -> Stretch {
  scenario.stretches.first_where(stretch => stretch.name == name) else panic("it's in the scenario")
}

fn capacity(scenario: Scenario, arrival: Arrival) -> Int {
  capacities = stretch_named(scenario, arrival.stretch).capacity
  capacities.get(arrival.hour) else capacities[capacities.size - 1]
}

// Where the water that leaves a basin in some hour goes, and when.
fn journey(scenario: Scenario, basin: Basin, hour: Int) -> List<Arrival> {
  var arrivals: List<Arrival> = [Arrival { stretch: basin.into, hour: hour + basin.travel_hours }]
  loop {
    last = arrivals[arrivals.size - 1]
    stretch = stretch_named(scenario, last.stretch)
    next = stretch.into else return arrivals
    arrivals.push(Arrival { stretch: next, hour: last.hour + stretch.travel_hours })
  }
}

fn flows_in(scenario: Scenario, plan: Plan) -> Map<Arrival, Flow> {
  var flows = Map<Arrival, Flow>()
  for index, basin in scenario.basins {
    for hour, step in plan.schedules[index].steps {
      for arrival in journey(scenario, basin, hour) {
        edit flow = flows.get_or_insert(arrival, Flow {})
        flow.released += step.release
        flow.total += step.release + step.spill
      }
    }
  }

  flows
}

fn audit_basins(scenario: Scenario, plan: Plan) {
  expect plan.schedules.map(schedule => schedule.basin)
    == scenario.basins.map(basin => Text(basin.name))
  var spills = List<Spill>()
  for index, basin in scenario.basins {
    steps = plan.schedules[index].steps
    expect steps.map(step => step.inflow) == basin.inflow
    var level: Int = basin.storage
    for hour, step in steps {
      level += step.inflow - step.release - step.spill
      expect step.storage == level and 0 <= level <= basin.capacity
      expect step.release <= basin.outlet_limit
      if step.spill > 0 {
        expect level == basin.capacity
        spills.push(Spill { hour, basin: basin.name, volume: step.spill })
      }
    }
  }

  expect plan.spills == spills.sorted_by(spill => spill.hour)
}

fn audit_channel(scenario: Scenario, plan: Plan) {
  flows = flows_in(scenario, plan)
  var floods = List<Flood>()
  for arrival, flow in flows {
    expect flow.released <= capacity(scenario, arrival)
    volume = flow.total - capacity(scenario, arrival)
    if volume > 0 {
      floods.push(Flood { hour: arrival.hour, stretch: arrival.stretch, volume })
    }
  }

  expect plan.floods.size == floods.size and floods.all(flood => plan.floods.has(flood))
  expect plan.floods.map(flood => flood.hour).is_sorted()

  for index, basin in scenario.basins {
    for hour, step in plan.schedules[index].steps {
      rooms = journey(scenario, basin, hour).map(arrival => {
        capacity(scenario, arrival) - (flows.get(arrival) else panic("all were added")).total
      })

      if step.release > 0 and rooms.any(room => room < 0) { expect step.storage == basin.capacity }
      if step.storage + step.spill > 0 and step.release < basin.outlet_limit {
        expect rooms.any(room => room <= 0)
      }
    }
  }
}

// What a basin that holds `level` at the start of `hour` spills in each hour from then on, with its
// gate shut, or else open and with the channel to itself.
fn spills_alone(
  scenario: Scenario,
  basin: Basin,
  hour: Int,
  level: Int,
  is_open: Bool,
) -> List<Int> {
  var spills = List<Int>(), water = level
  for later in hour..basin.inflow.size {
    var gate: Int = if is_open { basin.outlet_limit } else { 0 }
    for arrival in journey(scenario, basin, later) { gate = min(gate, capacity(scenario, arrival)) }
    water = max(water + basin.inflow[later] - gate, 0)
    spills.push(max(water - basin.capacity, 0))
    water = min(water, basin.capacity)
  }

  spills
}

// The place in line of the nth unit that a basin releases in some hour. The least goes first.
fn rank(scenario: Scenario, plan: Plan, index: Size, hour: Int, nth: Int) -> Rank {
  basin = scenario.basins[index]
  before: Int = if hour == 0 {
    basin.storage
  } else {
    plan.schedules[index].steps[hour - 1].storage
  }

  if_kept = before + basin.inflow[hour] - nth + 1
  need = if if_kept > basin.capacity {
    0
  } else if spills_alone(scenario, basin, hour + 1, if_kept, true)
      != spills_alone(scenario, basin, hour + 1, if_kept - 1, true) {
    1
  } else if spills_alone(scenario, basin, hour + 1, if_kept, false).sum() > 0 {
    2
  } else {
    3
  }

  hours_left = spills_alone(scenario, basin, hour, before, false).find_where(spill => spill > 0)
    else Int.max_value()
  (need, hours_left, basin.capacity - before - basin.inflow[hour..].sum(), index, nth)
}

// A basin that's held back has a full stretch below it, in which all releases were more urgent.
fn audit_fairness(scenario: Scenario, plan: Plan) {
  flows = flows_in(scenario, plan)
  var ranks = Map<Arrival, List<Rank>>()
  for index, basin in scenario.basins {
    for hour, step in plan.schedules[index].steps {
      if step.release == 0 { continue }
      last_unit = rank(scenario, plan, index, hour, step.release)
      for arrival in journey(scenario, basin, hour) {
        ranks.get_or_insert(arrival, []).push(last_unit)
      }
    }
  }

  for index, basin in scenario.basins {
    for hour, step in plan.schedules[index].steps {
      if step.storage + step.spill == 0 or step.release == basin.outlet_limit { continue }
      refused = rank(scenario, plan, index, hour, step.release + 1)
      expect journey(scenario, basin, hour).any(arrival => {
        flow = flows.get(arrival) else panic("all were added")
        taken = if step.spill > 0 { flow.released } else { flow.total }
        taken >= capacity(scenario, arrival)
          and (ranks.get(arrival) else []).all(granted => granted < refused)
      })
    }
  }
}

fn audited_plan(scenario: Scenario) -> Plan {
  plan = planner.plan(District(scenario))
  audit_basins(scenario, plan)
  audit_channel(scenario, plan)
  audit_fairness(scenario, plan)
  plan
}

test "any plan keeps the rules" (seed: u64) { _ = audited_plan(random_scenario(seed)) }

test "calm, spilling and flooding plans all keep the rules" {
  var calm = 0, spilling = 0, flooding = 0
  for seed in 0..1000 {
    plan = audited_plan(random_scenario(u64(seed)))
    if plan.floods.size > 0 {
      flooding += 1
    } else if plan.spills.size > 0 {
      spilling += 1
    } else {
      calm += 1
    }
  }

  expect calm > 50 and spilling > 50 and flooding > 50
}

test "plans for dozens of basins over days keep the rules" {
  scale = Scale { stretches: 10, basins: 40, hours: 60, unit: each(1, 1000) }
  for seed in 0..6 { _ = audited_plan(random_scenario(u64(seed), scale)) }
}
