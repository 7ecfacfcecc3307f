// Shares a channel's limited capacity among flood basins. This is all that the library's users see.

pub module

import json
import ./src/district as districts
import ./src/planner
import ./src/report
import ./src/scenario
import ./src/storage

// What the planners supply.
pub type Scenario = scenario.Scenario
pub type Stretch = scenario.Stretch
pub type Basin = scenario.Basin
pub type Name = scenario.Name
pub type Volume = scenario.Volume
pub type Hours = scenario.Hours
pub type Capacities = scenario.Capacities

// A scenario whose parts fit together. `District(scenario)` fails with a Problem if they don't.
pub type District = districts.District
pub type Problem = districts.Problem

// What they get back.
pub type Plan = planner.Plan
pub type Schedule = planner.Schedule
pub type Step = storage.Step
pub type Spill = planner.Spill
pub type Flood = planner.Flood

// Reads a scenario from JSON.
pub fn read_scenario(source: [u8]) -> Scenario fails json.Error { scenario.read(source) }

// Drafts each basin's hourly releases, and lists the spills and floods to expect.
pub fn plan(district: District) -> Plan {
  claim terminates
  claim never panics

  // So all that's proved of the planner holds of what a user gets.
  claim result == planner.plan(district)

  planner.plan(district)
}

// Writes a district's plan as tables for people to read. It panics if the plan's schedules don't
// account for the water of this district's basins.
pub fn tables(district: District, draft: Plan) -> Text { report.text(district, draft) }
