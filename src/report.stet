// Writes a plan for people to read.

import unicode
import ./district { District }
import ./planner { Plan, Schedule }
import ./scenario { Basin }
import ./storage

pub fn text(district: District, plan: Plan) -> Text {
  // The tables put the district's numbers beside the plan's, and would look right if they differed.
  require plan.schedules.size == district.basins.size
  require every index, basin in district.basins { is_schedule_for(basin, plan.schedules[index]) }

  spills = plan.spills.map(spill => overflow_row(spill.hour, spill.basin, spill.volume))
  floods = plan.floods.map(flood => overflow_row(flood.hour, flood.stretch, flood.volume))
  sections: List<Text> = [
    "Draft releases\n" + release_table(district, plan),
    "Water balance\n" + balance_table(district, plan),
    overflow_section("Expected spills", "Basin", spills),
    overflow_section("Stretches that spills put over capacity", "Stretch", floods),
  ]
  sections.join("\n")
}

// Whether a schedule accounts for this basin's water, and not another's.
fn is_schedule_for(basin: Basin, schedule: Schedule) -> Bool {
  steps = schedule.steps
  schedule.basin == basin.name
    and steps.map(step => step.inflow) == basin.inflow
    and steps.all(step => step.storage <= basin.capacity)
    and basin.storage + basin.inflow.sum()
      == steps.sum(step => step.release + step.spill) + storage.stored(basin, steps)
}

fn release_table(district: District, plan: Plan) -> Text {
  var rows: List<List<Text>> = [row("Hour", plan.schedules.map(schedule => schedule.basin))]
  for hour in 0..district.hours {
    rows.push(row("{hour}", plan.schedules.map(schedule => "{schedule.steps[hour].release}")))
  }

  unicode.format_table(rows, List.filled(plan.schedules.size + 1, unicode.Align.right))
}

fn balance_table(district: District, plan: Plan) -> Text {
  var rows: List<List<Text>> = [
    ["Basin", "Start", "Inflow", "Released", "Spilled", "End", "Capacity"],
  ]
  for index, basin in district.basins {
    steps = plan.schedules[index].steps
    volumes: List<Int> = [
      basin.storage,
      steps.sum(step => step.inflow),
      steps.sum(step => step.release),
      steps.sum(step => step.spill),
      storage.stored(basin, steps),
      basin.capacity,
    ]
    rows.push(row(basin.name, volumes.map(volume => "{volume}")))
  }

  unicode.format_table(rows, [:left, :right, :right, :right, :right, :right, :right])
}

fn overflow_section(title: Str, place: Str, take rows: List<List<Text>>) -> Text {
  if rows.is_empty() { return "{title}: none\n" }
  rows.insert(0, ["Hour", place, "Volume"])
  "{title}\n" + unicode.format_table(rows, [:right, :left, :right])
}

fn overflow_row(hour: Int, place: Str, volume: Int) -> List<Text> { ["{hour}", place, "{volume}"] }

fn row(take label: Text, take cells: List<Text>) -> List<Text> {
  cells.insert(0, label)
  cells
}
