import sim
import tasks
import ./samples { Scale, basin, random_scenario, stretch }
import ./scenario { Basin, Scenario }

fn report_for(take basins: List<Basin>) -> Text {
  valley = District(Scenario { stretches: [stretch("creek")], basins })
  text(valley, planner.plan(valley))
}

test "a report has the releases, the balance, the spills and the floods" {
  expect report_for([
    basin("Ash", 95, [0, 28, 1], travel_hours: 1),
    basin("Birch Pond", 7, [0, 2, 0]),
  ]) == """
    Draft releases
    Hour  Ash  Birch Pond
       0   10           7
       1   10           0
       2   10           0

    Water balance
    Basin       Start  Inflow  Released  Spilled  End  Capacity
    Ash            95      29        30        3   91       100
    Birch Pond      7       2         7        0    2       100

    Expected spills
    Hour  Basin  Volume
       1  Ash         3

    Stretches that spills put over capacity
    Hour  Stretch  Volume
       2  creek         3

    """
}

test "a report says so when nothing overflows" {
  expect report_for([basin("Ash", 5, [0])])
    .ends_with("\nExpected spills: none\n\nStretches that spills put over capacity: none\n")
}

test "a name can't add a line to a report" {
  expect report_for([basin("A\nsh", 100, [50])]).count("\n")
    == report_for([basin("Ash", 100, [50])]).count("\n")
}

// The words of each line in a section of a report, after its title.
fn table_in(report: Str, title: Str) -> List<List<Text>> {
  [section] = report.split_text("\n\n").filter(section => section.starts_with(title)) else {
    panic("a report has each section once")
  }

  section.lines()[1..].map(words)
}

fn words(line: Str) -> List<Text> { line.words().map(word => Text(word)) }

fn expect_true_report(scenario: Scenario) {
  valley = District(scenario)
  plan = planner.plan(valley)
  expect_numbers(text(valley, plan), scenario, plan)
}

// Reads every number back from the text, and compares it with the plan and the scenario.
fn expect_numbers(report: Str, scenario: Scenario, plan: Plan) {
  expect report.count("\n\n") == 3

  releases = table_in(report, "Draft releases")
  expect releases[0] == words("Hour " + scenario.basins.map(basin => Text(basin.name)).join(" "))
  expect releases.size == 1 + scenario.basins[0].inflow.size
  for hour, row in releases[1..] {
    expect row.size == 1 + scenario.basins.size and row[0].to_int() == hour
    for index, cell in row[1..] {
      expect cell.to_int() == plan.schedules[index].steps[hour].release
    }
  }

  var balance: List<List<Text>> = [words("Basin Start Inflow Released Spilled End Capacity")]
  for index, basin in scenario.basins {
    inflow = basin.inflow.sum()
    released = releases[1..].sum(row => row[1 + index].to_int() else panic("it was just read"))
    spilled = plan.spills.sum(spill => if spill.basin == basin.name { spill.volume } else { 0 })
    end = basin.storage + inflow - released - spilled
    expect 0 <= end <= basin.capacity
    balance.push(
      words("{basin.name} {basin.storage} {inflow} {released} {spilled} {end} {basin.capacity}")
    )
  }

  expect table_in(report, "Water balance") == balance
  expect_overflows(
    report,
    "Expected spills",
    "Basin",
    plan.spills.map(spill => words("{spill.hour} {spill.basin} {spill.volume}")),
  )
  expect_overflows(
    report,
    "Stretches that spills put over capacity",
    "Stretch",
    plan.floods.map(flood => words("{flood.hour} {flood.stretch} {flood.volume}")),
  )
}

fn expect_overflows(report: Str, title: Str, place: Str, rows: [List<Text>]) {
  expect report.contains("\n{title}: none\n") == rows.is_empty()
  printed = table_in(report, title)
  if rows.is_empty() {
    expect printed.is_empty()
  } else {
    expect printed[0] == words("Hour {place} Volume") and printed[1..] == rows
  }
}

test "any report has its plan's numbers" (seed: u64) { expect_true_report(random_scenario(seed)) }

test "so does one with many basins, many hours and long numbers" {
  scale = Scale { stretches: 12, basins: 30, hours: 120, unit: each(1, 1000, 100_000_000_000_000) }
  for seed in 0..5 { expect_true_report(random_scenario(u64(seed), scale)) }
}

// The report of a plan that may be another district's, or none if it isn't written.
fn report_of(valley: District, plan: Plan) -> Text? {
  sim.allow_panics(1)
  tasks.isolated(() => text(valley, plan)) catch _ { return none }
}

test "one basin's spill isn't put down to another, when the plan is another district's" {
  ash = basin("Ash", 100, [50])
  birch = basin("Birch", 5, [0])
  planned = District(Scenario { stretches: [stretch("creek")], basins: [ash, birch] })
  reordered = District(Scenario { stretches: [stretch("creek")], basins: [birch, ash] })
  plan = planner.plan(planned)
  expect report_of(planned, plan) == text(planned, plan)
  expect report_of(reordered, plan) == none
}

type Revision = reorder | rename | add_basin | drop_basin | shorten | storage | inflow | capacity

fn revised(take scenario: Scenario, revision: Revision) -> Scenario {
  edit basins = scenario.basins
  last = basins.size - 1
  match revision {
    :reorder => basins.reverse()
    :rename => basins[last].name = "other"
    :add_basin => basins.push(Basin { ..basins[last], name: "other" })
    :drop_basin => basins.truncate(max(last, 1))
    :shorten => for edit each_basin in basins { _ = each_basin.inflow.pop() }
    :storage => basins[last].storage /= 2
    :inflow => basins[last].inflow.reverse()
    :capacity => basins[last].capacity = basins[last].storage
  }

  scenario
}

test "a report is true of a scenario that was revised after planning, or it isn't written" (
  seed: u64,
  revision: Revision,
) {
  original = random_scenario(seed)
  plan = planner.plan(District(original))
  scenario = revised(original, revision)
  if report_of(District(scenario), plan) is some(report) { expect_numbers(report, scenario, plan) }
}
