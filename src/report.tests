import ./samples { basin, stretch }
import ./scenario { Basin, Scenario }

fn report_for(take basins: List<Basin>) -> Text {
  valley = District(Scenario { stretches: [stretch("creek")], basins })
  text(valley, planner.plan(valley))
}

test "a report has the releases, the balance, the spills and the floods" {
  expect report_for([
    basin("Ash", 95, [0, 28, 1], travel_hours: 1),
    basin("Birch Pond", 7, [0, 2, 0]),
  ]) == """
    Draft releases
    Hour  Ash  Birch Pond
       0   10           7
       1   10           0
       2   10           0

    Water balance
    Basin       Start  Inflow  Released  Spilled  End  Capacity
    Ash            95      29        30        3   91       100
    Birch Pond      7       2         7        0    2       100

    Expected spills
    Hour  Basin  Volume
       1  Ash         3

    Stretches that spills put over capacity
    Hour  Stretch  Volume
       2  creek         3

    """
}

test "a report says so when nothing overflows" {
  expect report_for([basin("Ash", 5, [0])])
    .ends_with("\nExpected spills: none\n\nStretches that spills put over capacity: none\n")
}

test "a name can't add a line to a report" {
  expect report_for([basin("A\nsh", 100, [50])]).count("\n")
    == report_for([basin("Ash", 100, [50])]).count("\n")
}
