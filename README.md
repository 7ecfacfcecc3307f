# Taking Turns to Drain

A Stet library that shares a channel's capacity among flood basins, and `drain`, a small command
that drives it. It drafts each basin's hourly releases, books room in every stretch for the hour
when the water will arrive, and lists the spills to expect.

## The command

    stet release
    out/drain examples/mill-creek.json

```text
Draft releases
Hour  Alder  Birch  Cedar
   0     35     30     25
   1     35      0     25
   2     35      0     25
   3      0      0     25
   4     10      0     25
   5     35     20     25
   6     35      5     25
   7     35      5     15

Water balance
Basin  Start  Inflow  Released  Spilled  End  Capacity
Alder    380     195       220        0  355       400
Birch    240      60        60        0  240       250
Cedar    150     235       190       45  150       150

Expected spills
Hour  Basin  Volume
   6  Cedar      45

Stretches that spills put over capacity
Hour  Stretch     Volume
   6  Mill Creek      25
```

With no file it reads standard input, and `--json` prints the whole plan, with each hour's storage.
It exits with 0 for any plan, even one with spills, with 1 for a scenario that it refuses, with 2 for
a wrong option or a file that it can't read, and with 3 if it can't write the plan. If the reader of
a pipe goes away, it exits with 141.

## A scenario

A scenario is JSON with a list of `stretches` and a list of `basins`, as in
[examples/mill-creek.json](examples/mill-creek.json). Numbers are whole and not negative, volumes are
all in one unit of your choice, and hours count from 0.

| A stretch's | is |
|-|-|
| `name` | unique among the stretches |
| `capacity` | a list of the volume that may arrive at its top in each hour. The last number holds from then on. Give what's left for the basins, after runoff and water that's already on its way |
| `travel_hours` | the time from its top to its bottom |
| `into` | the next stretch down. Leave it out at a mouth |

| A basin's | is |
|-|-|
| `name` | unique among the basins |
| `capacity`, `storage` | what it can hold, and what it holds now |
| `outlet_limit` | the most that it can release in an hour |
| `inflow` | a list of the forecast for each hour, as long as every other basin's. The plan covers these hours |
| `into`, `travel_hours` | the stretch that it drains into, and the time to the top of that stretch |

## Who goes first

Basins compete when their water would reach a stretch in the same hour, so being far upstream is no
advantage. Room is granted in four rounds, for:

1. Water that would spill this hour. What still spills runs into the channel and takes room there.
2. Water that has to go this hour, or it would spill later even with the channel to itself.
3. Other water that has to go at some time, to make room for the forecast.
4. The rest, until the basin is empty.

In each round, the basin with the fewest hours to overflowing with its gate shut goes first. Each
counts from the hour of its own release, which is earlier for a distant basin. Next to decide is the
least room at the end of the forecast, and then the order in the scenario. This is a rule of priority,
and not a search for the plan with the least spill, so a plan can spill where another wouldn't.

## The library

Add it to your project, where DIR is this folder:

    stet add DIR county/drain

```stet
import county/drain { Basin, District, Scenario, Stretch }

fn main() {
  creek = Stretch { name: "creek", capacity: [10], travel_hours: 2 }
  ash = Basin {
    name: "Ash",
    capacity: 100,
    storage: 95,
    outlet_limit: 8,
    inflow: [0, 30, 0],
    into: "creek",
    travel_hours: 1,
  }

  // District fails with a drain.Problem if the parts don't fit together.
  plan = drain.plan(District(Scenario { stretches: [creek], basins: [ash] }))
  for spill in plan.spills {
    Console.print("{spill.basin} spills {spill.volume} in hour {spill.hour}")
  }
}
```

That prints `Ash spills 9 in hour 1`. A plan also has `schedules` and `floods`. `drain.read_scenario`
reads JSON, and `drain.tables` writes the tables. [drain.stet](drain.stet) lists all that you can use.

## What's proved and what's tested

Proved of `District`, for every `Scenario`:
- A scenario is accepted exactly when its parts fit together: names are unique, every `into` names a
  stretch, every stretch leads to a mouth, the forecasts are equally long, and the total water and
  the travel times are within the limits in NOTES.md.
- A district has the scenario's own basins and stretches, and the routes and travel times that their
  names give.

Proved of `drain.plan`, for every district:
- Each hour, a basin's storage changes by exactly its inflow less its release and its spill. It stays
  between empty and full, releases no more than its outlet limit, and spills only when it's full.
- The releases that arrive at a stretch in an hour never add up to more than its capacity then.
- If spills put a stretch over capacity, any release that arrives with them comes from a basin that
  ends its hour full, so that water would have spilled anyway.
- A basin keeps or spills water only when its outlet is at its limit or a stretch below it will be
  full. In that stretch and hour, all that other basins release is ahead of it in the order under
  "Who goes first".
- A basin that spills with outlet to spare meets a stretch that's filled by releases, all from basins
  that end their hour full. So it never gives way to water that could have stayed for that hour.
- Every spill, and every hour in which a stretch is over capacity, is listed exactly once with its
  hour and volume, earliest first, and nothing else is listed. The listed spills add up to all that
  the basins spill.

Both calls are proved to finish, and never to panic, so no index is out of range and no number
overflows. The claims are on `District`, `District.new` and `planner.plan`, and their terms are
defined in src/district.stet, src/storage.stet, src/rules.stet and src/urgency.stet.

The proofs start at a `Scenario` and stop at a `Plan`. They say nothing of time or memory, and don't
say that the plan has the least possible spill.

Only tested:
- Reading JSON, which reason a refusal gives, and the command's options and exit codes.
- The printed tables and `--json`. Every number in the tables is read back and compared with the plan,
  for generated scenarios and for 500 basins over a month. Both examples above are run, and all that
  they print is compared with this page.
- That spills in the same hour are listed in the scenario's order.

Audits that share no code with the planner or its claims also check generated plans against all the
rules, and the one for 500 basins against the balance, the capacities, who goes first and the lists
of overflows.

Checked at run time: that no number is negative, no name is blank, no list of capacities is empty and
no storage is above capacity. `drain.read_scenario` refuses such a value, and code that builds one
panics. `drain.tables` panics unless the plan's schedules have the names and inflows of the district's
basins, stay within their capacities and add up from their starting storage. It doesn't check the
channel, or the lists of spills and floods, so a plan that you've edited has none of the guarantees
above.
