# Notes

## Open questions
- **May a plan spill where another plan wouldn't?** It can today, since SPEC.md asks for a priority
  and not for the least spill. Three full basins share a creek that takes 20 an hour. In hour 1, Ash
  gets 10, Birch 20 and Cedar 10, and in hour 3 Cedar gets 20 more. Cedar takes all of hour 0, so Ash
  spills 10 and the creek floods. With 10 each for Ash and Cedar in hour 0, nothing need spill. The
  alternative is to search for the least spill, and use the priority only to break ties.
- **May a full basin release into a flood?** We let it release what would otherwise spill, since the
  channel gets that water either way. So releases and spills together can exceed a capacity that
  neither exceeds alone, as in hour 6 of README.md's example. On a stricter reading of "never pushes a
  stretch over capacity", the gate would shut, the spill would grow, and the flood would be the same.
- **Where does spilled water go?** SPEC.md doesn't say. We take the safer reading: it goes down the
  same channel as the basin's releases, and takes up room there. If a spillway really leads
  elsewhere, the plan holds other basins back more than it has to.
- **What does "closest to overflowing" mean?** We take it as closest in time, given the forecast,
  so a half-empty basin under the next storm goes before a nearly full one that stays dry.
- **What happens after the forecast ends?** Late releases are still booked against each stretch's
  capacity when they arrive, but nothing is known of the spills that they might meet there. So the
  forecast should run past the storm by the longest travel time. If it doesn't, a distant basin can
  be told to release into a storm that's still going on, and the plan gives no warning.
- **Can a channel fork?** We assume not. Stretches join, and each leads into at most one other.
- **Should names that look alike be refused?** Names are compared exactly, so "Alder" and "Alder "
  are two basins, though the tables show both as Alder. `--json` tells them apart. The same goes for
  an accent that's typed in two ways, and for stretches: a creek that's listed as both "Creek" and
  "Creek " is two channels, each booked to its full capacity.

## Rules that must always hold
1. No water is lost or invented. Each hour, a basin's storage changes by exactly its inflow less its
   release and its spill, in whole units.
2. Releases never put a stretch over its capacity at the hour when they arrive there.
3. A release never makes a flood worse. Where spills overload a stretch, the basins that feed it let
   out only what they couldn't have held anyway.
4. A basin never releases more than its outlet passes or than it has, and spills only when it's full.
5. Every overflow, of a basin or of a stretch, is reported once, with its hour and its volume.
6. Water that would spill goes before water that can stay, and for equally pressing water, the basin
   closest to overflowing gets the room first, however far upstream its rivals are.
7. No room is wasted. A basin keeps water only if its outlet, or a stretch below it, is full.

## Other rules
- An hour's inflow can be released in that same hour. A basin that's exactly full isn't spilling.
- Water moves as a block, and doesn't spread out. A flood takes none out of the channel, so the same
  water can be reported at several stretches.
- There may be several channels, each with its own mouth. A channel that runs in a circle is refused.
- A scenario with an unknown field, a blank name or storage above capacity is refused. So is one
  in which any of these doesn't fit in a signed 64-bit number: the total water, a stretch's time to
  the mouth, or a basin's time to the mouth plus the length of the forecast.
- A scenario with no basins or no hours has an empty plan.
