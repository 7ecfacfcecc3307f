# Notes

## Open questions
- **Where does spilled water go?** SPEC.md doesn't say. We take the safer reading: it goes down the
  same channel as the basin's releases, and takes up room there. If a spillway really leads
  elsewhere, the plan holds other basins back more than it has to.
- **What does "closest to overflowing" mean?** We take it as closest in time, given the forecast,
  so a half-empty basin under the next storm goes before a nearly full one that stays dry.
- **Can a channel fork?** We assume not. Stretches join, and each leads into at most one other.

## Rules that must always hold
1. No water is lost or invented. Each hour, a basin's storage changes by exactly its inflow less its
   release and its spill, in whole units.
2. Releases never put a stretch over its capacity at the hour when they arrive there.
3. A release never makes a flood worse. Where spills overload a stretch, the basins that feed it let
   out only what they couldn't have held anyway.
4. A basin never releases more than its outlet passes or than it has, and spills only when it's full.
5. Every overflow, of a basin or of a stretch, is reported with its hour and its volume.
6. The basins closest to overflowing get the room first, however far upstream their rivals are.
7. No room is wasted. A basin keeps water only if its outlet, or a stretch below it, is full.
