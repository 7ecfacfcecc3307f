// The hour-by-hour account of one basin's water.

import ./scenario { Basin, Volume }

// One hour at one basin. `storage` is what's left at the end of it.
pub data Step { inflow: Volume, release: Volume, spill: Volume, storage: Volume }

// What the basin holds after the given steps, which are its first ones.
pub fn stored(basin: Basin, steps: [Step]) -> Volume { steps.last()?.storage else basin.storage }

// The water that the basin has to deal with in the hour after the given steps.
pub fn on_hand(basin: Basin, steps: [Step]) -> Volume {
  require steps.size < basin.inflow.size

  stored(basin, steps) + basin.inflow[steps.size]
}

// Adds the next hour. Whatever the basin can't hold after its release is spilled.
pub fn record_hour(basin: Basin, edit steps: List<Step>, release: Volume) {
  require steps.size < basin.inflow.size
  require release <= basin.outlet_limit and release <= on_hand(basin, steps)
  claim steps.size == (old steps).size + 1 and steps[..steps.size - 1] == old steps
  claim steps[steps.size - 1].release == release
  claim if is_sound(basin, old steps) { is_sound(basin, steps) }

  left = on_hand(basin, steps) - release
  storage = min(left, basin.capacity)
  steps.push(Step { inflow: basin.inflow[steps.size], release, spill: left - storage, storage })
}

// Rules 1 and 4 of NOTES.md, for the hours that have been planned.
pub spec fn is_sound(basin: Basin, steps: [Step]) -> Bool {
  steps.size <= basin.inflow.size and every hour, step in steps {
    before = if hour == 0 { basin.storage } else { steps[hour - 1].storage }
    step.inflow == basin.inflow[hour]
      and step.storage == before + step.inflow - step.release - step.spill
      and step.release <= basin.outlet_limit
      and step.storage <= basin.capacity
      and (step.spill == 0 or step.storage == basin.capacity)
  }
}

// Over any span of hours from the start, all that came in has either left or is still there.
pub proof fn no_water_is_lost(basin: Basin, steps: [Step]) {
  require is_sound(basin, steps)
  claim basin.storage + basin.inflow[..steps.size].sum()
    == steps.sum(step => step.release + step.spill) + stored(basin, steps)

  if steps.size > 0 { no_water_is_lost(basin, steps[..steps.size - 1]) }
}

pub proof fn holds_no_more_than_came(basin: Basin, steps: [Step]) {
  require is_sound(basin, steps)
  claim stored(basin, steps) + basin.inflow[steps.size..].sum()
    <= basin.storage + basin.inflow.sum()
  claim stored(basin, steps) + (basin.inflow.get(steps.size) else 0)
    <= basin.storage + basin.inflow.sum()

  no_water_is_lost(basin, steps)
}
