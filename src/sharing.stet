// How one row or column shares its room among its children.
//
// Think of a level that rises as the room grows. Each child's size is its weight times the level,
// held between its limits. So the sizes follow one set of formulas until the level reaches some
// child's limit. Each such stretch is a phase.
part proofs/sharing, proofs/levels

import big { Integer }
import ./fairness { Portion }
import ./formula { Linear }
import ./layout { Fixity, Weight }

// A child, with the limits that follow from all that's inside it.
pub data Item { weight: Weight, min: Int, max: Int?, fixity: Fixity }
  where 1 <= min <= (max else min)

// What decides a child's size. The number is the limit in question.
pub type State = free | fixed | at_min(Int) | at_max(Int) | stretched(Int)

// A number of pixels for each unit of weight: size / weight.
data Level { size: Int, weight: Weight } where size >= 0

const ground = Level { size: 0, weight: 1 }

// A child gets its base, and a part of the spare room that goes by this weight, which may be 0.
data Quota { base: Int, weight: Int, state: State }

// A phase begins when the spare room comes to `level` for each unit of the quotas' weights.
data Phase { level: Level, quotas: List<Quota> }

// The children's sizes are numerators over the room's divisor times `factor`.
pub data Split { factor: Int, sizes: List<Linear>, states: List<State>, last_screen: Int }

spec fn Item.portion(self, size: Int, unit: Int, state: State) -> Portion {
  Portion { weight: @weight, min: @min, max: @max, fixity: @fixity, size, unit, state }
}

// What one of the children gets at this screen size.
pub spec fn Split.portion(self, items: [Item], index: Int, divisor: Int, screen: Int) -> Portion {
  require 0 <= index < items.size, @sizes.size == items.size, @states.size == items.size

  items[index].portion(@sizes[index].value(screen), divisor * @factor, @states[index])
}

pub spec fn Split.is_right(self, items: [Item], divisor: Int, screen: Int) -> Bool {
  @sizes.size == items.size and @states.size == items.size and every i in 0..items.size {
    every j in 0..items.size {
      @portion(items, i, divisor, screen).is_right_beside(@portion(items, j, divisor, screen))
    }
  }
}

pub spec fn Split.meets_limit(self, items: [Item], divisor: Int, screen: Int) -> Bool {
  @sizes.size == items.size and @states.size == items.size and any i in 0..items.size {
    any j in 0..items.size {
      @portion(items, i, divisor, screen).meets_limit_beside(@portion(items, j, divisor, screen))
    }
  }
}

// Shares out room / divisor pixels. The result's formulas apply from the size `screen` up to its
// `last_screen`, which is at most `limit`.
pub fn split(items: [Item], room: Linear, divisor: Integer, screen: Int, limit: Int) -> Split {
  proved require items.size > 0 and divisor.value() > 0 and screen <= limit and room.never_falls()
  proved require room.value(screen) >= items.sum(item => item.min) * divisor.value()
  claim result.factor > 0 and result.sizes.size == items.size and result.states.size == items.size
  claim screen <= result.last_screen <= limit

  // The sizes add up to the room exactly, and each has its minimum from this screen size up.
  claim every at: Int {
    result.sizes.sum(size => size.value(at)) == room.value(at) * result.factor
  }

  claim every index, size in result.sizes {
    size.never_falls()
      and size.value(screen) >= items[index].min * (divisor.value() * result.factor)
  }

  // The sizes follow the rules as far as `last_screen`, and a limit takes effect just after it.
  claim every at in screen..=result.last_screen { result.is_right(items, divisor.value(), at) }
  claim if result.last_screen < limit {
    result.meets_limit(items, divisor.value(), result.last_screen + 1)
  }

  (phase, last_screen) = current_phase(items, room, divisor, screen, limit)
  spare = phase.spare(room, divisor)
  factor = phase.total_weight()
  unit = divisor.mul_int(factor)
  var sizes = List<Linear>()
  for index, quota in phase.quotas {
    invariant sizes.size == index
    invariant every at: Int {
      sizes.sum(size => size.value(at))
        == spare.value(at) * weights(phase.quotas[..index])
          + unit.value() * bases(phase.quotas[..index])
    }

    invariant every i, size in sizes {
      size.never_falls() and size.value(screen) >= items[i].min * unit.value()
    }

    invariant every i, size in sizes {
      every at: Int {
        size.value(at)
          == spare.value(at) * phase.quotas[i].weight + unit.value() * phase.quotas[i].base
      }
    }

    proof quota_covers_min(quota, items[index], phase.level, spare.value(screen), unit.value())
    sizes.push(spare.times(quota.weight).shifted(unit.mul_int(quota.base)))
  }

  states =
    phase.quotas.map(quota => if spare.is_zero() { quota.state.unstretched() } else { quota.state })
  answer = Split { factor, sizes, states, last_screen }
  prove every at: Int { answer.matches(phase, room.value(at), divisor.value(), at) }
  prove every at in screen..=last_screen { answer.is_right(items, divisor.value(), at) } by {
    split_is_as_phase(answer, phase, items, room.value(at), divisor.value(), at)
  }

  proof if last_screen < limit {
    split_is_as_phase(
      answer,
      phase,
      items,
      room.value(last_screen + 1),
      divisor.value(),
      last_screen + 1,
    )
  }

  answer
}

// The last phase that has begun at this screen size, and the last size before another does.
fn current_phase(
  items: [Item],
  room: Linear,
  divisor: Integer,
  screen: Int,
  limit: Int,
) -> (Phase, Int) {
  proved require items.size > 0 and divisor.value() > 0 and screen <= limit and room.never_falls()
  proved require room.value(screen) >= items.sum(item => item.min) * divisor.value()
  claim result.0.suits(items) and result.0.has_begun(room.value(screen), divisor.value())
  claim screen <= result.1 <= limit
  claim every at in screen..=result.1 { result.0.is_right(items, room.value(at), divisor.value()) }
  claim if result.1 < limit {
    result.0.meets_limit(items, room.value(result.1 + 1), divisor.value())
  }

  // In this binary search, the phases before `low` have begun, and those from `high` on haven't.
  levels = turning_levels(items)
  var phase = phase_at(items, ground), last_screen = limit, low = 0, high = levels.size
  while low < high {
    invariant phase.suits(items) and phase.has_begun(room.value(screen), divisor.value())
    invariant 0 <= low <= high <= levels.size and screen <= last_screen <= limit

    // The phase is that of the highest level known to be reached. The level at `high` isn't reached
    // up to `last_screen`, and is reached just after it.
    invariant phase.is_at(items, top_of(levels, low))
    invariant if high < levels.size {
      every at in screen..=last_screen {
        not is_reached(items, levels[high].ratio(), room.value(at), divisor.value())
      }
    }

    invariant if last_screen < limit {
      high < levels.size
        and is_reached(items, levels[high].ratio(), room.value(last_screen + 1), divisor.value())
    }

    middle = (low + high) / 2
    candidate = phase_at(items, levels[middle])
    lead = candidate.lead(room, divisor)
    if not lead.is_negative_at(screen) {
      phase = candidate
      low = middle + 1
    } else {
      proof if last_screen < limit {
        lower_is_reached(
          items,
          levels[middle].ratio(),
          levels[high].ratio(),
          room.value(last_screen + 1),
          divisor.value(),
        )
      }

      last_screen = lead.last_negative(last_screen)
      high = middle
    }
  }

  spec level = top_of(levels, low)
  spec next = turn_after(levels, low)
  proof steady_between_turns(levels, items, low)
  proof begins_when_reached(phase, items, level, room.value(screen), divisor.value())
  prove every at in screen..=last_screen {
    phase.is_right(items, room.value(at), divisor.value())
  } by {
    phase_is_right(phase, items, level, next, room.value(at), divisor.value())
  }

  proof if last_screen < limit {
    phase_ends(
      phase,
      items,
      level,
      levels[low].ratio(),
      room.value(screen),
      room.value(last_screen + 1),
      divisor.value(),
    )
  }

  (phase, last_screen)
}

fn Item.can_grow(self) -> Bool { @max != @min }

// What a state comes to when there's no spare room to stretch into.
fn State.unstretched(self) -> State {
  if self is :stretched(max) { :at_max(max) } else { self }
}

fn Level.is_below(self, other: Level) -> Bool {
  i128(@size) * other.weight < i128(other.size) * @weight
}

// The levels at which some child leaves its minimum or reaches its maximum, from the lowest up.
fn turning_levels(items: [Item]) -> List<Level> {
  claim are_turns_of(result, items)

  var levels = List<Level>()
  for index, item in items {
    invariant every level in levels {
      any each in items { each.turns_at(level.ratio()) }
    }

    invariant every i in 0..index { items[i].has_turns_in(levels) }

    if not item.can_grow() { continue }
    levels.push(Level { size: item.min, weight: item.weight })
    if item.max is some(max) { levels.push(Level { size: max, weight: item.weight }) }
  }

  levels.sort_with((a, b) => a.is_below(b))
  levels
}

fn Item.quota_at(self, level: Level) -> Quota {
  claim result.suits(self, level) and result.is_for(self, level.ratio())
  claim if result.weight == 0 { result.base >= @min }
  claim if level.size == 0 { result.base == @min and result.weight == 0 }

  if not @can_grow() { return Quota { base: @min, weight: 0, state: :fixed } }
  if level.is_below(Level { size: @min, weight: @weight }) {
    return Quota { base: @min, weight: 0, state: :at_min(@min) }
  }

  if @max is some(max) and not level.is_below(Level { size: max, weight: @weight }) {
    return Quota { base: max, weight: 0, state: :at_max(max) }
  }

  Quota { base: 0, weight: @weight, state: :free }
}

fn phase_at(items: [Item], level: Level) -> Phase {
  proved require items.size > 0
  claim result.suits(items) and result.is_at(items, level.ratio())
  claim if level.size == 0 {
    result.level.size == 0 and bases(result.quotas) == items.sum(item => item.min)
  }

  quotas = items.map(item => item.quota_at(level))
  if quotas.any(quota => quota.weight > 0) { return Phase { level, quotas } }

  // No child can grow here. If there's a higher level, its phase begins at once and replaces this
  // one. Otherwise the room still has to be filled, so the children stretch past their maximums.
  lowest_rank =
    items.min_by(item => item.fixity.rank)?.fixity.rank else panic("a group has a child")
  Phase { level: ground, quotas: items.map(item => item.stretched_quota(level, lowest_rank)) }
}

// A child only stretches if no other is less fixed.
fn Item.stretched_quota(self, level: Level, lowest_rank: Int) -> Quota {
  held = @quota_at(level)
  if @fixity.rank > lowest_rank { return held }
  Quota { base: held.base, weight: @weight, state: :stretched(held.base) }
}

fn Phase.total_weight(self) -> Int {
  claim result == weights(@quotas)

  @quotas.sum(quota => quota.weight)
}

// The room that's left after the bases, over the same divisor.
fn Phase.spare(self, room: Linear, divisor: Integer) -> Linear {
  claim every at: Int {
    result.value(at) == room.value(at) - divisor.value() * bases(@quotas)
  }

  claim result.never_falls() == room.never_falls()

  room.shifted(divisor.mul_int(-@quotas.sum(quota => quota.base)))
}

// This is negative at the screen sizes at which the phase hasn't yet begun.
fn Phase.lead(self, room: Linear, divisor: Integer) -> Linear {
  claim every at: Int {
    (result.value(at) >= 0) == @has_begun(room.value(at), divisor.value())
  }

  claim if room.never_falls() { result.never_falls() }

  needed = divisor.mul_int(@total_weight()).mul_int(@level.size)
  @spare(room, divisor).times(@level.weight).shifted(needed.neg())
}
