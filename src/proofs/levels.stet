// Terms and lemmas for the proof that the search finds the phase in which the sizes follow the
// rules, and the very screen size at which it ends.
part of sharing

// A level whose numbers may be of any size.
spec data Ratio { top: Int, bottom: Int } where bottom > 0

spec fn Ratio.is_below(self, other: Ratio) -> Bool { @top * other.bottom < other.top * @bottom }

spec fn Level.ratio(self) -> Ratio { Ratio { top: @size, bottom: @weight } }

// Whichever way round the three are, they're in some order.
proof fn ratios_are_ordered(a: Ratio, b: Ratio, c: Ratio) {
  claim if a.is_below(c) { a.is_below(b) or b.is_below(c) }
  claim if c.is_below(a) { c.is_below(b) or b.is_below(a) }
  claim if a.is_below(b) { a.is_below(c) or c.is_below(b) }
  claim if b.is_below(a) { b.is_below(c) or c.is_below(a) }
  claim if b.is_below(c) { b.is_below(a) or a.is_below(c) }
  claim if c.is_below(b) { c.is_below(a) or a.is_below(b) }
}

// The level at which the child's weight gives it this many pixels.
spec fn Item.level_for(self, pixels: Int) -> Ratio { Ratio { top: pixels, bottom: @weight } }

spec fn Item.turns_at(self, level: Ratio) -> Bool {
  @max != @min and level.bottom == @weight and (level.top == @min or @max == level.top)
}

// The child's size at a level, over the level's `bottom`.
spec fn Item.size_at(self, level: Ratio) -> Int {
  if level.is_below(@level_for(@min)) { return @min * level.bottom }
  if @max is some(most) and not level.is_below(@level_for(most)) { return most * level.bottom }
  @weight * level.top
}

// There's enough room for every child's size at this level.
spec fn is_reached(items: [Item], level: Ratio, room: Int, divisor: Int) -> Bool {
  room * level.bottom >= divisor * items.sum(item => item.size_at(level))
}

proof fn size_rises(item: Item, low: Ratio, high: Ratio) {
  require not high.is_below(low)
  claim item.size_at(low) * high.bottom <= item.size_at(high) * low.bottom
}

proof fn total_rises(items: [Item], low: Ratio, high: Ratio) {
  require not high.is_below(low)
  decreases items.size
  claim items.sum(item => item.size_at(low)) * high.bottom
    <= items.sum(item => item.size_at(high)) * low.bottom

  if items.last() is some(last) {
    size_rises(last, low, high)
    total_rises(items[..items.size - 1], low, high)
  }
}

proof fn lower_is_reached(items: [Item], low: Ratio, high: Ratio, room: Int, divisor: Int) {
  require not high.is_below(low), divisor > 0
  claim if is_reached(items, high, room, divisor) { is_reached(items, low, room, divisor) }

  total_rises(items, low, high)
}

// This is the child's quota at that level.
spec fn Quota.is_for(self, item: Item, level: Ratio) -> Bool {
  if item.max == item.min {
    return @base == item.min and @weight == 0 and @state is :fixed
  }

  if level.is_below(item.level_for(item.min)) {
    return @base == item.min and @weight == 0 and @state == :at_min(item.min)
  }

  if item.max is some(most) and not level.is_below(item.level_for(most)) {
    return @base == most and @weight == 0 and @state == :at_max(most)
  }

  @base == 0 and @weight == item.weight and @state is :free
}

// The child can't grow at that level, and this is its quota of whatever is left over.
spec fn Quota.is_stretched_for(self, item: Item, level: Ratio, lowest_rank: Int) -> Bool {
  if item.fixity.rank > lowest_rank { return @is_for(item, level) and @weight == 0 }
  @weight == item.weight and @state == :stretched(@base) and item.is_held(@base, level)
}

spec fn Item.is_held(self, pixels: Int, level: Ratio) -> Bool {
  if @max == @min or level.is_below(@level_for(@min)) { return pixels == @min }
  @max == pixels and not level.is_below(@level_for(pixels))
}

spec fn Phase.grows_at(self, items: [Item], level: Ratio) -> Bool {
  @suits(items) and every index, quota in @quotas { quota.is_for(items[index], level) }
}

spec fn lowest_rank_of(items: [Item]) -> Int {
  if any item in items { item.fixity == :not_fixed } { return Fixity.not_fixed.rank }
  if any item in items { item.fixity == :partly_fixed } { return Fixity.partly_fixed.rank }
  Fixity.wholly_fixed.rank
}

spec fn Phase.stretches_at(self, items: [Item], level: Ratio) -> Bool {
  lowest_rank = lowest_rank_of(items)
  @suits(items)
    and every index, quota in @quotas { quota.is_stretched_for(items[index], level, lowest_rank) }
}

spec fn Phase.is_at(self, items: [Item], level: Ratio) -> Bool {
  (@level.ratio() == level and @grows_at(items, level))
    or (@level == ground and @stretches_at(items, level))
}

// No child turns above `level` and below `next`, or above `level` at all if there's no next.
spec fn Item.is_steady(self, level: Ratio, next: Ratio?) -> Bool {
  if @max == @min { return true }
  @level_for(@min).is_outside(level, next)
    and if @max is some(most) { @level_for(most).is_outside(level, next) } else { true }
}

spec fn Ratio.is_outside(self, level: Ratio, next: Ratio?) -> Bool {
  not level.is_below(self) or (next is some(end) and not @is_below(end))
}

proof fn sizes_add_up(quotas: [Quota], items: [Item], level: Ratio, rate: Int) {
  require quotas.size == items.size
  require every i, quota in quotas {
    items[i].size_at(level) == quota.base * level.bottom + quota.weight * rate
  }

  decreases items.size
  claim items.sum(item => item.size_at(level))
    == bases(quotas) * level.bottom + weights(quotas) * rate

  if items.size > 0 {
    sizes_add_up(quotas[..items.size - 1], items[..items.size - 1], level, rate)
  }
}

// The level that this much room comes to, by the phase's formulas.
spec fn Phase.level_in(self, room: Int, divisor: Int) -> Ratio {
  require divisor > 0, weights(@quotas) > 0

  Ratio { top: room - divisor * bases(@quotas), bottom: divisor * weights(@quotas) }
}

// What it takes to reach a level that's no further than the next turn.
proof fn reaching(phase: Phase, items: [Item], level: Ratio, next: Ratio, room: Int, divisor: Int) {
  require phase.suits(items), divisor > 0, not next.is_below(level)
  require every item in items { item.is_steady(level, next) }
  claim if phase.grows_at(items, level) {
    is_reached(items, next, room, divisor) == not phase.level_in(room, divisor).is_below(next)
  }

  claim if phase.stretches_at(items, level) {
    is_reached(items, next, room, divisor) == (room >= divisor * bases(phase.quotas))
  }

  if phase.grows_at(items, level) { sizes_add_up(phase.quotas, items, next, next.top) }

  if phase.stretches_at(items, level) { sizes_add_up(phase.quotas, items, next, 0) }
}

proof fn begins_when_reached(phase: Phase, items: [Item], level: Ratio, room: Int, divisor: Int) {
  require phase.is_at(items, level), divisor > 0
  claim phase.has_begun(room, divisor) == is_reached(items, level, room, divisor)

  reaching(phase, items, level, level, room, divisor)
}

spec fn Quota.portion(self, item: Item, level: Ratio) -> Portion {
  item.portion(level.top * @weight + level.bottom * @base, level.bottom, @state)
}

// By the phase's formulas, this much room is shared as the rules say.
spec fn Phase.is_right(self, items: [Item], room: Int, divisor: Int) -> Bool {
  if not @suits(items) or divisor <= 0 { return false }
  level = @level_in(room, divisor)
  every i, a in @quotas {
    every j, b in @quotas {
      a.portion(items[i], level).is_right_beside(b.portion(items[j], level))
    }
  }
}

spec fn Phase.meets_limit(self, items: [Item], room: Int, divisor: Int) -> Bool {
  if not @suits(items) or divisor <= 0 { return false }
  level = @level_in(room, divisor)
  any i, a in @quotas {
    any j, b in @quotas {
      a.portion(items[i], level).meets_limit_beside(b.portion(items[j], level))
    }
  }
}

proof fn one_level_is_fair(a: Quota, a_item: Item, b: Quota, b_item: Item, level: Ratio) {
  require a.is_for(a_item, level), b.is_for(b_item, level)
  claim a.portion(a_item, level).is_right_beside(b.portion(b_item, level))
}

proof fn stretching_is_fair(
  a: Quota,
  a_item: Item,
  b: Quota,
  b_item: Item,
  level: Ratio,
  now: Ratio,
  lowest_rank: Int,
) {
  require a.is_stretched_for(a_item, level, lowest_rank),
    b.is_stretched_for(b_item, level, lowest_rank)
  require a_item.is_steady(level, none), b_item.is_steady(level, none), now.top >= 0
  require a_item.fixity.rank >= lowest_rank, b_item.fixity.rank >= lowest_rank
  claim a.portion(a_item, now).is_right_beside(b.portion(b_item, now))

  prove a_item.max == a.base and b_item.max == b.base
}

// A phase is right from when its level is reached until the next one is.
proof fn phase_is_right(
  phase: Phase,
  items: [Item],
  level: Ratio,
  next: Ratio?,
  room: Int,
  divisor: Int,
) {
  require phase.is_at(items, level), divisor > 0, is_reached(items, level, room, divisor)
  require every item in items { item.is_steady(level, next) }
  require if next is some(end) {
    not end.is_below(level) and not is_reached(items, end, room, divisor)
  }

  claim phase.is_right(items, room, divisor)
  claim if next is not none {
    phase.grows_at(items, level) and phase.grows_at(items, phase.level_in(room, divisor))
  }

  now = phase.level_in(room, divisor)
  reaching(phase, items, level, level, room, divisor)
  if next is some(end) { reaching(phase, items, level, end, room, divisor) }
  if phase.grows_at(items, level) {
    prove every i, quota in phase.quotas { quota.is_for(items[i], now) }

    prove every i, a in phase.quotas {
      every j, b in phase.quotas {
        a.portion(items[i], now).is_right_beside(b.portion(items[j], now))
      }
    } by {
      one_level_is_fair(a, items[i], b, items[j], now)
    }
  } else {
    lowest_rank = lowest_rank_of(items)
    prove every i, a in phase.quotas {
      every j, b in phase.quotas {
        a.portion(items[i], now).is_right_beside(b.portion(items[j], now))
      }
    } by {
      stretching_is_fair(a, items[i], b, items[j], level, now, lowest_rank)
    }
  }
}

proof fn turn_is_a_limit(
  a: Quota,
  a_item: Item,
  b: Quota,
  b_item: Item,
  was: Ratio,
  turn: Ratio,
  now: Ratio,
) {
  require a.is_for(a_item, was), b.is_for(b_item, was), b.weight > 0, a_item.turns_at(turn)
  require was.is_below(turn), not now.is_below(turn)
  claim a.portion(a_item, now).meets_limit_beside(b.portion(b_item, now))

  ratios_are_ordered(now, turn, a_item.level_for(a_item.min))
}

// When the next level is reached, a limit takes effect.
proof fn phase_ends(
  phase: Phase,
  items: [Item],
  level: Ratio,
  next: Ratio,
  before: Int,
  room: Int,
  divisor: Int,
) {
  require phase.is_at(items, level), divisor > 0, not next.is_below(level)
  require every item in items { item.is_steady(level, next) }
  require any item in items { item.turns_at(next) }
  require is_reached(items, level, before, divisor), not is_reached(items, next, before, divisor)
  require is_reached(items, next, room, divisor)
  claim phase.meets_limit(items, room, divisor)

  phase_is_right(phase, items, level, next, before, divisor)
  reaching(phase, items, level, next, before, divisor)
  reaching(phase, items, level, next, room, divisor)
  if items.find_where(item => item.turns_at(next)) is some(i)
      and phase.quotas.find_where(quota => quota.weight > 0) is some(j) {
    turn_is_a_limit(
      phase.quotas[i],
      items[i],
      phase.quotas[j],
      items[j],
      phase.level_in(before, divisor),
      next,
      phase.level_in(room, divisor),
    )
  }
}

// These are all the levels at which a child turns, and no others, from the lowest up.
spec fn are_turns_of(levels: [Level], items: [Item]) -> Bool {
  (every j in 0..levels.size {
    every i in 0..j { not levels[j].ratio().is_below(levels[i].ratio()) }
  })
    and (every level in levels {
      any item in items { item.turns_at(level.ratio()) }
    })
    and every item in items { item.has_turns_in(levels) }
}

spec fn Item.has_turns_in(self, levels: [Level]) -> Bool {
  if @max == @min { return true }
  (any level in levels { level.ratio() == @level_for(@min) })
    and if @max is some(most) {
      any level in levels { level.ratio() == @level_for(most) }
    } else {
      true
    }
}

// The highest of the first `count` levels.
spec fn top_of(levels: [Level], count: Int) -> Ratio {
  if 0 < count <= levels.size { levels[count - 1].ratio() } else { ground.ratio() }
}

spec fn turn_after(levels: [Level], count: Int) -> Ratio? {
  if 0 <= count < levels.size { levels[count].ratio() } else { none }
}

proof fn steady_between_turns(levels: [Level], items: [Item], count: Int) {
  require are_turns_of(levels, items), 0 <= count <= levels.size
  claim every item in items {
    item.is_steady(top_of(levels, count), turn_after(levels, count))
  }
}

// The split has the phase's sizes and states, except that with no spare room nothing is stretched.
spec fn Split.matches(self, phase: Phase, room: Int, divisor: Int, at: Int) -> Bool {
  if divisor <= 0 or weights(phase.quotas) <= 0 { return false }
  level = phase.level_in(room, divisor)
  @sizes.size == phase.quotas.size
    and @states.size == phase.quotas.size
    and divisor * @factor == level.bottom
    and every i, quota in phase.quotas {
      @sizes[i].value(at) == level.top * quota.weight + level.bottom * quota.base
        and (@states[i] == quota.state
          or (quota.state is :stretched(most)
            and @states[i] == :at_max(most)
            and level.top == 0
            and quota.base == most))
    }
}

proof fn split_is_as_phase(
  split: Split,
  phase: Phase,
  items: [Item],
  room: Int,
  divisor: Int,
  at: Int,
) {
  require phase.suits(items), split.matches(phase, room, divisor, at)
  claim if phase.is_right(items, room, divisor) { split.is_right(items, divisor, at) }
  claim if phase.meets_limit(items, room, divisor) { split.meets_limit(items, divisor, at) }

  level = phase.level_in(room, divisor)
  prove every i, quota in phase.quotas {
    split.portion(items, i, divisor, at)
      == Portion { ..quota.portion(items[i], level), state: split.states[i] }
  }
}
