// README.md's rules for sizes, as terms for claims. They compare two children of one row or column
// at a time, and say nothing of how the sizes are found.
import ./sharing { State }

// A child on one screen, before any rounding. It has size / unit pixels, and all the children of a
// group have the same unit.
pub spec data Portion {
  weight: Int,
  min: Int,
  max: Int?,
  is_fixed: Bool,
  size: Int,
  unit: Int,
  state: State,
}

pub spec fn Portion.has_reached_max(self) -> Bool { @max is some(most) and @size >= most * @unit }

// This child has its minimum, and nothing that the other one should have had.
pub spec fn Portion.is_fair_to(self, other: Portion) -> Bool {
  if @size < @min * @unit { return false }

  // It only passes its maximum when the other has reached its own. They share the excess by weight,
  // except that a child with a fixed size leaves it to one without.
  if @max is some(most) and @size > most * @unit {
    some(other_most) = other.max else return false
    (excess, other_excess) = (@size - most * @unit, other.size - other_most * @unit)
    if @is_fixed != other.is_fixed { return other.is_fixed and other_excess == 0 }
    return excess * other.weight == other_excess * @weight
  }

  // It only has more for its weight if one of the two is held at a limit.
  @size * other.weight <= other.size * @weight or @size == @min * @unit or other.has_reached_max()
}

// Its state, which the table's starred lines report, is true of its size and its limits.
pub spec fn Portion.is_as_stated(self) -> Bool {
  match @state {
    :free => not @has_reached_max()
    :fixed => @max == @min and @size == @min * @unit
    :at_min(least) => least == @min and @size == least * @unit
    :at_max(most) => @max == most and @size == most * @unit
    :stretched(most) => @max == most and @size >= most * @unit
  }
}

// This child is held at its minimum, and the other has grown to as much for its weight, so the
// minimum no longer holds it.
pub spec fn Portion.is_released_by(self, other: Portion) -> Bool {
  @state is :at_min(_) and other.state is :free and other.size * @weight >= @size * other.weight
}

// The sizes follow the rules, and no limit has taken effect that the states leave out.
pub spec fn Portion.is_right_beside(self, other: Portion) -> Bool {
  @is_fair_to(other) and @is_as_stated() and not @is_released_by(other)
}

// A limit takes effect that the states leave out.
pub spec fn Portion.meets_limit_beside(self, other: Portion) -> Bool {
  (@state is :free and @has_reached_max()) or @is_released_by(other)
}
