// Lemmas for the proof that something wholly fixed keeps its size, to the pixel.
part of fairness

proof fn fixed_size_is_kept(
  placement: Placement,
  node: Node,
  other: Portion,
  axis: Axis,
  screen: Int,
) {
  require follows_rules(placement, node, axis, screen), other.fixity != :wholly_fixed
  require portion_of(placement, node, axis, screen).is_fair_to(other)
  claim if is_wholly_fixed(node, axis) { placement.pixels(screen) == needed(node, axis) }

  layout.wholly_fixed_has_one_size(node, axis)
  solver.rounding_shifts(
    placement.start.numerator.value(screen),
    needed(node, axis),
    placement.unit(),
  )
}
