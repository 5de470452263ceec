// Terms and lemmas for the proof that the rounded edges tile the screen.
part of solver

spec fn Pass.is_open(self) -> Bool { @screens.first <= @screens.last }

spec fn Pass.continues(self, before: Pass) -> Bool {
  @axis == before.axis
    and @screens.first == before.screens.first
    and @screens.first <= @screens.last <= before.screens.last
}

// The slot has at least this many pixels at this screen size, and so at any larger one.
spec fn Slot.holds(self, pixels: Int, screen: Int) -> Bool {
  @divisor.value() > 0 and @size.never_falls() and @size.value(screen) >= pixels * @divisor.value()
}

spec fn Slot.start_pixel(self, screen: Int) -> Int {
  rounded_down(@start.value(screen), @divisor.value())
}

spec fn Slot.end_pixel(self, screen: Int) -> Int {
  rounded_down(@start.value(screen) + @size.value(screen), @divisor.value())
}

spec fn Placement.fills(self, slot: Slot) -> Bool {
  every screen: Int {
    @spans(slot.start_pixel(screen), slot.end_pixel(screen), screen)
  }
}

spec fn Placement.tiles_from(self, node: Node, axis: Axis, first: Int) -> Bool {
  every screen: Int {
    if screen >= first { tiles(self, node, axis, screen) }
  }
}

pub proof fn rounding_shifts(dividend: Int, pixels: Int, divisor: Int) {
  require divisor > 0
  claim rounded_down(dividend + divisor * pixels, divisor)
    == rounded_down(dividend, divisor) + pixels
}

pub proof fn rounding_scales(dividend: Int, factor: Int, divisor: Int) {
  require divisor > 0, factor > 0
  claim rounded_down(dividend * factor, divisor * factor) == rounded_down(dividend, divisor)
}

// Rounding both edges down never takes a size below a whole number that it had reached.
proof fn slot_has_pixels(slot: Slot, pixels: Int, first: Int) {
  require slot.holds(pixels, first)
  claim every screen: Int {
    if screen >= first { slot.end_pixel(screen) - slot.start_pixel(screen) >= pixels }
  }
}

// A gap is the same number of pixels after rounding.
proof fn whole_pixels_add(start: Linear, size: Linear, gap: Int, divisor: Int) {
  require divisor > 0
  claim every screen: Int {
    rounded_down(start.value(screen) + size.value(screen) + divisor * gap, divisor)
      == rounded_down(start.value(screen) + size.value(screen), divisor) + gap
  }
}

pub spec fn Placement.pixels(self, screen: Int) -> Int { @end.pixel(screen) - @start.pixel(screen) }

proof fn lengths_add_up(parts: [Placement], group: Group, screen: Int, count: Int) {
  require 1 <= count <= parts.size, parts.size == group.children.size
  require every i, child in group.children { parts[i].pixels(screen) >= needed(child, group.axis) }
  require every i in 1..parts.size {
    parts[i].start.pixel(screen) == parts[i - 1].end.pixel(screen) + group.gap
  }

  decreases count
  claim parts[count - 1].end.pixel(screen) - parts[0].start.pixel(screen)
    >= group.children[..count].sum(child => needed(child, group.axis)) + group.gap * (count - 1)

  if count > 1 { lengths_add_up(parts, group, screen, count - 1) }
}

proof fn parts_are_in_order(parts: [Placement], gap: Int, screen: Int, first: Int, last: Int) {
  require gap >= 0, 0 <= first <= last < parts.size
  require every part in parts { part.start.pixel(screen) <= part.end.pixel(screen) }
  require every i in 1..parts.size {
    parts[i].start.pixel(screen) == parts[i - 1].end.pixel(screen) + gap
  }

  decreases last
  claim parts[first].start.pixel(screen) <= parts[last].start.pixel(screen)
  claim parts[first].end.pixel(screen) <= parts[last].end.pixel(screen)

  if first < last { parts_are_in_order(parts, gap, screen, first, last - 1) }
}

pub proof fn parts_are_inside(placement: Placement, node: Node, axis: Axis, screen: Int) {
  require node.content is :group(_), tiles(placement, node, axis, screen)
  claim every part in placement.children {
    placement.start.pixel(screen)
      <= part.start.pixel(screen)
      <= part.end.pixel(screen)
      <= placement.end.pixel(screen)
  }

  parts = placement.children
  if node.content is :group(group) {
    prove every i in 0..parts.size {
      parts[i].start.pixel(screen) <= parts[i].end.pixel(screen)
    } by {
      prove tiles(parts[i], group.children[i], axis, screen)
    }

    if group.axis == axis {
      prove every i in 0..parts.size {
        placement.start.pixel(screen) <= parts[i].start.pixel(screen)
          and parts[i].end.pixel(screen) <= placement.end.pixel(screen)
      } by {
        parts_are_in_order(parts, group.gap, screen, i, parts.size - 1)
      }
    }
  }
}
