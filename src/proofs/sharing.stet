// Terms and lemmas for the proof that a split is exact, and gives each child its minimum.
part of sharing

spec fn weights(shares: [Share]) -> Int { shares.sum(share => share.weight) }
spec fn bases(shares: [Share]) -> Int { shares.sum(share => share.base) }

// At this level or any higher one, the share comes to at least the item's minimum.
spec fn Share.suits(self, item: Item, level: Level) -> Bool {
  @weight >= 0
    and (@state is not :stretched(_) or @state == :stretched(@base))
    and (@base >= item.min or (@base == 0 and level.size * @weight >= item.min * level.weight))
}

spec fn Phase.suits(self, items: [Item]) -> Bool {
  @shares.size == items.size
    and weights(@shares) > 0
    and every index, share in @shares { share.suits(items[index], @level) }
}

spec fn Phase.has_begun(self, room: Int, divisor: Int) -> Bool {
  (room - divisor * bases(@shares)) * @level.weight >= divisor * weights(@shares) * @level.size
}

proof fn share_covers_min(share: Share, item: Item, level: Level, spare: Int, unit: Int) {
  require share.suits(item, level), unit > 0, spare * level.weight >= unit * level.size
  claim spare * share.weight + unit * share.base >= item.min * unit
}
