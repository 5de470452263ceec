// Terms and lemmas for the proof that a split is exact, and gives each child its minimum.
part of sharing

spec fn weights(quotas: [Quota]) -> Int { quotas.sum(quota => quota.weight) }
spec fn bases(quotas: [Quota]) -> Int { quotas.sum(quota => quota.base) }

// At this level or any higher one, the quota comes to at least the item's minimum.
spec fn Quota.suits(self, item: Item, level: Level) -> Bool {
  @weight >= 0
    and (@state is not :stretched(_) or @state == :stretched(@base))
    and (@base >= item.min or (@base == 0 and level.size * @weight >= item.min * level.weight))
}

spec fn Phase.suits(self, items: [Item]) -> Bool {
  @quotas.size == items.size
    and weights(@quotas) > 0
    and every index, quota in @quotas { quota.suits(items[index], @level) }
}

spec fn Phase.has_begun(self, room: Int, divisor: Int) -> Bool {
  (room - divisor * bases(@quotas)) * @level.weight >= divisor * weights(@quotas) * @level.size
}

proof fn quota_covers_min(quota: Quota, item: Item, level: Level, spare: Int, unit: Int) {
  require quota.suits(item, level), unit > 0, spare * level.weight >= unit * level.size
  claim spare * quota.weight + unit * quota.base >= item.min * unit
}
