// Lemmas for the proof that no two windows on a desk overlap.
part of spots

spec fn do_not_clash(a: Spot, b: Spot) -> Bool {
  a.pane == b.pane or a.host is not none or b.host is not none or a.area.is_apart_from(b.area)
}

proof fn stay_apart(all: [Spot], shares: [Share]) {
  require are_sound(shares),
    every spot in all {
      any share in shares { spot.is_from(share) }
    }

  claim every a in all {
    every b in all { do_not_clash(a, b) }
  } by {
    two_stay_apart(a, b, shares, share_of(a, shares), share_of(b, shares))
  }
}

spec fn share_of(spot: Spot, shares: [Share]) -> Int {
  shares.find_where(share => spot.is_from(share)) else 0
}

proof fn two_stay_apart(a: Spot, b: Spot, shares: [Share], i: Int, j: Int) {
  require are_sound(shares), 0 <= i < shares.size, 0 <= j < shares.size
  require a.is_from(shares[i]), b.is_from(shares[j])
  claim do_not_clash(a, b)
}
