// What it means for a division to be fair. Only claims use these definitions, so they share no code
// with the division that they judge. `shares[h]` is what goes to the heir whose valuation is
// `heirs[h]`.
import /share/points { Valuation, Wishes }

pub spec fn value(wishes: Wishes, share: [Text]) -> Int { share.sum(id => wishes.get(id) else 0) }

// Someone whose own share has this value doesn't prefer `other`, once one of its items is set
// aside. If any item will do for that, their favorite will.
pub spec fn is_content(wishes: Wishes, own_value: Int, other: [Text]) -> Bool {
  other.is_empty()
    or any id in other { value(wishes, other) - (wishes.get(id) else 0) <= own_value }
}

// By their own points, no heir prefers another's share once its best item is set aside.
pub spec fn is_fair(heirs: [Valuation], shares: [List<Text>]) -> Bool {
  shares.size == heirs.size and every heir in 0..heirs.size {
    every other in shares {
      is_content(heirs[heir].points, value(heirs[heir].points, shares[heir]), other)
    }
  }
}

// How many times an item has been handed out.
pub spec fn times_given(shares: [List<Text>], id: Text) -> Int {
  shares.sum(share => share.count_of(id))
}

pub spec fn envies(heirs: [Valuation], shares: [List<Text>], envier: Int, envied: Int) -> Bool {
  0 <= envier < heirs.size
    and 0 <= envied < heirs.size
    and shares.size == heirs.size
    and value(heirs[envier].points, shares[envied]) > value(heirs[envier].points, shares[envier])
}

// In any group of heirs, there's one whom none of the group envies. A loop would be a group without
// one.
pub spec fn has_no_loop(heirs: [Valuation], shares: [List<Text>]) -> Bool {
  every group: List<Int> {
    group.is_empty() or any envied in group {
      every envier in group { not envies(heirs, shares, envier, envied) }
    }
  }
}
