// Who holds what now, arranged for the screens about offers, which are sent only ids.
import ../../share/points { Valuation, worth }
import ../../src/belongings { Belonging }
import ../../src/shares { HeirShare, Outcome }
import ./quoted_name { QuotedName }

// `own_id` and `valuation` are none for an executor who isn't an heir.
pub data Holdings {
  heirs: Map<Text, HeirShare>,
  items: Map<Text, Belonging>,
  own_id: Text?,
  valuation: Valuation?,
}

pub fn Holdings.new(outcome: Outcome) -> Holdings {
  shares = outcome.holdings else outcome.shares
  Holdings {
    heirs: Map.of(shares, share => (copy share.heir_id, copy share)),
    items: Map.of(shares.flat_map(share => copy share.items), item => (copy item.id, copy item)),
    own_id: shares.first_where(share => share.is_yours)?.heir_id,
    valuation: outcome.valuation,
  }
}

pub fn Holdings.held_by(self, heir_id: Text?) -> List<Text> {
  id = heir_id else return []
  @heirs[id].items.map(item => copy item.id)
}

pub view ItemNames(holdings: Holdings, item_ids: List<Text>) {
  if item_ids.is_empty() { "nothing" }
  for at, id in item_ids key id {
    if at > 0 {
      if at + 1 == item_ids.size { " and " } else { ", " }
    }
    <QuotedName text={holdings.items[id].label}/>
  }
}

// What the viewer's holding is worth to them now, and would be after this exchange.
pub view WorthChange(holdings: Holdings, lost: List<Text>, gained: List<Text>) {
  live held = holdings.held_by(holdings.own_id)
  live kept = @held.filter(id => not lost.has(id) and not gained.has(id))

  valuation = holdings.valuation else return

  <p class="worth">
    "By your points, what you hold is worth "
    <b>{worth(valuation.points, @held)}</b>
    " now, and would be worth "
    <b>{worth(valuation.points, @kept) + worth(valuation.points, gained)}</b>
    " afterward."
    if valuation.gave_none { " You gave no points, so each item counts as one." }
  </p>
}
