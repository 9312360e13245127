// Who gets what. An heir also sees every share valued by their own points.
import avatar { Avatar }
import icons { Icon }
import ../../share/points { Valuation, points_for }
import ../../src/estates
import ../../src/shares { HeirShare }
import ./comparison { ValuedShare, value_share }
import ./estate_page { EstatePage }
import ./explanation { ExplanationButton }
import ./picture { Picture }
import ./share_chart { ShareChart }

view SharesScreen(id: Text) at "/estates/{id}/shares" in EstatePage {
  live estate = await Server.estates.overview(id)
  live outcome = await Server.shares.outcome(id)
  live shares = @outcome.shares.sorted_by(share => not share.is_yours)
  live valued: List<ValuedShare> = if @outcome.valuation is some(valuation) {
    @shares.map(share => value_share(share, valuation))
  } else {
    []
  }

  live own_worth = @valued.first_where(share => share.is_yours)?.worth else 0

  <title>"Shares · {@estate.details.name}"</title>
  if @outcome.holdings is some(holdings) {
    <HoldingsSection estate_id={id} holdings={holdings} valuation={@outcome.valuation}/>
    <hr/>
    <hgroup>
      <h2>"The division, as it was made"</h2>
      <p>"The promise of fairness is about these shares, from before any swaps or gifts."</p>
    </hgroup>
  }
  if @outcome.valuation is some(valuation) {
    <Summary shares={@valued} own_worth={@own_worth} gave_none={valuation.gave_none}/>
  } else {
    <p class="muted">
      "Each heir sees these shares valued by their own points, which stay private."
    </p>
  }
  <div class="shares">
    for share in @shares {
      <ShareCard share={share} valuation={@outcome.valuation} kind={:of_division(@own_worth)}/>
    }
  </div>
  if @estate.willed > 0 {
    <p class="muted">
      "This leaves out {@estate.willed.with_noun("item", "items")} that the will assigns. "
      <a href="/estates/{id}/handover">"The handover list has everything."</a>
    </p>
  }
  <div><ExplanationButton/></div>
}

// Heirs are free to give things away, so this compares nothing, and promises nothing.
view HoldingsSection(estate_id: Text, holdings: List<HeirShare>, valuation: Valuation?) {
  <div class="stack holdings">
    <div class="row spread">
      <hgroup>
        <h2>"What each heir holds now"</h2>
        <p>
          "This follows the "
          <a href="/estates/{estate_id}/offers">"swaps and gifts"</a>
          " that heirs have agreed."
          if valuation is some(own) and own.gave_none {
            " You gave no points, so each item counts as one."
          }
        </p>
      </hgroup>
      if valuation is not none { <PrivateBadge/> }
    </div>
    <div class="shares">
      for holding in holdings.sorted_by(it => not it.is_yours) {
        <ShareCard share={holding} valuation={valuation} kind={:holding}/>
      }
    </div>
  </div>
}

view PrivateBadge() {
  <span class="badge"><Icon name={icons.lock}/>"Only you see these values"</span>
}

view Summary(shares: List<ValuedShare>, own_worth: Int, gave_none: Bool) {
  live total = shares.sum(share => share.worth)

  <div class="card stack summary">
    <div class="row spread">
      <h2>"Your share is worth {own_worth} of your {@total.with_noun("point", "points")}"</h2>
      <PrivateBadge/>
    </div>
    <p>
      if gave_none { "You gave no points, so each item counts as one. " }
      if shares.all(share => share.worth <= own_worth) {
        "By your points, nobody's share is better than yours."
      } else {
        "Some things can't be split, so a share may be worth more to you than yours. None is ahead by more than its best item."
      }
    </p>
    <ShareChart shares={shares} own_worth={own_worth}/>
  </div>
}

// A share of the division is compared with what the viewer's own is worth, and a holding isn't.
type ShareKind = of_division(own_worth: Int) | holding

view ShareCard(share: HeirShare, valuation: Valuation?, kind: ShareKind) {
  live is_holding = kind is :holding

  <div class="card stack share" class.own={share.is_yours}>
    <div class="row">
      <Avatar name={share.name}/>
      <h3>
        if not share.is_yours { {share.name} } else if @is_holding { "You" } else { "Your share" }
      </h3>
    </div>
    if share.items.is_empty() {
      <p class="muted">
        if @is_holding { "Nothing just now." } else { "Nothing from the division." }
      </p>
    }
    <ul class="list">
      for item in share.items {
        <li>
          <Picture item={item} class="thumb"/>
          <div class="item-name">{item.label}</div>
          if valuation is some(own) {
            <span class="number">{points_for(own.points, item.id)}</span>
          }
        </li>
      }
    </ul>
    if valuation is some(own) {
      valued = value_share(share, own)
      <div class="verdict">
        <p class="row spread"><b>"By your points"</b><b class="number">{valued.worth}</b></p>
        if not share.is_yours and kind is :of_division(own_worth) {
          <p class="muted">{valued.verdict(own_worth)}</p>
        }
      </div>
    }
  </div>
}
