// A bar for each share, as long as it's worth to the viewer, with a piece for each item.
import ./comparison { ValuedShare }

pub view ShareChart(shares: List<ValuedShare>, own_worth: Int) {
  live longest = max(1, shares.map(share => share.worth).max() else 0)

  <div class="chart">
    for share in shares {
      <Bar share={share} own_worth={own_worth} longest={@longest}/>
    }
  </div>
  <ul class="legend" aria-hidden="true">
    <li><i class="piece yours"></i>"Your share"</li>
    <li><i class="piece"></i>"Another's share"</li>
    if shares.any(share => share.worth > own_worth) {
      <li><i class="piece set-aside"></i>"Its best item, set aside"</li>
    }
  </ul>
}

// The best item comes last, so that whatever sticks out past the viewer's line is that item alone.
view Bar(share: ValuedShare, own_worth: Int, longest: Int) {
  live set_aside_id = share.set_aside(own_worth)?.id

  <span class="who">
    if share.is_yours { <b>"You"</b> } else { {share.name} }
  </span>
  <div class="bar" aria-hidden="true">
    for item in share.items.reversed() if item.points > 0 {
      <span
        class="piece"
        class.yours={share.is_yours}
        class.set-aside={@set_aside_id == item.id}
        style.width="{percent(item.points, longest)}%"
        title="{item.label}: {item.points}"
      >
        // A narrow piece has no room for a label.
        if item.points * 10 >= longest { <span>{item.label}</span> }
      </span>
    }
    <span class="own-line" style.inset-inline-start="{percent(own_worth, longest)}%"></span>
  </div>
  <b class="number">{share.worth}</b>
}

fn percent(part: Int, whole: Int) -> F64 { F64(part * 10_000 / whole) / 100.0 }
