// One offer, with the answers that the viewer can give.
import calls
import locale
import widgets/dialog
import ../../src/agreements
import ../../src/offers { ListedOffer, Proposal, Status }
import ./holdings { Holdings, ItemNames, WorthChange }
import ./picture { Picture }
import ./quoted_name { QuotedName }

table status_label(status: Status) -> Str {
  :open                 => "Open"
  :lapsed               => "Lapsed"
  :answered(:accepted)  => "Accepted"
  :answered(:declined)  => "Declined"
  :answered(:withdrawn) => "Withdrawn"
}

pub view OfferCard(estate_id: Text, offer: ListedOffer, holdings: Holdings, on.accept) {
  live terms = offer.proposal.terms
  live maker_id = offer.proposal.maker_id

  <li class="card stack offer">
    <div class="row spread">
      <h3>
        <Who heir_id={@maker_id} holdings={holdings} you="You"/>
        " to "
        if @terms.to is :heir(id) {
          <Who heir_id={id} holdings={holdings} you="you"/>
        } else {
          "any heir"
        }
      </h3>
      <small class="muted">{locale.moment_date(offer.made_at)}</small>
      <span class="badge" class.success={offer.status is :open}>{status_label(offer.status)}</span>
    </div>
    <div class="sides">
      <Side giver_id={@maker_id} item_ids={@terms.gives} holdings={holdings}/>
      if @terms.to is :heir(id) {
        <Side giver_id={id} item_ids={@terms.asks} holdings={holdings}/>
      }
    </div>
    if offer.status is :lapsed {
      <p class="muted">"Something in it changed hands or was ticked off."</p>
    }
    if offer.answers.has(:accepted) {
      <WorthChange holdings={holdings} lost={@terms.asks} gained={@terms.gives}/>
    }
    if not offer.answers.is_empty() {
      <Buttons estate_id={estate_id} offer={offer} on.accept={on.accept()}/>
    }
  </li>
}

view Who(heir_id: Text, holdings: Holdings, you: Str) {
  if holdings.own_id == heir_id { {you} } else { <QuotedName text={holdings.heirs[heir_id].name}/> }
}

view Side(giver_id: Text, item_ids: List<Text>, holdings: Holdings) {
  <div>
    <h4>
      <Who heir_id={giver_id} holdings={holdings} you="You"/>
      if holdings.own_id == giver_id { " give" } else { " gives" }
      if item_ids.is_empty() { " nothing" }
    </h4>
    <ul class="list">
      for id in item_ids {
        item = holdings.items[id]
        <li>
          <Picture item={item} class="thumb"/><div class="item-name">{item.label}</div>
        </li>
      }
    </ul>
  </div>
}

view Buttons(estate_id: Text, offer: ListedOffer, on.accept) {
  live decision = calls.deciding_on(offer.proposal)

  fn decline() {
    detail = "You can't accept it afterward."
    if await dialog.confirm("Decline this offer?", detail: detail, accept: "Yes, decline") {
      await Server.offers.decline(estate_id, @decision.seen)
    }
  }

  <div class="row answers">
    if offer.answers.has(:accepted) {
      <button class="primary" on.click={on.accept()}>"Accept"</button>
    }
    if offer.answers.has(:declined) { <button on.click={await decline()}>"Decline"</button> }
    if offer.answers.has(:withdrawn) {
      <button on.click={await Server.offers.withdraw(estate_id, @decision.seen)}>"Withdraw"</button>
    }
  </div>
}

// The screen draws this, and not the card, so that an heir who is beaten to an offer while they're
// confirming is told why.
pub view AcceptDialog(estate_id: Text, proposal: Proposal, holdings: Holdings, on.close) {
  live decision = calls.deciding_on(proposal)
  live terms = proposal.terms

  <dialog.Dialog aria-label="Accept this offer?" on.close={on.close()}>
    <form
      on.submit={
        await Server.agreements.accept(estate_id, @decision.seen)
        await on.close()
      }
    >
      <hgroup>
        <h2>"Accept this offer?"</h2>
        <p>"It's final, and the executor and every heir will see it."</p>
      </hgroup>
      <p class="terms">
        "You get " <ItemNames holdings={holdings} item_ids={@terms.gives}/>
        ", and give " <ItemNames holdings={holdings} item_ids={@terms.asks}/> "."
      </p>
      <WorthChange holdings={holdings} lost={@terms.asks} gained={@terms.gives}/>
      <footer>
        <button type="button" on.click={on.close()}>"Cancel"</button>
        <button class="primary">"Yes, accept"</button>
      </footer>
    </form>
  </dialog.Dialog>
}
