// The form on which an heir makes an offer.
import router
import text_search
import widgets/combobox { MultiSelect, Option }
import ../../share/offer_limits { max_per_side }
import ../../src/estates
import ../../src/handover { Entry }
import ../../src/offer_ids { Recipient }
import ../../src/offers { Terms }
import ../../src/shares { HeirShare }
import ./estate_page { EstatePage }
import ./holdings { Holdings, WorthChange }

view NewOfferScreen(id: Text) at "/estates/{id}/offers/new" in EstatePage {
  live estate = await Server.estates.overview(id)
  live outcome = await Server.shares.outcome(id)
  live entries = await Server.handover.checklist(id)

  <title>"Make an offer · {@estate.details.name}"</title>
  if @estate.allowed.has(:offer) {
    <OfferForm
      estate_id={id}
      holdings={Holdings(@outcome)}
      free={@entries.filter(entry => entry.handed_over_at is none)}
    />
  } else {
    <p class="empty">"Only an heir can make an offer."</p>
  }
}

// `free` has the belongings that haven't been ticked off. If a chosen one moves meanwhile, it stays
// chosen and the server refuses it, since dropping it would change the offer unnoticed.
view OfferForm(estate_id: Text, holdings: Holdings, free: List<Entry>) {
  // A select can't hold a Recipient, so it holds a place in this list. The heirs never change.
  live recipients = holdings.heirs.keys().map(id => Recipient.heir(id)) + [Recipient.any_heir]
  var place: Int? = none
  var gives = List<Text>()
  var asks = List<Text>()
  live recipient = @place.map(at => copy @recipients[at])
  live named: HeirShare? = if @recipient is some(:heir(id)) { holdings.heirs[id] } else { none }

  fn make() {
    to = @recipient else return
    await Server.offers.make(estate_id, Terms { to, gives: @gives, asks: @asks })
    router.return_to("/estates/{estate_id}/offers")
  }

  <form class="card offer-form" data-never-store="" on.submit={await make()}>
    <h2>"Make an offer"</h2>
    <label>
      "To"
      <select
        required
        value={@place}
        on.change={
          @place = value
          @asks = []
        }
      >
        <option value="">"Choose an heir"</option>
        for at, to in @recipients key at {
          if to is :heir(id) and holdings.own_id == id { continue }
          <option value={at}>
            if to is :heir(id) {
              {holdings.heirs[id].name}
            } else {
              "Any heir: the first to accept"
            }
          </option>
        }
      </select>
    </label>
    <Picker
      id="gives"
      label="You give"
      hint={
        if @recipient is some(:any_heir) {
          "One belonging, for nothing."
        } else {
          "Up to {max_per_side}, or nothing."
        }
      }
      held={free.filter(entry => entry.holder_id == holdings.own_id)}
      chosen={edit @gives}
      holdings={holdings}
    />
    if @named is some(heir) {
      <Picker
        id="asks"
        label="You ask for"
        hint="Up to {max_per_side}, or nothing."
        held={free.filter(entry => entry.holder_id == heir.heir_id)}
        chosen={edit @asks}
        holdings={holdings}
      />
    }
    <WorthChange holdings={holdings} lost={@gives} gained={@asks}/>
    <p class="muted">
      if @named is some(heir) {
        "{heir.name} will be emailed, and nobody else will know unless it's accepted. "
      } else if @recipient is some(:any_heir) {
        "The executor and every heir will see it, but nobody will be emailed. "
      }
      "You can withdraw an offer until it's accepted, and then it's final."
    </p>
    <footer>
      <button type="button" on.click={router.return_to("/estates/{estate_id}/offers")}>
        "Cancel"
      </button>
      <button class="primary" disabled={@gives.is_empty() and @asks.is_empty()}>
        "Make the offer"
      </button>
    </footer>
  </form>
}

// The belongings are in the order of the list, and never in that of anyone's points.
view Picker(
  id: HtmlName,
  label: Str,
  hint: Str,
  held: List<Entry>,
  edit chosen: List<Text>,
  holdings: Holdings,
) {
  var search = ""
  live options = held
    .map(entry => option_for(holdings, entry.item.id))
    .filter(option => text_search.contains(option.label, @search))

  <div class="picker">
    <label for={id}>{label}</label>
    // Enter picks a belonging, and mustn't also send the offer when the list is closed.
    <MultiSelect
      id={id}
      placeholder="Choose a belonging"
      chosen={@chosen.map(item_id => option_for(holdings, item_id))}
      options={@options}
      no_options="Nothing to choose."
      on.keydown.enter={event.prevent_default()}
      on.search={@search = value}
      on.change={@chosen = value.map(option => copy option.value)}
    >
      // A label tells two of a name apart only by a number, so the note says which is which.
      view row(option) {
        <span class="choice">
          <span>{option.label}</span>
          <small class="muted">{holdings.items[option.value].description.note}</small>
        </span>
      }
    </MultiSelect>
    <small class="muted">{hint}</small>
  </div>
}

fn option_for(holdings: Holdings, item_id: Text) -> Option {
  Option { value: item_id, label: holdings.items[item_id].label }
}
