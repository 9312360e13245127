// The offers that someone knows of, and the record of those that have been accepted.
import locale
import extra/data_table/pagination { Pagination }
import ../../src/agreements { Entry, Transfer }
import ../../src/estates
import ../../src/offers { ListedOffer, Proposal }
import ../../src/shares
import ./estate_page { EstatePage }
import ./holdings { Holdings, ItemNames }
import ./offer_card { AcceptDialog, OfferCard }
import ./quoted_name { QuotedName }

const page_size = 20

table Group | title: Str {
  awaiting  | "Awaiting your answer"
  to_anyone | "Offered to any heir"
  own       | "Your open offers"
  ended     | "Offers that have ended"
}

fn group_of(offer: ListedOffer) -> Group {
  if offer.status is not :open { return :ended }
  if offer.proposal.terms.to is :any_heir { return :to_anyone }
  if offer.answers.has(:accepted) { :awaiting } else { :own }
}

view OffersScreen(id: Text) at "/estates/{id}/offers" in EstatePage {
  live estate = await Server.estates.overview(id)
  live outcome = await Server.shares.outcome(id)
  live listed = await Server.offers.list(id)
  live record = await Server.agreements.record(id)
  live holdings = Holdings(@outcome)
  var accepting: Proposal? = none

  <title>"Offers · {@estate.details.name}"</title>
  <div class="row spread">
    <p class="muted">"Heirs can swap or give what they hold, until it has been handed over."</p>
    if @estate.allowed.has(:offer) {
      <a class="button primary" href="/estates/{id}/offers/new">"Make an offer"</a>
    }
  </div>
  for group in [Group.awaiting, :to_anyone, :own] {
    <Offers
      estate_id={id}
      group={group}
      listed={@listed}
      holdings={@holdings}
      on.accept={@accepting = value}
    />
  }
  <Record entries={@record} holdings={@holdings}/>
  <Offers
    estate_id={id}
    group={:ended}
    listed={@listed}
    holdings={@holdings}
    on.accept={@accepting = value}
  />
  if @accepting is some(proposal) {
    <AcceptDialog
      estate_id={id}
      proposal={proposal}
      holdings={@holdings}
      on.close={@accepting = none}
    />
  }
}

// The listed offers that are in this group, if there are any.
view Offers(
  estate_id: Text,
  group: Group,
  listed: List<ListedOffer>,
  holdings: Holdings,
  on.accept: Proposal,
) {
  live in_group = listed.filter(offer => group_of(offer) == group)

  if @in_group.is_empty() { return }
  <div class="stack part group-{group.name}">
    <h2>{group.title}</h2>
    <Paged rows={@in_group} label={group.title}>
      view rows_of(page) {
        <ul class="offers">
          for offer in page {
            <OfferCard
              estate_id={estate_id}
              offer={offer}
              holdings={holdings}
              on.accept={on.accept(offer.proposal)}
            />
          }
        </ul>
      }
    </Paged>
  </div>
}

view Record(entries: List<Entry>, holdings: Holdings) {
  <div class="stack part record">
    <h2>"Accepted offers"</h2>
    if entries.is_empty() { <p class="empty">"No offer has been accepted."</p> }
    <Paged rows={entries} label="Accepted offers">
      view rows_of(page) {
        <ul class="list">
          for entry in page {
            <li>
              <div>
                <Gift transfer={entry.given} holdings={holdings}/>
                <Gift transfer={entry.returned} holdings={holdings}/>
                <small>{locale.moment_date(entry.at)}</small>
              </div>
            </li>
          }
        </ul>
      }
    </Paged>
  </div>
}

view Gift(transfer: Transfer, holdings: Holdings) {
  if transfer.item_ids.is_empty() { return }
  <p>
    <QuotedName text={holdings.heirs[transfer.from_id].name}/>
    " gave "
    <ItemNames holdings={holdings} item_ids={transfer.item_ids}/>
    " to "
    <QuotedName text={holdings.heirs[transfer.to_id].name}/>
    "."
  </p>
}

// A large family's offers can run to thousands, which a phone couldn't draw at once.
view Paged<T: Copy + Equal + Owned>(rows: List<T>, label: Str, rows_of: view(List<T>)) {
  var chosen = 1
  live page_count = rows.size.ceil_div(page_size)
  live number = min(@chosen, @page_count)

  if @page_count > 0 {
    rows_of(rows[(@number - 1) * page_size..min(@number * page_size, rows.size)])
  }
  if @page_count > 1 {
    <Pagination
      page={@number}
      page_count={@page_count}
      label="Pages of {label}"
      on.change={@chosen = value}
    />
  }
}
