import calls { Seen }
import server/access_test { Customer }
import server/request_search
import server/scenarios { TestClient, anonymous }
import server/two_worlds
import ./account { joined, signed_in }
import ./belongings
import ./closing
import ./corrections
import ./estates
import ./family { Family, divided }
import ./handover
import ./main { play }
import ./offers { Proposal, Terms }
import ./people { invited }
import ./photos { sample_photo }
import ./shares
import ./stages
import ./visits
import ./wishes
import ./agreements

// This fails if a user can see or change what's another's, or use what's only for staff. It finds
// each export by itself.
test "each route keeps users apart" with scenarios {
  set_time_limit(5m)
  access_test.run(play, set_up_users, [
    :shared("/_calls/account/join"),
    :shared("/_calls/reset/*"),
  ])
}

// The first test lets staff see everything, but an estate is closed to them too.
test "neither a stranger nor the site's admin can read any of an estate" with scenarios {
  play(() => {
    (id, outsider) = (divided().estate_id, each(joined("mal"), signed_in("admin")))
    expect outsider.send(Server.estates.overview(id)) fails e and e.kind is :not_found
    expect outsider.send(Server.belongings.list(id)) fails e and e.kind is :not_found
    expect outsider.send(Server.wishes.mine(id)) fails e and e.kind is :not_found
    expect outsider.send(Server.closing.readiness(id)) fails e and e.kind is :not_found
    expect outsider.send(Server.corrections.record(id)) fails e and e.kind is :not_found
    expect outsider.send(Server.shares.outcome(id)) fails e and e.kind is :not_found
    expect outsider.send(Server.handover.checklist(id)) fails e and e.kind is :not_found
    expect outsider.send(Server.offers.list(id)) fails e and e.kind is :not_found
    expect outsider.send(Server.offers.awaiting(id)) fails e and e.kind is :not_found
    expect outsider.send(Server.agreements.record(id)) fails e and e.kind is :not_found
  })
}

// Each seed takes some thirty seconds. For a longer search, make it a `request_search.Seed`
// parameter.
test "no request breaks a rule or gets a 500" with scenarios {
  set_time_limit(20m)
  request_search.run(play, each(0, 1, 2, 3), set_up_users)
}

// The first test lets a `:shared` route send anything. This one plays a scene twice, changing only
// a secret, and fails if any route then sends an outsider something different.
test "only staff can tell what a member's email address is" with scenarios {
  set_time_limit(5m)
  two_worlds.run(play, worlds => {
    (admin, (bo, _)) = (signed_in("admin"), invited("bo"))
    _ = worlds.secretly_either(
      owner: admin,
      outsiders: [bo, anonymous()],
      () => admin.post_call(Server.people.invite("Ann", "ann@example.com", :member)),
      () => admin.post_call(Server.people.invite("Ann", "amy@example.com", :member)),
    )
  })
}

// List what a lower role may use after `except`, so that a route that's added later is refused too.
const only_for_admins = """
  /_calls/people/* except /_calls/people/list /_calls/people/invite /_calls/people/withdraw
  /_calls/people/set_disabled
  """

// This is called for each of two users, on one server. If the test can't make an export work, it
// prints a line to add here, and a release waits for that.
fn set_up_users(name: Str) -> Customer {
  (user, signed_out, admin) = (joined(name), joined("old-{name}"), signed_in("admin"))
  expect signed_out.post("/_calls/sign_out", "").status() == 204
  ((clerk, _), (leaver, leaver_id)) =
    (invited("clerk-{name}", :staff), invited("left-{name}", :staff))
  cousin = joined("cousin-{name}")
  set_up_estate(user, cousin, name)
  Customer {
    people: [user, cousin],
    staff: [copy admin, copy clerk],  // They may see every user's data.
    staff_only: ["/_calls/people/*"],
    refused: [(signed_out, "/_calls/account/my_name"), (clerk, only_for_admins)],
    leavers: [(leaver, admin.new_call(Server.people.set_disabled(leaver_id, true)))],
  }
}

// The test can't guess its way to these calls, so this takes an estate through each of them.
fn set_up_estate(executor: TestClient, cousin: TestClient, name: Str) {
  family = Family("{name}'s estate", executor, executor, cousin, anonymous())
  id = family.estate_id
  family.add_item("{name}'s piano")
  family.add_item("{name}'s ring")
  family.leave_in_will("{name}'s ring", "{name}'s friend")
  piano = family.item("{name}'s piano").id
  executor.send(Server.photos.set(id, piano, sample_photo()))
  executor.send(Server.photos.remove(id, piano, Seen.of(family.item("{name}'s piano").photo_id)))
  executor.send(Server.photos.set(id, piano, sample_photo()))
  family.add_item("{name}'s mistake")
  family.remove_item("{name}'s mistake")
  family.add_heir("mistake-{name}")
  family.remove_heir("mistake-{name}")
  family.add_heir(name)
  family.add_heir("cousin-{name}")

  family.open_wishes()
  family.pause()
  family.rename_item("{name}'s piano", "{name}'s organ")
  family.open_wishes()
  executor.send(Server.stages.postpone(id, Clock.now() + 200h))
  for heir in [copy executor, cousin] { family.spend(heir, [100]) }
  family.close()
  set_up_offers(id, piano, executor, cousin)
  executor.send(family.ticking("{name}'s organ"))

  // A second estate is left waiting for its heirs.
  waiting = family.another_estate("{name}'s other")
  waiting.add_item("{name}'s clock")
  for heir in ["{name}", "cousin-{name}"] { waiting.add_heir(heir) }
  waiting.open_wishes()
  executor.send(Server.visits.note(waiting.estate_id))
}

// The executor makes, withdraws, declines and accepts an offer. Lots decide who holds the item.
fn set_up_offers(id: Text, item_id: Text, executor: TestClient, cousin: TestClient) {
  executor.send(Server.offers.withdraw(id, offer_either_way(id, item_id, executor)))
  executor.send(Server.offers.decline(id, offer_either_way(id, item_id, cousin)))
  executor.send(Server.agreements.accept(id, offer_either_way(id, item_id, cousin)))
}

fn offer_either_way(id: Text, item_id: Text, maker: TestClient) -> Seen<Proposal> {
  shares = maker.send(Server.shares.outcome(id)).shares
  other = shares.first_where(share => not share.is_yours) else panic("there are two heirs")
  asking = Terms { to: :heir(other.heir_id), gives: [], asks: [item_id] }
  terms = if other.items.is_empty() {
    Terms { ..asking, gives: [item_id], asks: [] }
  } else {
    asking
  }

  maker.send(Server.offers.make(id, terms))
  open = maker.send(Server.offers.list(id)).first_where(listed => listed.status is :open)
  Seen.of(open?.proposal else panic("it was made"))
}
