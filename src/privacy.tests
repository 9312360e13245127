// privacy.stet proves what the exports return. These compare all that the whole server sends in two
// worlds, as an estate goes through its stages. Only one heir's points differ between the worlds,
// or one offer.
import calls { Seen }
import server/scenarios { TestClient, anonymous, wait }
import server/two_worlds
import server/two_worlds { Worlds }
import ./account { joined, signed_in }
import ./family { Family, divided_trio, undivided_trio, wishing }
import ./main { play }
import ./offers { Proposal }
import ./photos { sample_photo }
import ./state { Answer }

with scenarios

// The heir saves one list in the first world, and another in the second.
fn either(
  edit worlds: Worlds,
  family: Family,
  heir: TestClient,
  one_way: [Int],
  another: [Int],
  outsiders: [TestClient],
) {
  (first, second) = (family.saving(heir, one_way), family.saving(heir, another))
  _ = worlds.secretly_either(
    owner: heir,
    outsiders: outsiders,
    () => heir.post_call(first),
    () => heir.post_call(second),
  )
}

test "no other heir, executor or admin can tell how Ann has spread her points" {
  set_time_limit(5m)
  two_worlds.run(play, worlds => {
    family = wishing()
    family.spend(family.bo, [20, 30, 50])
    outsiders = [copy family.bo, copy family.erin, signed_in("admin"), anonymous()]
    either(edit worlds, family, family.ann, [100, 0, 0], [1, 33, 66], outsiders)
  })
}

test "nobody can tell whether Ann has started her list" {
  set_time_limit(5m)
  two_worlds.run(play, worlds => {
    family = wishing()
    family.spend(family.bo, [20, 30, 49])
    saving = family.saving(family.ann, [20, 30, 49])
    _ = worlds.secretly(
      owner: family.ann,
      outsiders: [family.bo, family.erin],
      () => family.ann.post_call(saving),
    )
  })
}

test "the executor can't find Ann's points by taking items out during a pause" {
  set_time_limit(5m)
  is_reopened = each(false, true)
  two_worlds.run(play, worlds => {
    family = wishing()
    either(edit worlds, family, family.ann, [50, 50, 0], [0, 0, 100], [family.bo, family.erin])
    family.pause()
    family.leave_in_will("Piano", "Bo")
    family.remove_item("Clock")

    // The test can't make up an upload, so both outsiders try one here.
    upload = Server.photos.set(family.estate_id, family.item("Quilt").id, sample_photo())
    expect family.bo.send(upload) fails e and e.kind is :forbidden
    family.erin.send(upload)
    if is_reopened { family.open_wishes() }
  })
}

test "an heir who takes Ann's place finds nothing of her points" {
  set_time_limit(5m)
  two_worlds.run(play, worlds => {
    (family, cy) = (wishing(), joined("cy"))
    either(edit worlds, family, family.ann, [100, 0, 0], [0, 9, 91], [family.bo, family.erin, cy])

    // Ann has to see a difference while she still can, or the test would show nothing.
    _ = family.points_of(family.ann)
    family.pause()
    family.replace_heir("Ann", "cy")
    family.open_wishes()
  })
}

// The shares themselves depend on the points, so these two lists are ones that give the same
// shares. Ann picks her items in a different order in each.
test "a division tells the others nothing about Ann's points but who gets what" {
  set_time_limit(5m)
  two_worlds.run(play, worlds => {
    family = wishing()
    family.spend(family.bo, [100, 0, 0])
    either(edit worlds, family, family.ann, [10, 60, 30], [0, 1, 99], [family.bo, family.erin])
    family.close()
  })
}

// Bo gets the piano either way. Ann gets the rest, which she picks in a different order.
test "a late closing doesn't tell whether Ann gave any points" {
  set_time_limit(5m)
  two_worlds.run(play, worlds => {
    family = wishing()
    family.spend(family.bo, [98, 1, 1])
    either(edit worlds, family, family.ann, [0, 0, 0], [0, 2, 7], [family.bo, family.erin])
    wait(96h)
    family.close()
    expect family.shares() == ["Ann: Clock Quilt", "Bo: Piano"]
  })
}

// Ann gets the quilt either way: by her point on it, or as the first leftover.
test "nothing tells which belongings were leftovers" {
  set_time_limit(5m)
  two_worlds.run(play, worlds => {
    family = wishing()
    family.spend(family.bo, [100, 0, 0])
    either(edit worlds, family, family.ann, [0, 99, 1], [0, 100, 0], [family.bo, family.erin])
    family.close()
    expect family.shares() == ["Ann: Clock Quilt", "Bo: Piano"]
  })
}

// ## Offers

// The offer is left open, or ends in one of three ways. What's public goes on around it.
test "nobody else can tell that Ann has made Bo an offer" {
  set_time_limit(15m)
  (is_ticked, ending) =
    each<(Bool, Answer?)>((false, none), (true, none), (false, :declined), (false, :withdrawn))
  two_worlds.run(play, worlds => {
    trio = divided_trio()
    terms = trio.terms("Bo", "Clock", "Vase")
    secret = Seen.of(Proposal { maker_id: trio.ids["Ann"], number: 0, terms })
    _ = worlds.secretly(
      owner: trio.ann,
      outsiders: [trio.cy, trio.erin],
      () => trio.ann.post_call(Server.offers.make(trio.estate_id, terms)),
    )

    for outsider in [trio.cy, trio.erin] { expect trio.accept(outsider, secret) fails _ }
    if ending is some(:declined) {
      _ = trio.bo.post_call(Server.offers.decline(trio.estate_id, secret))
    }

    if ending is some(:withdrawn) {
      _ = trio.ann.post_call(Server.offers.withdraw(trio.estate_id, secret))
    }

    if is_ticked { trio.erin.send(trio.ticking("Vase")) }
    _ = trio.offer(trio.ann, "anyone", "Clock")
    _ = trio.offer(trio.ann, "Cy", "Clock")
    _ = trio.offer(trio.cy, "Ann", "Lamp", "Clock")
    trio.accept(trio.bo, trio.offer(trio.ann, "Bo", "Piano"))
  })
}

test "offers tell the others nothing of Cy's points" {
  set_time_limit(5m)
  two_worlds.run(play, worlds => {
    trio = undivided_trio()
    outsiders = [copy trio.ann, copy trio.bo, copy trio.erin]
    either(edit worlds, trio, trio.cy, [15, 15, 15, 15, 20, 20], [0, 0, 0, 0, 50, 50], outsiders)
    trio.close()
    trio.accept(trio.bo, trio.offer(trio.ann, "Bo", "Piano Clock"))
    trio.accept(trio.cy, trio.offer(trio.bo, "Cy", "Quilt", "Lamp"))
    _ = trio.offer(trio.cy, "anyone", "Desk")
    _ = trio.offer(trio.bo, "Cy", "Piano", "Desk")
  })
}
