// Making, declining and withdrawing offers. agreements.tests has those that are accepted.
import server/scenarios { TestClient, checkpoint, wait }
import ./account { joined }
import ./family { Family, divided_trio, preparing, undivided_trio }
import ./main { play }
import ./agreements

with scenarios

test "an offer to a named heir is shown to its two heirs alone" {
  play(() => {
    trio = divided_trio()
    expect trio.shares() == ["Ann: Piano Clock", "Bo: Quilt Vase", "Cy: Lamp Desk"]
    _ = trio.offer(trio.ann, "Bo", "Clock", "Quilt Vase")
    wait(1s)
    _ = trio.offer(trio.bo, "Cy", "", "Desk")
    (first, second) = ("Ann to Bo: Clock for Quilt Vase (open)", "Bo to Cy:  for Desk (open)")
    expect trio.offers_shown(trio.ann) == [first] and trio.offers_shown(trio.cy) == [second]
    expect trio.offers_shown(trio.bo) == [second, first] and trio.offers_shown(trio.erin).is_empty()
  })
}

test "everyone sees an offer to any heir, which can't be declined or made twice" {
  play(() => {
    trio = divided_trio()
    desk = trio.offer(trio.cy, "anyone", "Desk")
    for person in [trio.erin, trio.ann, trio.bo, trio.cy] {
      expect trio.offers_shown(person) == ["Cy to anyone: Desk (open)"]
      expect trio.decline(person, desk) fails e and e.kind is :forbidden
    }

    expect trio.cy.send(trio.offering("anyone", "Desk")) fails e
      and e.message == "You've already offered that to any heir."
    expect trio.withdraw(trio.ann, desk) fails e and e.kind is :forbidden
    trio.withdraw(trio.cy, desk)
    expect trio.offers_shown(trio.cy) == ["Cy to anyone: Desk (withdrawn)"]
    expect trio.offers_shown(trio.ann).is_empty() and trio.offers_shown(trio.erin).is_empty()
    trio.cy.send(trio.offering("anyone", "Desk"))
  })
}

fn Family.refusal(self, maker: TestClient, to: Str, gives: Str, asks: Str = "") -> Text {
  maker.send(@offering(to, gives, asks)) catch e { return e.message }
  "It was made."
}

test "an offer that isn't allowed is refused, and sends no mail" {
  play(() => {
    trio = undivided_trio()
    ann = trio.ann
    expect trio.refusal(ann, "Bo", "Clock") == "Offers can be made only after the division."
    trio.close()
    wait(1m)
    since = checkpoint()
    expect trio.refusal(ann, "Bo", "") == "Choose something to give or to ask for."
    expect trio.refusal(ann, "Ann", "Clock") == "You can't make an offer to yourself."
    expect trio.refusal(ann, "Piano", "Clock") == "There's no such heir."
    expect trio.refusal(ann, "Bo", "Cy") == "That's no longer on the list."
    expect trio.refusal(ann, "Bo", "Ring") == "The will assigns “Ring”, so it can't be in an offer."
    expect trio.refusal(trio.bo, "Ann", "", "Ring").starts_with("The will assigns")
    expect trio.refusal(ann, "Bo", "Quilt") == "Ann doesn't hold “Quilt”."
    expect trio.refusal(ann, "Bo", "Clock", "Lamp") == "Bo doesn't hold “Lamp”."
    expect trio.refusal(ann, "Bo", "Clock Clock") == "An offer can name each belonging only once."
    for (gives, asks) in [("Piano Clock", ""), ("Clock", "Vase"), ("", "Vase")] {
      expect trio.refusal(ann, "anyone", gives, asks)
        == "An offer to any heir is of one belonging, for nothing."
    }

    // A blank id mustn't pass for any heir.
    blank = Terms { ..trio.terms("Bo", "Piano Clock"), to: :heir("") }
    expect ann.send(Server.offers.make(trio.estate_id, blank)) fails e and e.kind is :not_found
    expect trio.refusal(trio.erin, "Bo", "", "Vase") == "Only an heir can make or answer an offer."
    wait(1m)
    expect since.outgoing_calls("MAIL").is_empty() and trio.offers_shown(ann).is_empty()
  })
}

// What each way of answering is refused with.
fn Family.refusals(self, person: TestClient, offer: Seen<Proposal>) -> List<(Int, Text)> {
  [
    Server.agreements.accept(@estate_id, offer),
    Server.offers.decline(@estate_id, offer),
    Server.offers.withdraw(@estate_id, offer),
  ].map(call => {
    reply = person.post_call(call)
    expect reply.status() >= 400
    (reply.status(), Text(reply.body))
  })
}

test "only the named heir answers an offer, and others can't tell that it's there" {
  play(() => {
    (trio, stranger) = (divided_trio(), joined("mal"))
    outsiders = [copy trio.cy, copy trio.erin, copy stranger]
    clock =
      Seen.of(Proposal { maker_id: trio.ids["Ann"], number: 0, terms: trio.terms("Bo", "Clock") })
    without_it = outsiders.map(person => trio.refusals(person, clock))
    expect trio.offer(trio.ann, "Bo", "Clock").value == clock.value
    expect outsiders.map(person => trio.refusals(person, clock)) == without_it
    expect trio.decline(stranger, clock) fails e and e.message.starts_with("There's no such estate")
    expect trio.decline(trio.ann, clock) fails e and e.kind is :forbidden
    expect trio.withdraw(trio.bo, clock) fails e and e.kind is :forbidden

    trio.decline(trio.bo, clock)
    expect trio.withdraw(trio.ann, clock) fails e and e.message == "That offer has been declined."
    expect outsiders.map(person => trio.refusals(person, clock)) == without_it
    for heir in [trio.ann, trio.bo] {
      expect trio.offers_shown(heir) == ["Ann to Bo: Clock (declined)"]
    }
  })
}

test "a tick makes an offer lapse for good, and nothing that's ticked can be offered" {
  play(() => {
    trio = divided_trio()
    offer = trio.offer(trio.ann, "Bo", "Clock", "Vase")
    _ = trio.offer(trio.cy, "anyone", "Desk")
    trio.erin.send(trio.ticking("Desk", is_done: false))
    trio.erin.send(trio.ticking("Vase"))
    expect trio.refusal(trio.ann, "Bo", "Clock", "Vase")
      == "“Vase” has been handed over, so it can't be in an offer."
    trio.erin.send(trio.ticking("Vase", is_done: false))
    expect trio.offers_shown(trio.bo).sorted()
      == ["Ann to Bo: Clock for Vase (lapsed)", "Cy to anyone: Desk (open)"]
    expect trio.decline(trio.bo, offer) fails e and e.message.starts_with("That offer has lapsed")
    expect trio.refusal(trio.ann, "Bo", "Clock", "Vase") == "It was made."
  })
}

test "an heir can make 20 offers to named heirs in any 24 hours" {
  play(() => {
    trio = divided_trio()
    for _ in 1..=20 {
      offer = trio.offer(trio.ann, "Bo", "Clock")
      trio.withdraw(trio.ann, offer)
      expect trio.accept(trio.bo, offer) fails e and e.message == "That offer has been withdrawn."
      wait(2m)
    }

    limit = "You can make up to 20 offers to a named heir in any 24 hours. Try again later."
    expect trio.refusal(trio.ann, "Cy", "Clock") == limit
    trio.ann.send(trio.offering("anyone", "Clock"))
    trio.accept(trio.ann, trio.offer(trio.bo, "Ann", "Vase"))

    // Midnight frees none of them, and each is freed 24 hours after it was made.
    wait(23h + 19m)
    expect trio.refusal(trio.ann, "Bo", "Clock") == limit
    wait(2m)
    trio.ann.send(trio.offering("Bo", "Clock"))
    expect trio.refusal(trio.ann, "Bo", "Clock") == limit
  })
}

test "an offer can have 10 belongings on each side, but not 11" {
  play(() => {
    family = preparing(items: List.filled_by(22, number => "Thing{number}").join(" "))
    family.open_wishes()
    wait(96h)
    family.close()
    [anns, bos] = family.shares().map(share => share.words().list()[1..].map(name => Text(name)))
      else panic("there are two heirs")
    for (gives, asks) in [(11, 0), (0, 11), (11, 10), (10, 11)] {
      expect family.refusal(family.ann, "Bo", anns[..gives].join(" "), bos[..asks].join(" "))
        == "An offer can give up to 10 belongings, and ask for up to 10."
    }

    (given, asked) = (anns[..10].join(" "), bos[..10].join(" "))
    family.accept(family.bo, family.offer(family.ann, "Bo", given, asked))
    expect family.record_shown(family.erin) == ["Ann gave Bo {given}, and Bo gave Ann {asked}"]
  })
}

test "an heir can make 300 offers in an estate" {
  set_time_limit(2m)
  play(() => {
    trio = divided_trio()
    terms = trio.terms("anyone", "Clock")
    for number in 0..299 {
      trio.ann.send(Server.offers.make(trio.estate_id, terms))
      trio.withdraw(trio.ann, Seen.of(Proposal { maker_id: trio.ids["Ann"], number, terms }))
    }

    trio.ann.send(trio.offering("Bo", "Clock"))
    wait(48h)
    for to in ["Bo", "anyone"] {
      expect trio.refusal(trio.ann, to, "Piano")
        == "An heir can make up to 300 offers in an estate, and you have."
    }

    trio.accept(trio.ann, trio.offer(trio.bo, "Ann", "Vase"))
  })
}
