// Making, declining and withdrawing offers. agreements.tests has those that are accepted.
import test_tabs { BrowserTab, css }
import server/scenarios { TestClient, becomes_true, checkpoint, wait }
import ./account { joined }
import ./family { Family, divided_trio, preparing, undivided_trio }
import ./main { play }
import ./agreements

with scenarios

test "an offer to a named heir is shown to its two heirs alone" {
  play(() => {
    trio = divided_trio()
    expect trio.shares() == ["Ann: Piano Clock", "Bo: Quilt Vase", "Cy: Lamp Desk"]
    _ = trio.offer(trio.ann, "Bo", "Clock", "Quilt Vase")
    wait(1s)
    _ = trio.offer(trio.bo, "Cy", "", "Desk")
    (first, second) = ("Ann to Bo: Clock for Quilt Vase (open)", "Bo to Cy:  for Desk (open)")
    expect trio.offers_shown(trio.ann) == [first] and trio.offers_shown(trio.cy) == [second]
    expect trio.offers_shown(trio.bo) == [second, first] and trio.offers_shown(trio.erin).is_empty()
  })
}

test "everyone sees an offer to any heir, which can't be declined or made twice" {
  play(() => {
    trio = divided_trio()
    desk = trio.offer(trio.cy, "anyone", "Desk")
    for person in [trio.erin, trio.ann, trio.bo, trio.cy] {
      expect trio.offers_shown(person) == ["Cy to anyone: Desk (open)"]
      expect trio.decline(person, desk) fails e and e.kind is :forbidden
    }

    expect trio.cy.send(trio.offering("anyone", "Desk")) fails e
      and e.message == "You've already offered that to any heir."
    expect trio.withdraw(trio.ann, desk) fails e and e.kind is :forbidden
    trio.withdraw(trio.cy, desk)
    expect trio.offers_shown(trio.cy) == ["Cy to anyone: Desk (withdrawn)"]
    expect trio.offers_shown(trio.ann).is_empty() and trio.offers_shown(trio.erin).is_empty()
    trio.cy.send(trio.offering("anyone", "Desk"))
  })
}

fn Family.refusal(self, maker: TestClient, to: Str, gives: Str, asks: Str = "") -> Text {
  maker.send(@offering(to, gives, asks)) catch e { return e.message }
  "It was made."
}

test "an offer that isn't allowed is refused, and sends no mail" {
  play(() => {
    trio = undivided_trio()
    ann = trio.ann
    expect trio.refusal(ann, "Bo", "Clock") == "Offers can be made only after the division."
    trio.close()
    wait(1m)
    since = checkpoint()
    expect trio.refusal(ann, "Bo", "") == "Choose something to give or to ask for."
    expect trio.refusal(ann, "Ann", "Clock") == "You can't make an offer to yourself."
    expect trio.refusal(ann, "Piano", "Clock") == "There's no such heir."
    expect trio.refusal(ann, "Bo", "Cy") == "That's no longer on the list."
    expect trio.refusal(ann, "Bo", "Ring") == "The will assigns “Ring”, so it can't be in an offer."
    expect trio.refusal(trio.bo, "Ann", "", "Ring").starts_with("The will assigns")
    expect trio.refusal(ann, "Bo", "Quilt") == "Ann doesn't hold “Quilt”."
    expect trio.refusal(ann, "Bo", "Clock", "Lamp") == "Bo doesn't hold “Lamp”."
    expect trio.refusal(ann, "Bo", "Clock Clock") == "An offer can name each belonging only once."
    for (gives, asks) in [("Piano Clock", ""), ("Clock", "Vase"), ("", "Vase")] {
      expect trio.refusal(ann, "anyone", gives, asks)
        == "An offer to any heir is of one belonging, for nothing."
    }

    // A blank id mustn't pass for any heir.
    blank = Terms { ..trio.terms("Bo", "Piano Clock"), to: :heir("") }
    expect ann.send(Server.offers.make(trio.estate_id, blank)) fails e and e.kind is :not_found
    expect trio.refusal(trio.erin, "Bo", "", "Vase") == "Only an heir can make or answer an offer."
    wait(1m)
    expect since.outgoing_calls("MAIL").is_empty() and trio.offers_shown(ann).is_empty()
  })
}

// What each way of answering is refused with.
fn Family.refusals(self, person: TestClient, offer: Seen<Proposal>) -> List<(Int, Text)> {
  [
    Server.agreements.accept(@estate_id, offer),
    Server.offers.decline(@estate_id, offer),
    Server.offers.withdraw(@estate_id, offer),
  ].map(call => {
    reply = person.post_call(call)
    expect reply.status() >= 400
    (reply.status(), Text(reply.body))
  })
}

test "only the named heir answers an offer, and others can't tell that it's there" {
  play(() => {
    (trio, stranger) = (divided_trio(), joined("mal"))
    outsiders = [copy trio.cy, copy trio.erin, copy stranger]
    clock =
      Seen.of(Proposal { maker_id: trio.ids["Ann"], number: 0, terms: trio.terms("Bo", "Clock") })
    without_it = outsiders.map(person => trio.refusals(person, clock))
    expect trio.offer(trio.ann, "Bo", "Clock").value == clock.value
    expect outsiders.map(person => trio.refusals(person, clock)) == without_it
    expect trio.decline(stranger, clock) fails e and e.message.starts_with("There's no such estate")
    expect trio.decline(trio.ann, clock) fails e and e.kind is :forbidden
    expect trio.withdraw(trio.bo, clock) fails e and e.kind is :forbidden

    trio.decline(trio.bo, clock)
    expect trio.withdraw(trio.ann, clock) fails e and e.message == "That offer has been declined."
    expect outsiders.map(person => trio.refusals(person, clock)) == without_it
    for heir in [trio.ann, trio.bo] {
      expect trio.offers_shown(heir) == ["Ann to Bo: Clock (declined)"]
    }
  })
}

test "a blank id doesn't pass for any heir in an answer either" {
  play(() => {
    trio = divided_trio()
    desk = trio.offer(trio.cy, "anyone", "Desk").value
    blank = Seen.of(Proposal { ..desk, terms: Terms { ..desk.terms, to: :heir("") } })
    expect trio.accept(trio.ann, blank) fails e and e.code == "changed_elsewhere"
    expect trio.withdraw(trio.cy, blank) fails e and e.code == "changed_elsewhere"
  })
}

test "a tick makes an offer lapse for good, and nothing that's ticked can be offered" {
  play(() => {
    trio = divided_trio()
    offer = trio.offer(trio.ann, "Bo", "Clock", "Vase")
    _ = trio.offer(trio.cy, "anyone", "Desk")
    trio.erin.send(trio.ticking("Desk", is_done: false))
    trio.erin.send(trio.ticking("Vase"))
    expect trio.refusal(trio.ann, "Bo", "Clock", "Vase")
      == "“Vase” has been handed over, so it can't be in an offer."
    trio.erin.send(trio.ticking("Vase", is_done: false))
    expect trio.offers_shown(trio.bo).sorted()
      == ["Ann to Bo: Clock for Vase (lapsed)", "Cy to anyone: Desk (open)"]
    expect trio.decline(trio.bo, offer) fails e and e.message.starts_with("That offer has lapsed")
    expect trio.refusal(trio.ann, "Bo", "Clock", "Vase") == "It was made."
  })
}

test "an heir can make 20 offers to named heirs in any 24 hours" {
  play(() => {
    trio = divided_trio()
    for _ in 1..=20 {
      offer = trio.offer(trio.ann, "Bo", "Clock")
      trio.withdraw(trio.ann, offer)
      expect trio.accept(trio.bo, offer) fails e and e.message == "That offer has been withdrawn."
      wait(2m)
    }

    limit = "You can make up to 20 offers to a named heir in any 24 hours. Try again later."
    expect trio.refusal(trio.ann, "Cy", "Clock") == limit
    trio.ann.send(trio.offering("anyone", "Clock"))
    trio.accept(trio.ann, trio.offer(trio.bo, "Ann", "Vase"))

    // Midnight frees none of them, and each is freed 24 hours after it was made.
    wait(23h + 19m)
    expect trio.refusal(trio.ann, "Bo", "Clock") == limit
    wait(2m)
    trio.ann.send(trio.offering("Bo", "Clock"))
    expect trio.refusal(trio.ann, "Bo", "Clock") == limit
  })
}

test "an offer can have 10 belongings on each side, but not 11" {
  play(() => {
    family = preparing(items: List.filled_by(22, number => "Thing{number}").join(" "))
    family.open_wishes()
    wait(96h)
    family.close()
    [anns, bos] = family.shares().map(share => share.words().list()[1..].map(name => Text(name)))
      else panic("there are two heirs")
    for (gives, asks) in [(11, 0), (0, 11), (11, 10), (10, 11)] {
      expect family.refusal(family.ann, "Bo", anns[..gives].join(" "), bos[..asks].join(" "))
        == "An offer can give up to 10 belongings, and ask for up to 10."
    }

    (given, asked) = (anns[..10].join(" "), bos[..10].join(" "))
    family.accept(family.bo, family.offer(family.ann, "Bo", given, asked))
    expect family.record_shown(family.erin) == ["Ann gave Bo {given}, and Bo gave Ann {asked}"]
  })
}

test "an heir can make 300 offers in an estate" {
  set_time_limit(2m)
  play(() => {
    trio = divided_trio()
    terms = trio.terms("anyone", "Clock")
    for number in 0..299 {
      trio.ann.send(Server.offers.make(trio.estate_id, terms))
      trio.withdraw(trio.ann, Seen.of(Proposal { maker_id: trio.ids["Ann"], number, terms }))
    }

    trio.ann.send(trio.offering("Bo", "Clock"))
    wait(48h)
    for to in ["Bo", "anyone"] {
      expect trio.refusal(trio.ann, to, "Piano")
        == "An heir can make up to 300 offers in an estate, and you have."
    }

    trio.accept(trio.ann, trio.offer(trio.bo, "Ann", "Vase"))
  })
}

// ## Seeing and answering offers through the page

fn worth(now: Int, afterward: Int) -> Text {
  "By your points, what you hold is worth {now} now, and would be worth {afterward} afterward."
}

test "an heir is told of an offer, sees what it's worth and accepts, and all see the record"
    with test_tabs {
  play(() => {
    trio = divided_trio()
    others = [trio.erin, trio.cy].flat_map(
      person => ["", "offers"].map(screen => trio.open(person, screen))
    )
    (before, bo) = (others.map(tab => tab.screen()), trio.open(trio.bo))
    expect bo.count(css(".awaiting")) == 0
    _ = trio.offer(trio.ann, "Bo", "Clock", "Quilt Vase")
    expect becomes_true(5s, () => bo.is_visible("1 offer awaits your answer."))
    expect others.map(tab => tab.screen()) == before
    expect trio.open(trio.ann).count(css(".awaiting")) == 0

    bo.click("See the offer")
    expect bo.texts(css("main h2")) == ["Awaiting your answer", "Accepted offers"]
    expect bo.texts(css(".offer :is(h3, h4, .item-name)"))
      == ["Ann to you", "Ann gives", "Clock", "You give", "Quilt", "Vase"]
    expect bo.texts(css(".worth")) == [worth(65, 20)]
    bo.click("Accept")
    expect bo.has_text(css("dialog"), "You get Clock, and give Quilt and Vase.")
    expect bo.texts(css("dialog .worth")) == [worth(65, 20)]
    bo.click("Yes, accept")
    for person in [trio.erin, trio.ann, trio.bo, trio.cy] {
      tab = trio.open(person, "offers")
      expect tab.texts(css(".record li :is(p, small)"))
        == ["Ann gave Clock to Bo.", "Bo gave Quilt and Vase to Ann.", "Mar 1, 2027"]
      expect tab.count(css(".offer")) == 0
    }

    bo.click("Overview")
    expect bo.count(css(".awaiting")) == 0
  })
}

test "both heirs see whether an offer is open, declined, withdrawn or lapsed" with test_tabs {
  play(() => {
    trio = divided_trio()
    (ann, bo) = (trio.open(trio.ann, "offers"), trio.open(trio.bo, "offers"))
    _ = trio.offer(trio.ann, "Bo", "Clock")
    wait(2s)
    expect ann.texts(css(".group-own :is(h3, h4, button)"))
      == ["You to Bo", "You give", "Bo gives nothing", "Withdraw"]
    bo.click("Decline")
    bo.click("Yes, decline")
    _ = trio.offer(trio.ann, "Bo", "Piano")
    wait(2s)
    ann.click("Withdraw")
    _ = trio.offer(trio.ann, "Bo", "", "Vase")
    trio.erin.send(trio.ticking("Vase"))
    wait(2s)
    expect trio.open(trio.bo).count(css(".awaiting")) == 0
    _ = trio.offer(trio.ann, "Bo", "", "Quilt")
    wait(2s)
    for tab in [ann, bo] {
      expect tab.texts(css(".offer .badge")) == ["Open", "Lapsed", "Withdrawn", "Declined"]
      expect tab.count(css(".group-ended button")) == 0
        and tab.is_visible("No offer has been accepted.")
    }
  })
}

test "an heir who is beaten to an offer while they're confirming is told that it has gone"
    with test_tabs {
  play(() => {
    trio = divided_trio()
    desk = trio.offer(trio.cy, "anyone", "Desk")
    buttons = [trio.erin, trio.bo, trio.cy].map(person => {
      trio.open(person, "offers").texts(css(".group-to_anyone :is(.item-name, button)"))
    })

    expect buttons == [["Desk"], ["Desk", "Accept"], ["Desk", "Withdraw"]]
    expect trio.open(trio.bo).count(css(".awaiting")) == 0

    bo = trio.open(trio.bo, "offers")
    expect bo.texts(css(".worth")) == [worth(65, 65)]
    bo.click("Accept")
    trio.accept(trio.ann, desk)
    wait(5s)
    bo.click("Yes, accept")
    expect becomes_true(5s, () => bo.screen().contains("That offer has gone."))
    expect bo.texts(css(".record p")) == ["Cy gave Desk to Ann."]
  })
}

test "the offers that are open come before the record, and those that have ended after it"
    with test_tabs {
  play(() => {
    family = preparing(heirs: "Ann Bo Cy", items: "Piano Clock Quilt")
    family.open_wishes()
    family.spend(family.ann, [100])
    family.spend(family.bo, [0, 100])
    family.spend(family.cy, [0, 0, 100])
    family.close()
    family.withdraw(family.cy, family.offer(family.cy, "Ann", "Quilt"))
    _ = family.offer(family.bo, "Ann", "Clock")
    _ = family.offer(family.cy, "Ann", "", "Piano")
    _ = family.offer(family.cy, "anyone", "Quilt")
    _ = family.offer(family.ann, "Bo", "Piano")

    ann = family.open(family.ann)
    expect ann.is_visible("2 offers await your answer.")
    ann.click("See the offers")
    expect ann.texts(css("main h2")) == [
      "Awaiting your answer",
      "Offered to any heir",
      "Your open offers",
      "Accepted offers",
      "Offers that have ended",
    ]
  })
}

test "a long record is in pages, newest first" with test_tabs {
  play(() => {
    trio = divided_trio()
    trio.accept(trio.ann, trio.offer(trio.cy, "Ann", "Desk"))
    for _ in 1..=10 {
      trio.accept(trio.bo, trio.offer(trio.ann, "Bo", "Clock"))
      trio.accept(trio.ann, trio.offer(trio.bo, "Ann", "Clock"))
    }

    tab = trio.open(trio.erin, "offers")
    expect tab.count(css(".record p")) == 20
      and tab.texts(css(".record p"))[0] == "Bo gave Clock to Ann."
    tab.click(css(".record nav button", text: "2"))
    expect tab.texts(css(".record p")) == ["Cy gave Desk to Ann."]
  })
}

// ## Making one through the page

fn choices(tab: BrowserTab, field: Str) -> List<Text> {
  tab.click(field)
  names = tab.texts(css("[role=option]"))
  tab.press("escape")
  names
}

fn choose(tab: BrowserTab, field: Str, name: Str) {
  tab.type(field, name)
  tab.click(css("[role=option]", text: name))
  tab.press("escape")
}

test "an heir sees what an offer would leave them with, and makes it" with test_tabs {
  play(() => {
    trio = divided_trio()
    expect not trio.open(trio.erin, "offers").is_visible("Make an offer")
    expect trio.open(trio.erin, "offers/new").is_visible("Only an heir can make an offer.")
    tab = trio.open(trio.ann, "offers")
    tab.click("Make an offer")
    expect tab.texts(css("select option"))
      == ["Choose an heir", "Bo", "Cy", "Any heir: the first to accept"]
    expect tab.is_disabled("Make the offer")

    // What was asked of Cy isn't then asked of Bo.
    tab.type("To", "Cy")
    choose(tab, "You ask for", "Lamp")
    tab.type("To", "Choose an heir")
    expect not tab.is_visible("You ask for") and tab.is_disabled("Make the offer")
    tab.type("To", "Cy")
    choose(tab, "You ask for", "Lamp")
    tab.type("To", "Bo")
    expect choices(tab, "You give") == ["Piano", "Clock"]
      and choices(tab, "You ask for") == ["Quilt", "Vase"]
    choose(tab, "You give", "Clock")
    expect tab.texts(css(".worth")) == [worth(65, 35)]
    for name in ["Quilt", "Vase"] { choose(tab, "You ask for", name) }
    expect tab.texts(css(".worth")) == [worth(65, 70)]
    tab.click("Make the offer")
    expect tab.texts(css(".group-own .item-name")) == ["Clock", "Quilt", "Vase"]
    expect trio.offers_shown(trio.bo) == ["Ann to Bo: Clock for Quilt Vase (open)"]
  })
}

test "an heir offers what they hold now to any heir, and not what's ticked off" with test_tabs {
  play(() => {
    trio = divided_trio()
    trio.accept(trio.ann, trio.offer(trio.bo, "Ann", "Vase"))
    trio.erin.send(trio.ticking("Piano"))
    tab = trio.open(trio.ann, "offers/new")
    tab.type("To", "Any heir: the first to accept")
    expect choices(tab, "You give") == ["Clock", "Vase"] and not tab.is_visible("You ask for")
    choose(tab, "You give", "Vase")
    expect tab.texts(css(".worth")) == [worth(85, 65)]
    tab.click("Make the offer")
    expect trio.offers_shown(trio.erin) == ["Ann to anyone: Vase (open)"]
  })
}

test "an offer is refused, and not trimmed, if something in it moves while it's being made"
    with test_tabs {
  play(() => {
    trio = divided_trio()
    tab = trio.open(trio.ann, "offers/new")
    tab.type("To", "Bo")
    choose(tab, "You give", "Clock")
    choose(tab, "You ask for", "Vase")
    trio.accept(trio.cy, trio.offer(trio.bo, "Cy", "Vase"))
    wait(5s)
    tab.click("Make the offer")
    expect tab.screen().contains("Bo doesn't hold “Vase”.")
      and trio.offers_shown(trio.ann).is_empty()
  })
}

test "an heir who gave no points sees an offer's belongings counted" with test_tabs {
  play(() => {
    trio = undivided_trio(cys_points: [])
    wait(96h)
    trio.close()
    expect trio.shares()[2] == "Cy: Clock Vase"
    _ = trio.offer(trio.ann, "Cy", "Piano", "Clock Vase")
    expect trio.open(trio.cy, "offers").texts(css(".worth"))
      == ["{worth(2, 1)} You gave no points, so each item counts as one."]
  })
}

// Half of a swap is a gift, which could be accepted before it's withdrawn.
test "Enter in a picker doesn't send an offer that's half made" with test_tabs {
  play(() => {
    trio = divided_trio()
    tab = trio.open(trio.ann, "offers/new")
    tab.type("To", each("Bo", "Any heir: the first to accept"))
    choose(tab, "You give", "Clock")
    tab.press_in("You give", "enter")
    tab.type("You give", "Pia")
    tab.press("enter")
    wait(5s)
    expect tab.texts(css(".worth")) == [worth(65, 0)]
    expect trio.offers_shown(trio.ann).is_empty()
  })
}
