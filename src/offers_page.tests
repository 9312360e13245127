// The screens about offers.
import test_tabs { BrowserTab, css }
import server/scenarios { becomes_true, wait }
import ./family { divided_trio, undivided_trio }
import ./main { play }

with scenarios, test_tabs

fn worth(now: Int, afterward: Int) -> Text {
  "By your points, what you hold is worth {now} now, and would be worth {afterward} afterward."
}

test "an heir is told of an offer, sees what it's worth and accepts, and all see the record" {
  play(() => {
    trio = divided_trio()
    others = [trio.erin, trio.cy].flat_map(
      person => ["", "offers"].map(screen => trio.open(person, screen))
    )
    (before, bo) = (others.map(tab => tab.screen()), trio.open(trio.bo))
    expect bo.count(css(".awaiting")) == 0
    _ = trio.offer(trio.ann, "Bo", "Clock", "Quilt Vase")
    expect becomes_true(5s, () => bo.is_visible("1 offer awaits your answer."))
    expect others.map(tab => tab.screen()) == before
    expect trio.open(trio.ann).count(css(".awaiting")) == 0

    bo.click("See the offer")
    expect bo.texts(css("main h2")) == ["Awaiting your answer", "Accepted offers"]
    expect bo.texts(css(".offer :is(h3, h4, .item-name)"))
      == ["Ann to you", "Ann gives", "Clock", "You give", "Quilt", "Vase"]
    expect bo.texts(css(".worth")) == [worth(65, 20)]
    bo.click("Accept")
    expect bo.has_text(css("dialog"), "You get Clock, and give Quilt and Vase.")
    expect bo.texts(css("dialog .worth")) == [worth(65, 20)]
    bo.click("Yes, accept")
    for person in [trio.erin, trio.ann, trio.bo, trio.cy] {
      tab = trio.open(person, "offers")
      expect tab.texts(css(".record li :is(p, small)"))
        == ["Ann gave Clock to Bo.", "Bo gave Quilt and Vase to Ann.", "Mar 1, 2027"]
      expect tab.count(css(".offer")) == 0
    }

    bo.click("Overview")
    expect bo.count(css(".awaiting")) == 0
  })
}

test "both heirs see whether an offer is open, declined, withdrawn or lapsed" {
  play(() => {
    trio = divided_trio()
    (ann, bo) = (trio.open(trio.ann, "offers"), trio.open(trio.bo, "offers"))
    _ = trio.offer(trio.ann, "Bo", "Clock")
    wait(2s)
    expect ann.texts(css(".group-own :is(h3, h4, button)"))
      == ["You to Bo", "You give", "Bo gives nothing", "Withdraw"]
    bo.click("Decline")
    bo.click("Yes, decline")
    _ = trio.offer(trio.ann, "Bo", "Piano")
    wait(2s)
    ann.click("Withdraw")
    _ = trio.offer(trio.ann, "Bo", "", "Vase")
    trio.erin.send(trio.ticking("Vase"))
    wait(2s)
    expect trio.open(trio.bo).count(css(".awaiting")) == 0
    _ = trio.offer(trio.ann, "Bo", "", "Quilt")
    wait(2s)
    for tab in [ann, bo] {
      expect tab.texts(css(".offer .badge")) == ["Open", "Lapsed", "Withdrawn", "Declined"]
      expect tab.count(css(".group-ended button")) == 0
        and tab.is_visible("No offer has been accepted.")
    }
  })
}

test "an heir who is beaten to an offer while they're confirming is told that it has gone" {
  play(() => {
    trio = divided_trio()
    desk = trio.offer(trio.cy, "anyone", "Desk")
    buttons = [trio.erin, trio.bo, trio.cy].map(person => {
      trio.open(person, "offers").texts(css(".group-to_anyone :is(.item-name, button)"))
    })

    expect buttons == [["Desk"], ["Desk", "Accept"], ["Desk", "Withdraw"]]
    expect trio.open(trio.bo).count(css(".awaiting")) == 0

    bo = trio.open(trio.bo, "offers")
    expect bo.texts(css(".worth")) == [worth(65, 65)]
    bo.click("Accept")
    trio.accept(trio.ann, desk)
    wait(5s)
    bo.click("Yes, accept")
    expect becomes_true(5s, () => bo.screen().contains("That offer has gone."))
    expect bo.texts(css(".record p")) == ["Cy gave Desk to Ann."]
  })
}

test "a long record is in pages, newest first" {
  play(() => {
    trio = divided_trio()
    trio.accept(trio.ann, trio.offer(trio.cy, "Ann", "Desk"))
    for _ in 1..=10 {
      trio.accept(trio.bo, trio.offer(trio.ann, "Bo", "Clock"))
      trio.accept(trio.ann, trio.offer(trio.bo, "Ann", "Clock"))
    }

    tab = trio.open(trio.erin, "offers")
    expect tab.count(css(".record p")) == 20
      and tab.texts(css(".record p"))[0] == "Bo gave Clock to Ann."
    tab.click(css(".record nav button", text: "2"))
    expect tab.texts(css(".record p")) == ["Cy gave Desk to Ann."]
  })
}

// ## Making one

fn choices(tab: BrowserTab, field: Str) -> List<Text> {
  tab.click(field)
  names = tab.texts(css("[role=option]"))
  tab.press("escape")
  names
}

fn choose(tab: BrowserTab, field: Str, name: Str) {
  tab.type(field, name)
  tab.click(css("[role=option]", text: name))
  tab.press("escape")
}

test "an heir sees what an offer would leave them with, and makes it" {
  play(() => {
    trio = divided_trio()
    expect not trio.open(trio.erin, "offers").is_visible("Make an offer")
    expect trio.open(trio.erin, "offers/new").is_visible("Only an heir can make an offer.")
    tab = trio.open(trio.ann, "offers")
    tab.click("Make an offer")
    expect tab.texts(css("select option"))
      == ["Choose an heir", "Bo", "Cy", "Any heir: the first to accept"]
    expect tab.is_disabled("Make the offer")

    // What was asked of Cy isn't then asked of Bo.
    tab.type("To", "Cy")
    choose(tab, "You ask for", "Lamp")
    tab.type("To", "Bo")
    expect choices(tab, "You give") == ["Piano", "Clock"]
      and choices(tab, "You ask for") == ["Quilt", "Vase"]
    choose(tab, "You give", "Clock")
    expect tab.texts(css(".worth")) == [worth(65, 35)]
    for name in ["Quilt", "Vase"] { choose(tab, "You ask for", name) }
    expect tab.texts(css(".worth")) == [worth(65, 70)]
    tab.click("Make the offer")
    expect tab.texts(css(".group-own .item-name")) == ["Clock", "Quilt", "Vase"]
    expect trio.offers_shown(trio.bo) == ["Ann to Bo: Clock for Quilt Vase (open)"]
  })
}

test "an heir offers what they hold now to any heir, and not what's ticked off" {
  play(() => {
    trio = divided_trio()
    trio.accept(trio.ann, trio.offer(trio.bo, "Ann", "Vase"))
    trio.erin.send(trio.ticking("Piano"))
    tab = trio.open(trio.ann, "offers/new")
    tab.type("To", "Any heir: the first to accept")
    expect choices(tab, "You give") == ["Clock", "Vase"] and not tab.is_visible("You ask for")
    choose(tab, "You give", "Vase")
    expect tab.texts(css(".worth")) == [worth(85, 65)]
    tab.click("Make the offer")
    expect trio.offers_shown(trio.erin) == ["Ann to anyone: Vase (open)"]
  })
}

test "an offer is refused, and not trimmed, if something in it moves while it's being made" {
  play(() => {
    trio = divided_trio()
    tab = trio.open(trio.ann, "offers/new")
    tab.type("To", "Bo")
    choose(tab, "You give", "Clock")
    choose(tab, "You ask for", "Vase")
    trio.accept(trio.cy, trio.offer(trio.bo, "Cy", "Vase"))
    wait(5s)
    tab.click("Make the offer")
    expect tab.screen().contains("Bo doesn't hold “Vase”.")
      and trio.offers_shown(trio.ann).is_empty()
  })
}

test "an heir who gave no points sees an offer's belongings counted" {
  play(() => {
    trio = undivided_trio(cys_points: [])
    wait(96h)
    trio.close()
    expect trio.shares()[2] == "Cy: Clock Vase"
    _ = trio.offer(trio.ann, "Cy", "Piano", "Clock Vase")
    expect trio.open(trio.cy, "offers").texts(css(".worth"))
      == ["{worth(2, 1)} You gave no points, so each item counts as one."]
  })
}

// Half of a swap is a gift, which could be accepted before it's withdrawn.
test "Enter in a picker doesn't send an offer that's half made" {
  play(() => {
    trio = divided_trio()
    tab = trio.open(trio.ann, "offers/new")
    tab.type("To", each("Bo", "Any heir: the first to accept"))
    choose(tab, "You give", "Clock")
    tab.press_in("You give", "enter")
    tab.type("You give", "Pia")
    tab.press("enter")
    wait(5s)
    expect tab.texts(css(".worth")) == [worth(65, 0)]
    expect trio.offers_shown(trio.ann).is_empty()
  })
}
