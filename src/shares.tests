// Closing through the page, and what each person is then shown.
import test_tabs { BrowserTab, css }
import server/scenarios { becomes_true, wait }
import ./family { divided, divided_trio, preparing, wishing }
import ./main { play }

with scenarios, test_tabs

fn piece(tab: BrowserTab, title: Str) -> (Text, Text) {
  target = css(".bar [title='{title}']")
  (tab.attribute(target, "class") else "", tab.attribute(target, "style") else "")
}

test "the executor can divide once the last heir finishes, and is shown no points" {
  play(() => {
    family = wishing()
    family.spend(family.ann, [60, 25, 15])
    (tab, ann) = (family.open(family.erin), family.open(family.ann))
    expect tab.has_text(css(".readiness"), "Waiting for Bo.")
      and tab.is_disabled("Close and divide")
    expect not ann.is_visible("Close and divide")

    family.spend(family.bo, [70, 20, 10])
    expect becomes_true(5s, () => tab.is_enabled("Close and divide"))
    tab.reload()
    tab.click("Close and divide")
    tab.click("Divide")
    expect tab.texts(css(".share h3")) == ["Ann", "Bo"]
    expect tab.texts(css(".item-name")) == ["Clock", "Quilt", "Piano"]
    expect tab.count(css(".number")) == 0 and tab.count(css(".chart")) == 0
    expect becomes_true(5s, () => ann.is_visible("3 items among 2 heirs, on Mar 1, 2027."))
  })
}

test "an heir who prefers another's share sees it with its best item set aside" {
  play(() => {
    family = preparing()
    family.add_item("Canoe")
    family.open_wishes()
    family.spend(family.ann, [70, 10, 12, 8])
    family.spend(family.bo, [71, 0, 0, 29])
    family.close()
    expect family.shares() == ["Ann: Clock Quilt Canoe", "Bo: Piano"]

    tab = family.open(family.ann, "shares")
    expect tab.is_visible("Your share is worth 30 of your 100 points")
    expect tab.has_text(css(".summary"), "None is ahead by more than its best item.")
    expect tab.texts(css(".chart > *:not(.bar)")) == ["You", "30", "Bo", "70"]
    expect tab.texts(css(".share .number")) == ["10", "12", "8", "30", "70", "70"]
    expect tab.texts(css(".verdict .muted"))
      == ["Set aside “Piano”, and the rest comes to 0, against your 30."]
    expect piece(tab, "Piano: 70") == ("piece set-aside", "width: 100%;")
    expect piece(tab, "Quilt: 12") == ("piece yours", "width: 17.14%;")
    expect tab.count(css(".own-line[style*='42.85%']")) == 2
  })
}

test "the same shares are valued by the other heir's own points" {
  play(() => {
    family = divided()
    tab = family.open(family.bo, "shares")
    expect tab.texts(css(".share h3")) == ["Your share", "Ann"]
    expect tab.is_visible("By your points, nobody's share is better than yours.")
    expect tab.texts(css(".share .number")) == ["70", "70", "20", "10", "30"]
    expect tab.texts(css(".verdict .muted")) == ["Worth 40 less to you than your own."]
    expect tab.count(css(".set-aside")) == 0
    expect tab.has_text(css("main"), "This leaves out 1 item that the will assigns.")
  })
}

test "after the due date the executor is warned, and an heir with no points sees items counted" {
  play(() => {
    family = wishing()
    family.spend(family.ann, [1, 50, 49])
    wait(96h)
    tab = family.open(family.erin)
    expect tab.has_text(css(".readiness"), "you can divide without waiting for Bo.")
    tab.click("Close and divide")
    expect tab.has_text(css("dialog"), "Not finished: Bo. Bo has never opened this estate")
    tab.click("Divide")

    // After one pick each, Ann has half of what she wants and Bo a third, so he picks again.
    bo = family.open(family.bo, "shares")
    expect bo.is_visible("Your share is worth 2 of your 3 points")
    expect bo.has_text(css(".summary"), "You gave no points, so each item counts as one.")
    expect bo.texts(css(".verdict .muted")) == ["Worth 1 less to you than your own."]
  })
}

test "the item that's set aside is the viewer's best, wherever it is in the share" {
  play(() => {
    family = wishing()
    family.spend(family.ann, [40, 25, 35])
    family.spend(family.bo, [35, 33, 32])
    family.close()
    tab = family.open(family.ann, "shares")
    expect tab.texts(css(".verdict .muted"))
      == ["Set aside “Quilt”, and the rest comes to 25, against your 40."]
    expect tab.texts(css(".bar .piece")) == ["Piano", "Clock", "Quilt"]
    expect piece(tab, "Clock: 25") == ("piece", "width: 41.66%;")
    expect piece(tab, "Quilt: 35") == ("piece set-aside", "width: 58.33%;")
  })
}

// ## After an accepted offer

test "the holdings come first once an offer has been accepted, and the division is still there" {
  play(() => {
    trio = divided_trio()
    offer = trio.offer(trio.ann, "Bo", "Clock", "Quilt Vase")
    tab = trio.open(trio.ann, "shares")
    expect tab.texts(css("h2")) == ["Your share is worth 65 of your 100 points"]
    trio.accept(trio.bo, offer)
    expect becomes_true(
      5s,
      () => tab.texts(css("h2")) == [
        "What each heir holds now",
        "The division, as it was made",
        "Your share is worth 65 of your 100 points",
      ],
    )
    expect tab.texts(css(".share h3")) == ["You", "Bo", "Cy", "Your share", "Bo", "Cy"]
    expect tab.texts(css(".verdict .number")) == ["70", "30", "0", "65", "35", "0"]
    expect tab.texts(css(".holdings .item-name"))
      == ["Piano", "Quilt", "Vase", "Clock", "Lamp", "Desk"]

    erin = trio.open(trio.erin, "shares")
    expect erin.texts(css(".holdings h3")) == ["Ann", "Bo", "Cy"]
      and erin.count(css(".number")) == 0
  })
}

test "nothing is promised of the holdings, which may be far from even" {
  play(() => {
    trio = divided_trio()
    trio.accept(trio.bo, trio.offer(trio.ann, "Bo", "Piano Clock"))
    cy = trio.open(trio.cy, "shares")
    expect cy.texts(css(".share h3")) == ["You", "Ann", "Bo", "Your share", "Ann", "Bo"]
    expect cy.texts(css(".verdict .number")) == ["40", "0", "60", "40", "30", "30"]
    expect cy.texts(css(".holdings .share .muted")) == ["Nothing just now."]
    expect not cy.screen().contains("best item") and cy.count(css(".set-aside")) == 0
  })
}

test "an heir who gave no points sees the holdings counted, and the division as it was" {
  play(() => {
    family = preparing(heirs: "Ann Bo Cy", items: "Piano Clock Quilt")
    family.open_wishes()
    family.spend(family.ann, [100])
    wait(96h)
    family.close()
    expect family.shares() == ["Ann: Piano", "Bo: Clock", "Cy: Quilt"]
    family.accept(family.bo, family.offer(family.ann, "Bo", "Piano"))

    bo = family.open(family.bo, "shares")
    expect bo.has_text(css(".holdings"), "You gave no points, so each item counts as one.")
    expect bo.texts(css(".holdings :is(h3, .verdict .number)"))
      == ["You", "2", "Ann", "0", "Cy", "1"]
    expect bo.is_visible("Your share is worth 1 of your 3 points")
  })
}
