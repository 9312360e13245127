// Which heirs have never opened the estate, and who is told so.
import test_tabs { BrowserTab, css }
import server/scenarios { becomes_true, wait }
import ./family { preparing, wishing }
import ./main { play }

with scenarios, test_tabs

const unopened = "Hasn't opened it yet"

fn statuses(tab: BrowserTab) -> List<Text> { tab.texts(css(".list .status")) }

test "the executor alone sees who has never opened the estate, and is warned before dividing" {
  play(() => {
    family = preparing()
    family.add_heir("Cy")  // He has no account.
    family.open_wishes()
    ann = family.open(family.ann)
    expect family.bo.open_tab("/").is_visible("Rose's estate")
    wait(5s)
    expect statuses(family.open(family.erin)) == ["Not yet", unopened, unopened]
    expect statuses(ann) == ["Not yet", "Not yet", "Not yet"]

    wait(96h)
    erin = family.open(family.erin)
    erin.click("Close and divide")
    expect erin.has_text(css("dialog"), "Not finished: Ann, Bo, and Cy.")
    expect erin.has_text(
      css("dialog"),
      "Bo and Cy have never opened this estate, so check their addresses first.",
    )
    erin.click("Divide")
    expect family.shares().size == 3
  })
}

test "it's shown in a pause too, but not before wishes open or after the division" {
  play(() => {
    family = preparing()
    expect statuses(family.open(family.erin)).is_empty()
    family.open_wishes()
    family.pause()
    expect statuses(family.open(family.ann)).is_empty()
    wait(5s)
    expect family.open(family.erin).texts(css("li:has(.status) .heir-name")) == ["Bo"]
    family.open_wishes()
    wait(96h)
    family.close()
    expect statuses(family.open(family.erin)).is_empty()
  })
}

test "any of the estate's screens counts as opening it, and so does finishing" {
  play(() => {
    family = wishing()
    erin = family.open(family.erin)
    expect statuses(erin) == [unopened, unopened]
    _ = family.open(family.ann, each("", "belongings", "wishes"))
    family.spend(family.bo, [100, 0, 0])
    expect becomes_true(5s, () => statuses(erin) == ["Not yet", "Finished"])

    family.pause()
    family.open_wishes()
    family.spend(family.bo, [1, 0, 0])
    wait(96h)
    erin.reload()
    erin.click("Close and divide")
    expect statuses(erin) == ["Not yet", "Not yet"] and not erin.has_text(css("dialog"), "never")
  })
}
