import test_tabs { BrowserTab, css }
import server/scenarios { becomes_true, wait }
import ./belongings { Description }
import ./family { divided, preparing, wishing }
import ./main { play }

with scenarios

fn column(tab: BrowserTab, number: Int) -> List<Text> {
  tab.texts(css("tbody td:nth-child({number})"))
}

test "the checklist has every belonging, and an heir follows the executor's ticks" with test_tabs {
  play(() => {
    family = divided()
    (erin, bo) = (family.open(family.erin), family.open(family.bo, "handover"))
    erin.click("Open the checklist")
    expect erin.texts(css("tbody b")) == ["Clock", "Quilt", "Piano", "Ring"]
    expect column(erin, 2) == ["Ann", "Ann", "Bo", "Cousin Di"]
    expect column(erin, 3) == ["The division", "The division", "The division", "The will"]

    for name in ["Piano", "Ring", "Clock", "Clock"] {
      erin.click("Handed over {name}")
      wait(1s)
    }

    expect becomes_true(5s, () => bo.is_visible("2 of 4 handed over"))
    expect column(bo, 4) == ["Not yet", "Not yet", "Mar 1, 2027", "Mar 1, 2027"]
    expect bo.count(css("tbody input")) == 0 and bo.count(css("progress[value='2'][max='4']")) == 1

    for name in ["Clock", "Quilt"] { erin.click("Handed over {name}") }
    expect erin.is_visible("Everything has been handed over")
  })
}

test "the checklist says how to hand over each kind of thing" with test_tabs {
  play(() => {
    family = preparing()
    domain = Description { name: "rosealder.com", kind: :domain }
    family.erin.send(Server.belongings.add(family.estate_id, domain))
    family.open_wishes()
    wait(96h)
    family.close()
    tab = family.open(family.erin, "handover")
    tab.type("Search", "rosealder")
    expect becomes_true(5s, () => tab.texts(css("tbody b")) == ["rosealder.com"])
    expect tab.has_text(css("tbody small"), "send the transfer code")
  })
}

test "a tick shows at once, and goes back if it can't be saved" with test_tabs {
  play(() => {
    family = divided()
    tab = family.open(family.erin, "handover")
    tab.set_network(:offline)
    tab.click("Handed over Piano")
    expect tab.is_checked("Handed over Piano")
    wait(1m)
    expect not tab.is_checked("Handed over Piano")
  })
}

test "a second tick keeps the first one's date" {
  play(() => {
    family = divided()
    ticking = Server.handover.set_done(family.item("Piano").id, family.estate_id, true)
    family.erin.send(ticking)
    first = family.erin.send(Server.handover.checklist(family.estate_id))[0].handed_over_at
    wait(30h)
    family.erin.send(ticking)
    expect first is not none
    expect family.erin.send(Server.handover.checklist(family.estate_id))[0].handed_over_at == first
  })
}

test "only the executor ticks, after the division, and only what's listed" {
  play(() => {
    family = wishing()
    ticking = Server.handover.set_done(family.item("Ring").id, family.estate_id, true)
    expect family.erin.send(ticking) fails e
      and e.message == "Nothing is handed over before the division."
    wait(96h)
    family.close()
    expect family.ann.send(ticking) fails e and e.message == "Only the executor can do that."
    expect family.erin.send(Server.handover.set_done("nothing", family.estate_id, true)) fails e
      and e.kind is :not_found
  })
}
