import tasks
import test_tabs { BrowserTab, css }
import server/scenarios { becomes_true, wait }
import ./belongings { Description }
import ./family { divided, divided_trio, preparing, wishing }
import ./main { play }
import ./agreements

with scenarios

fn column(tab: BrowserTab, number: Int) -> List<Text> {
  tab.texts(css("tbody td:nth-child({number})"))
}

test "the checklist has every belonging, and an heir follows the executor's ticks" with test_tabs {
  play(() => {
    family = divided()
    (erin, bo) = (family.open(family.erin), family.open(family.bo, "handover"))
    erin.click("Open the checklist")
    expect erin.texts(css("tbody b")) == ["Clock", "Quilt", "Piano", "Ring"]
    expect column(erin, 2) == ["Ann", "Ann", "Bo", "Cousin Di"]
    expect column(erin, 3) == ["The division", "The division", "The division", "The will"]

    for name in ["Piano", "Ring", "Clock", "Clock"] {
      erin.click("Handed over {name}")
      wait(1s)
    }

    expect becomes_true(5s, () => bo.is_visible("2 of 4 handed over"))
    expect column(bo, 4) == ["Not yet", "Not yet", "Mar 1, 2027", "Mar 1, 2027"]
    expect bo.count(css("tbody input")) == 0 and bo.count(css("progress[value='2'][max='4']")) == 1

    for name in ["Clock", "Quilt"] { erin.click("Handed over {name}") }
    expect erin.is_visible("Everything has been handed over")
  })
}

test "the checklist says how to hand over each kind of thing" with test_tabs {
  play(() => {
    family = preparing()
    family.add_described(Description { name: "rosealder.com", kind: :domain })
    family.open_wishes()
    wait(96h)
    family.close()
    tab = family.open(family.erin, "handover")
    tab.type("Search", "rosealder")
    expect becomes_true(5s, () => tab.texts(css("tbody b")) == ["rosealder.com"])
    expect tab.has_text(css("tbody small"), "send the transfer code")
  })
}

test "a tick shows at once, and goes back if it can't be saved" with test_tabs {
  play(() => {
    family = divided()
    tab = family.open(family.erin, "handover")
    tab.set_network(:offline)
    tab.click("Handed over Piano")
    expect tab.is_checked("Handed over Piano")
    wait(1m)
    expect not tab.is_checked("Handed over Piano")
  })
}

test "a second tick keeps the first one's date" {
  play(() => {
    family = divided()
    ticking = family.ticking("Piano")
    family.erin.send(ticking)
    first = family.erin.send(Server.handover.checklist(family.estate_id))[0].handed_over_at
    wait(30h)
    family.erin.send(ticking)
    expect first is not none
    expect family.erin.send(Server.handover.checklist(family.estate_id))[0].handed_over_at == first
  })
}

test "only the executor ticks, after the division, and only what's listed" {
  play(() => {
    family = wishing()
    ticking = Server.handover.set_done(family.item("Ring").id, family.estate_id, none, true)
    expect family.erin.send(ticking) fails e
      and e.message == "Nothing is handed over before the division."
    wait(96h)
    family.close()
    expect family.ann.send(ticking) fails e and e.message == "Only the executor can do that."
    expect family.erin.send(
      Server.handover.set_done("nothing", family.estate_id, none, true)
    ) fails e and e.kind is :not_found
  })
}

test "the checklist names the present holder, and says if that was agreed" with test_tabs {
  play(() => {
    trio = divided_trio()
    tab = trio.open(trio.erin, "handover")
    trio.accept(trio.cy, trio.offer(trio.ann, "Cy", "Clock", "Lamp"))
    trio.accept(trio.ann, trio.offer(trio.cy, "Ann", "Clock"))
    expect becomes_true(5s, () => column(tab, 2) == ["Ann", "Ann", "Ann", "Ann", "Bo", "Bo", "Cy"])
    expect tab.texts(css("tbody b"))[..4] == ["Piano", "Clock", "Lamp", "Ring"]
    expect column(tab, 3)[..4] == ["The division", "The division", "Agreement", "The will"]
    tab.set_printing(true)
    expect column(tab, 2)[2] == "Ann" and tab.is_visible("Agreement")
    tab.set_printing(false)
    tab.click("Handed over Lamp")
    expect becomes_true(5s, () => tab.is_visible("1 of 7 handed over"))
  })
}

test "a tick from a screen that shows another holder is refused, and names the present one" {
  play(() => {
    trio = divided_trio()
    (stale_tick, stale_untick) = (trio.ticking("Clock"), trio.ticking("Clock", is_done: false))
    trio.accept(trio.bo, trio.offer(trio.ann, "Bo", "Clock", "Vase"))
    refusal = "Bo holds “Clock” now, so nothing was changed."
    expect trio.erin.send(stale_tick) fails e and e.message == refusal
    trio.erin.send(trio.ticking("Clock"))
    expect trio.erin.send(stale_untick) fails e and e.message == refusal
    expect trio.bo.send(trio.offering("Ann", "Clock")) fails e and e.message.contains("handed over")
  })
}

test "the page shows why a late tick was refused" with test_tabs {
  play(() => {
    trio = divided_trio()
    (tab, offer) = (trio.open(trio.erin, "handover"), trio.offer(trio.ann, "Bo", "Clock"))
    tab.set_network(:late_request(5s))
    tab.click("Handed over Clock")
    trio.accept(trio.bo, offer)
    tab.set_network(:ok)
    expect becomes_true(20s, () => tab.screen().contains("Bo holds “Clock” now"))
    wait(1m)
    expect not tab.is_checked("Handed over Clock") and tab.is_visible("0 of 7 handed over")
  })
}

test "of a tick and an acceptance that arrive together, just one is saved" {
  play(() => {
    trio = divided_trio()
    accepting = Server.agreements.accept(trio.estate_id, trio.offer(trio.ann, "Bo", "Clock"))
    ticking = trio.ticking("Clock")
    simulate(only: [], () => {
      are_saved = tasks.map_index(2, at => {
        (if at == 0 { trio.erin.post_call(ticking) } else { trio.bo.post_call(accepting) }).status()
          == 200
      })

      clock = trio.erin.send(Server.handover.checklist(trio.estate_id))[1]
      expect are_saved[0] != are_saved[1] and (clock.handed_over_at is not none) == are_saved[0]
      expect clock.recipient == if are_saved[0] { "Ann" } else { "Bo" }
    })
  })
}
