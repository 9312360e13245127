// Which heirs have never opened the estate, and who is told so.
import test_tabs { BrowserTab, css }
import server/scenarios { becomes_true, set_disk_fault, wait }
import ./account { joined }
import ./family { Family, preparing, wishing }
import ./main { play }

with scenarios, test_tabs

const unopened = "Hasn't opened it yet"

fn statuses(tab: BrowserTab) -> List<Text> { tab.texts(css(".list .status")) }

// Closes the tab too, since one that's left open asks for news all through a long wait.
fn glance(tab: BrowserTab) -> List<Text> {
  wait(1s)
  shown = statuses(tab)
  tab.close()
  shown
}

test "the executor alone sees who has never opened the estate, and is warned before dividing" {
  play(() => {
    family = preparing()
    family.add_heir("Cy")  // He has no account.
    family.open_wishes()
    expect glance(family.open(family.ann)) == ["Not yet", "Not yet", "Not yet"]
    bo = family.bo.open_tab("/")
    expect bo.is_visible("Rose's estate") and glance(bo).is_empty()
    expect glance(family.open(family.erin)) == ["Not yet", unopened, unopened]

    wait(96h)
    erin = family.open(family.erin)
    erin.click("Close and divide")
    expect erin.has_text(css("dialog"), "Not finished: Ann, Bo, and Cy.")
    expect erin.has_text(
      css("dialog"),
      "Bo and Cy have never opened this estate, so check their addresses first.",
    )
    erin.click("Divide")
    expect family.shares().size == 3
  })
}

test "it's shown in a pause too, but not before wishes open or after the division" {
  play(() => {
    family = preparing()
    expect glance(family.open(family.erin)).is_empty()
    family.open_wishes()
    family.pause()
    expect glance(family.open(family.ann)).is_empty()
    erin = family.open(family.erin)
    expect erin.texts(css("li:has(.status) .heir-name")) == ["Bo"] and glance(erin) == [unopened]
    family.open_wishes()
    wait(96h)
    family.close()
    expect glance(family.open(family.erin)).is_empty()
  })
}

test "any of the estate's screens counts as opening it, and so does finishing" {
  play(() => {
    family = wishing()
    erin = family.open(family.erin)
    expect statuses(erin) == [unopened, unopened]
    _ = glance(family.open(family.ann, each("", "belongings", "wishes")))
    family.spend(family.bo, [100, 0, 0])
    expect becomes_true(5s, () => statuses(erin) == ["Not yet", "Finished"])
    erin.close()

    family.pause()
    family.open_wishes()
    family.spend(family.bo, [1, 0, 0])
    wait(96h)
    later = family.open(family.erin)
    later.click("Close and divide")
    expect statuses(later) == ["Not yet", "Not yet"] and not later.has_text(css("dialog"), "never")
  })
}

type Person = ann | bo

type Step =
  | visit(Person)
  | see_home(Person)
  | save(Person, is_finished: Bool)
  | relist(Person)
  | pause_or_open

type Steps = List<Step> where it.size <= 6

data ModelHeir { who: Person, has_opened: Bool = false, has_finished: Bool = false }

fn take_step(family: Family, edit heirs: List<ModelHeir>, edit is_paused: Bool, step: Step) {
  clients = [copy family.ann, copy family.bo]
  match step {
    :visit(who) | :see_home(who) => {
      tab = if step is :visit(_) {
        family.open(clients[Int(who)])
      } else {
        clients[Int(who)].open_tab("/")
      }

      wait(1s)
      tab.close()
      for edit heir in heirs {
        if heir.who == who and step is :visit(_) { heir.has_opened = true }
      }
    }
    :save(who, is_finished) => if not is_paused {
      family.spend(clients[Int(who)], [if is_finished { 100 } else { 99 }, 0, 0])
      for edit heir in heirs {
        if heir.who == who {
          (heir.has_finished, heir.has_opened) = (is_finished, heir.has_opened or is_finished)
        }
      }
    }
    :relist(who) => if is_paused {
      family.replace_heir(if who is :ann { "Ann" } else { "Bo" }, who.name)
      heirs.retain(heir => heir.who != who)
      heirs.push(ModelHeir { who })
    }
    :pause_or_open => {
      if is_paused { family.open_wishes() } else { family.pause() }
      is_paused = not is_paused
      for edit heir in heirs { heir.has_finished = false }
    }
  }
}

// A list that's saved unfinished counts for nothing, since nobody may learn that it exists.
test "the executor is told of just the heirs who have neither visited nor finished" (steps: Steps) {
  set_time_limit(5m)
  play(() => {
    family = wishing()
    erin = family.open(family.erin)
    var heirs: List<ModelHeir> = Person.all.map(who => ModelHeir { who }), is_paused = false
    for step in steps {
      take_step(family, edit heirs, edit is_paused, step)
      wait(3s)
      expect statuses(erin) == heirs.filter_map(heir => {
        if not heir.has_opened { return some(Text(unopened)) }
        if is_paused { none } else if heir.has_finished { "Finished" } else { "Not yet" }
      })
    }
  })
}

test "a visit is noted after an outage, and an executor who is an heir has visited" {
  play(() => {
    family = preparing()
    family.add_heir("Erin")
    family.open_wishes()
    set_disk_fault(:full)
    ann = family.open(family.ann)
    wait(2m)
    expect ann.is_visible("Spread my points")
    set_disk_fault(:ok)
    erin = family.open(family.erin)
    expect becomes_true(2m, () => statuses(erin) == ["Not yet", unopened, "Not yet"])
  })
}

test "an heir's first visit doesn't stop a closing, and only an heir's counts" {
  play(() => {
    family = wishing()
    wait(96h)
    (closing, visit) = (family.closing(), Server.visits.note(family.estate_id))
    expect family.erin.send(visit) fails e and e.kind is :forbidden
    expect joined("mal").send(visit) fails e and e.kind is :not_found
    family.bo.send(visit)
    family.erin.send(closing)
  })
}
