// Which heirs have never opened the estate, and who is told so.
import test_tabs { BrowserTab, css }
import server/scenarios { becomes_true, wait }
import ./family { Family, preparing, wishing }
import ./main { play }

with scenarios, test_tabs

const unopened = "Hasn't opened it yet"

fn statuses(tab: BrowserTab) -> List<Text> { tab.texts(css(".list .status")) }

test "the executor alone sees who has never opened the estate, and is warned before dividing" {
  play(() => {
    family = preparing()
    family.add_heir("Cy")  // He has no account.
    family.open_wishes()
    ann = family.open(family.ann)
    expect family.bo.open_tab("/").is_visible("Rose's estate")
    wait(5s)
    expect statuses(family.open(family.erin)) == ["Not yet", unopened, unopened]
    expect statuses(ann) == ["Not yet", "Not yet", "Not yet"]

    wait(96h)
    erin = family.open(family.erin)
    erin.click("Close and divide")
    expect erin.has_text(css("dialog"), "Not finished: Ann, Bo, and Cy.")
    expect erin.has_text(
      css("dialog"),
      "Bo and Cy have never opened this estate, so check their addresses first.",
    )
    erin.click("Divide")
    expect family.shares().size == 3
  })
}

test "it's shown in a pause too, but not before wishes open or after the division" {
  play(() => {
    family = preparing()
    expect statuses(family.open(family.erin)).is_empty()
    family.open_wishes()
    family.pause()
    expect statuses(family.open(family.ann)).is_empty()
    wait(5s)
    expect family.open(family.erin).texts(css("li:has(.status) .heir-name")) == ["Bo"]
    family.open_wishes()
    wait(96h)
    family.close()
    expect statuses(family.open(family.erin)).is_empty()
  })
}

test "any of the estate's screens counts as opening it, and so does finishing" {
  play(() => {
    family = wishing()
    erin = family.open(family.erin)
    expect statuses(erin) == [unopened, unopened]
    _ = family.open(family.ann, each("", "belongings", "wishes"))
    family.spend(family.bo, [100, 0, 0])
    expect becomes_true(5s, () => statuses(erin) == ["Not yet", "Finished"])

    family.pause()
    family.open_wishes()
    family.spend(family.bo, [1, 0, 0])
    wait(96h)
    erin.reload()
    erin.click("Close and divide")
    expect statuses(erin) == ["Not yet", "Not yet"] and not erin.has_text(css("dialog"), "never")
  })
}

type Person = ann | bo

type Step =
  | visit(Person)
  | see_home(Person)
  | save(Person, is_finished: Bool)
  | relist(Person)
  | pause_or_open

type Steps = List<Step> where it.size <= 6

data ModelHeir { who: Person, has_opened: Bool = false, has_finished: Bool = false }

fn take_step(family: Family, edit heirs: List<ModelHeir>, edit is_paused: Bool, step: Step) {
  clients = [copy family.ann, copy family.bo]
  match step {
    :visit(who) | :see_home(who) => {
      tab = if step is :visit(_) {
        family.open(clients[Int(who)])
      } else {
        clients[Int(who)].open_tab("/")
      }

      wait(1s)
      tab.close()
      for edit heir in heirs {
        if heir.who == who and step is :visit(_) { heir.has_opened = true }
      }
    }
    :save(who, is_finished) => if not is_paused {
      family.spend(clients[Int(who)], [if is_finished { 100 } else { 99 }, 0, 0])
      for edit heir in heirs {
        if heir.who == who {
          (heir.has_finished, heir.has_opened) = (is_finished, heir.has_opened or is_finished)
        }
      }
    }
    :relist(who) => if is_paused {
      family.replace_heir(if who is :ann { "Ann" } else { "Bo" }, who.name)
      heirs.retain(heir => heir.who != who)
      heirs.push(ModelHeir { who })
    }
    :pause_or_open => {
      if is_paused { family.open_wishes() } else { family.pause() }
      is_paused = not is_paused
      for edit heir in heirs { heir.has_finished = false }
    }
  }
}

// A list that's saved unfinished counts for nothing, since nobody may learn that it exists.
test "the executor is told of just the heirs who have neither visited nor finished" (steps: Steps) {
  set_time_limit(5m)
  play(() => {
    family = wishing()
    erin = family.open(family.erin)
    var heirs: List<ModelHeir> = Person.all.map(who => ModelHeir { who }), is_paused = false
    for step in steps {
      take_step(family, edit heirs, edit is_paused, step)
      wait(3s)
      expect statuses(erin) == heirs.filter_map(heir => {
        if not heir.has_opened { return some(Text(unopened)) }
        if is_paused { none } else if heir.has_finished { "Finished" } else { "Not yet" }
      })
    }
  })
}
