import test_tabs { css }
import time
import server/scenarios { checkpoint, day, move_clock, wait }
import ./account { signed_in }
import ./belongings { Description }
import ./estates
import ./family { Family, address_of, preparing, wishing }
import ./heirs
import ./main { play }

with scenarios

test "the executor opens wishes, and gives more time but not less" with test_tabs {
  play(() => {
    family = preparing()
    tab = family.open(family.erin)
    expect tab.texts(css(".needs small"))
      == ["3 to divide, and 1 named in the will", "2 heirs so far"]
    expect tab.value("Wishes are due by") == "2027-03-15T18:00"
    tab.type("Wishes are due by", each("2027-02-01T09:00", "2027-03-04T08:59"))
    tab.click("Open wishes")
    expect tab.is_visible("Give the heirs at least three days.")
    tab.type("Wishes are due by", "2027-03-04T10:00")
    tab.click("Open wishes")
    expect not tab.is_visible("Add heir")

    tab.click("Give more time")
    tab.type("New due date", "2027-03-04T09:59")
    tab.click("Save")
    expect tab.is_visible("The heirs were promised longer, so choose a later date.")
    tab.type("New due date", "2027-04-01T12:00")
    tab.click("Save")
    ann = family.open(family.ann)
    expect ann.has_text(css("main"), "due by Apr 1, 2027") and not ann.is_visible("Give more time")
  })
}

fn stage_shown(family: Family) -> List<Text> {
  tab = family.ann.open_tab("/")
  badges = tab.texts(css(".estates .badge"))
  tab.click(css(".estates a"))
  steps = tab.texts(css("[aria-current=step] .name"))
  tab.close()
  badges + steps
}

test "the list of estates and the overview show each stage" with test_tabs {
  play(() => {
    family = preparing()
    expect stage_shown(family) == ["Being prepared", "List belongings"]
    family.open_wishes()
    expect stage_shown(family) == ["Wishes are open", "Spread points"]
    wait(96h)
    family.close()
    expect stage_shown(family) == ["Divided", "Divide and hand over"]
  })
}

test "wishes need two heirs, and something that the will doesn't assign" {
  play(() => {
    family = preparing()
    opening = Server.stages.open(family.estate_id, Clock.now() + 100h)
    for name in ["Piano", "Clock", "Quilt"] { family.leave_in_will(name, "Ann") }
    expect family.erin.send(opening) fails e and e.message.contains("the will doesn't assign")
    family.add_item("Canoe")
    family.remove_heir("Bo")
    expect family.erin.send(opening) fails e and e.message.contains("two heirs")
  })
}

test "the lists are fixed while wishes are open, until the executor pauses them" with test_tabs {
  play(() => {
    family = wishing()
    (id, erin) = (family.estate_id, family.erin)
    adding = Server.belongings.add(id, Description { name: "Canoe" })
    expect erin.send(adding) fails e and e.message.contains("Pause them first")
    expect erin.send(Server.belongings.remove(id, Seen.of(family.item("Piano")))) fails e
      and e.kind is :forbidden
    expect erin.send(Server.heirs.add(id, "Cy", address_of("cy"))) fails e and e.kind is :forbidden
    expect erin.send(Server.heirs.remove(id, family.heir_id("Bo"))) fails e and e.kind is :forbidden
    expect erin.send(Server.estates.delete(id)) fails e and e.kind is :forbidden

    tab = family.open(erin)
    tab.click("Pause to correct the lists")
    tab.click("Pause")
    expect family.open(family.ann).is_visible("Wishes are paused")
    erin.send(adding)
  })
}

test "an heir can't open, postpone or pause wishes, or delete the estate" {
  play(() => {
    family = preparing()
    (id, ann, due) = (family.estate_id, family.ann, Clock.now() + 500h)
    expect ann.send(Server.stages.open(id, due)) fails e and e.kind is :forbidden
    expect ann.send(Server.estates.delete(id)) fails e and e.kind is :forbidden
    family.open_wishes()
    expect ann.send(Server.stages.postpone(id, due)) fails e and e.kind is :forbidden
    expect ann.send(Server.stages.pause(id, Seen.of(1))) fails e and e.kind is :forbidden
  })
}

test "a late request doesn't pause a newer round, and a due date isn't moved to the past" {
  play(() => {
    family = wishing()
    pausing = Server.stages.pause(family.estate_id, Seen.of(1))
    family.erin.send(pausing)
    family.open_wishes()
    expect family.erin.send(pausing) fails e and e.code == "changed_elsewhere"
    wait(120h)
    expect family.erin.send(Server.stages.postpone(family.estate_id, Clock.now() - 1h)) fails e
      and e.message == "That date has already passed."
  })
}

test "a 21st pause is refused, and the estate can still be closed" with test_tabs {
  play(() => {
    family = wishing()
    for _ in 1..=20 {
      family.pause()
      family.open_wishes()
    }

    expect family.pause() fails e and e.kind is :invalid
    tab = family.open(family.erin)
    tab.click("Pause to correct the lists")
    tab.click("Pause")
    expect tab.has_text(css("body"), "An estate can be paused up to 20 times")
    for heir in [copy family.ann, copy family.bo] { family.spend(heir, [100, 0, 0]) }
    family.close()
  })
}

test "pausing and opening again doesn't take back the time that the heirs were promised" {
  play(() => {
    family = wishing()
    (id, erin, promised) = (family.estate_id, family.erin, Clock.now() + 2000h)
    erin.send(Server.stages.postpone(id, promised))
    family.pause()
    expect erin.send(Server.stages.open(id, each(Clock.now() + 73h, promised - 1ms))) fails e
      and e.message == "The heirs were promised longer, so choose a later date."
    erin.send(Server.stages.open(id, promised))
  })
}

test "after a pause, the form suggests a date that keeps the promise" with test_tabs {
  (promised, suggested) = each(
    ("2027-06-01T20:30:00Z", "2027-06-01T20:30"),
    ("2027-03-15T20:30:00Z", "2027-03-15T20:30"),
    ("2027-03-06T20:30:00Z", "2027-03-15T18:00"),
  )

  play(() => {
    family = wishing()
    family.erin.send(Server.stages.postpone(family.estate_id, time.parse(promised) else never))
    family.pause()
    tab = family.open(family.erin)
    expect tab.value("Wishes are due by") == suggested
    tab.click("Open wishes")
    expect tab.is_visible("0 of 2 heirs finished")
  })
}

const too_far = "Choose a date no more than 180 days from now."

test "wishes can be due in 180 days, and a later date is refused and sends no mail" {
  play(() => {
    (family, since) = (preparing(), checkpoint())
    (id, erin, latest) = (family.estate_id, family.erin, Clock.now() + day * 180)
    for due in [latest + 1m, Clock.now() + day * 379] {
      expect erin.send(Server.stages.open(id, due)) fails e and e.message == too_far
    }

    wait(1m)
    expect since.outgoing_calls("MAIL").is_empty()
    erin.send(Server.stages.open(id, Clock.now() + day * 180))
    wait(1m)
    expect since.outgoing_calls("MAIL").size == 2
  })
}

test "more time can be given until 180 days from the day that it's given" {
  play(() => {
    family = wishing()
    (id, erin) = (family.estate_id, family.erin)
    wait(day * 10)
    expect erin.send(Server.stages.postpone(id, Clock.now() + day * 181)) fails e
      and e.message == too_far
    erin.send(Server.stages.postpone(id, Clock.now() + day * 180))
  })
}

test "a mistyped year is refused, and the form says what the limit is" with test_tabs {
  play(() => {
    family = preparing()
    tab = family.open(family.erin)
    tab.type("Wishes are due by", "2028-03-14T18:00")
    tab.click("Open wishes")
    expect tab.is_visible(too_far)
    tab.type("Wishes are due by", "2027-03-14T18:00")
    tab.click("Open wishes")
    tab.click("Give more time")
    tab.type("New due date", "2028-03-21T18:00")
    tab.click("Save")
    expect tab.is_visible(too_far)
  })
}

// An earlier release accepted such dates. This gets one by turning the clock back.
test "a due date that's already 379 days off can be kept, but not moved" with test_tabs {
  play(() => {
    family = preparing()
    (id, due) = (family.estate_id, time.parse("2027-08-28T09:00:00Z") else never)
    family.erin.send(Server.stages.open(id, due))
    move_clock(day * -199)
    erin = signed_in("erin")
    erin.send(Server.stages.postpone(id, due))
    erin.send(Server.stages.pause(id, Seen.of(1)))
    expect erin.send(Server.stages.open(id, due + day)) fails e and e.message == too_far
    expect erin.send(Server.stages.open(id, due - day * 365)) fails e
      and e.message.starts_with("The heirs were promised longer")
    family.open(erin).click("Open wishes")
    expect erin.send(Server.estates.overview(id)).stage == :wishing(due)
  })
}

test "the executor deletes an estate, and it's gone for the heirs too" with test_tabs {
  play(() => {
    family = preparing()
    tab = family.open(family.erin)
    tab.click("Delete this estate")
    tab.click("Delete")
    expect tab.address() == "/" and tab.count(css(".estates li")) == 0
    expect family.ann.send(Server.estates.mine()).is_empty()
  })
}
