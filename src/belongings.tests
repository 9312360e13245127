import test_tabs { css, role }
import server/scenarios
import ./family { preparing }
import ./main { play }

with scenarios

test "the executor lists belongings, and an heir sees which the will assigns" with test_tabs {
  play(() => {
    family = preparing()
    tab = family.open(family.erin, "belongings")
    tab.type("What is it?", "rosealder.com")
    tab.type("Kind", "domain")
    tab.click("Add to the list")
    tab.type("What is it?", "Violin")
    tab.click("The will assigns this")
    tab.click("Add to the list")
    expect tab.is_visible("Enter a name of up to 100 characters.")
    tab.type("To whom?", "an")
    tab.click(role(:option, "Ann"))
    tab.click("Add to the list")

    bo = family.open(family.bo, "belongings")
    expect bo.texts(css("h2")) == ["To be divided (4)", "Named in the will (2)"]
    expect bo.texts(css(".to-divide h3")) == ["Piano", "Clock", "Quilt", "rosealder.com"]
    expect bo.texts(css(".to-divide small"))[3] == "Domain name"
    expect bo.texts(css(".willed h3")) == ["Ring", "Violin"]
    expect bo.texts(css(".willed .badge")) == ["Left to Cousin Di", "Left to Ann"]
    expect not bo.is_visible("Add to the list") and not bo.is_visible("Edit Piano")
  })
}

test "the executor corrects a belonging, and removes another" with test_tabs {
  play(() => {
    family = preparing()
    tab = family.open(family.erin, "belongings")
    tab.click("Edit Ring")
    tab.type("Name", "Garnet ring")
    tab.click(css("dialog input[type=checkbox]"))
    tab.click("Save")
    tab.click("Remove Clock")
    tab.click("Remove")
    expect tab.texts(css(".to-divide h3")) == ["Piano", "Quilt", "Garnet ring"]
    expect tab.count(css(".willed")) == 0
  })
}

test "an heir can't add, change or remove a belonging" {
  play(() => {
    family = preparing()
    (id, ann, piano) = (family.estate_id, family.ann, family.item("Piano"))
    mine = Description { name: "Piano", bequest: Bequest { recipient: "Ann" } }
    expect ann.send(Server.belongings.add(id, mine)) fails e and e.kind is :forbidden
    expect ann.send(
      Server.belongings.update(id, piano.id, Edit.of(piano.description, mine))
    ) fails e and e.kind is :forbidden
    expect ann.send(Server.belongings.remove(id, Seen.of(piano))) fails e and e.kind is :forbidden
  })
}

test "a screen that's behind can't undo an edit, or remove what it hasn't seen" {
  play(() => {
    family = preparing()
    (id, erin, stale) = (family.estate_id, family.erin, family.item("Piano"))
    family.leave_in_will("Piano", "Bo")
    renaming = Edit.of(stale.description, Description { name: "Grand piano" })
    expect erin.send(Server.belongings.update(id, stale.id, renaming)) fails e
      and e.code == "changed_elsewhere"
    expect erin.send(Server.belongings.remove(id, Seen.of(stale))) fails e
      and e.code == "changed_elsewhere"
  })
}

test "a belonging is added once, whatever the network does" with test_tabs {
  play(() => {
    family = preparing()
    tab = family.open(family.erin, "belongings")
    tab.type("What is it?", "Canoe")
    tab.set_network(each(:lost_request(1), :lost_reply(1), :repeat(5s)))
    tab.click("Add to the list")
    scenarios.wait(45s)
    expect tab.texts(css(".to-divide h3")) == ["Piano", "Clock", "Quilt", "Canoe"]
  })
}

test "an estate has at most three hundred belongings" {
  play(() => {
    family = preparing()
    for number in 5..=300 { family.add_item("Item {number}") }
    expect family.add_item("More") fails e and e.message.contains("up to 300")
  })
}
