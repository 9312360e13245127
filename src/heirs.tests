import test_tabs { css }
import server/scenarios
import ./account { joined, signed_in }
import ./family { Oddities, address_of, odd_name, preparing }
import ./main { play }
import ./estates

with scenarios

test "an heir who is listed before they join finds the estate waiting" {
  play(() => {
    family = preparing()
    family.add_heir("CY")
    expect joined("cy").send(Server.estates.mine()).map(it => copy it.id) == [copy family.estate_id]
  })
}

test "only the executor sees addresses, and changes the heirs" {
  play(() => {
    family = preparing()
    (id, ann) = (family.estate_id, family.ann)
    expect family.erin.send(Server.heirs.list(id))[1].address == "bo@example.com"
    expect ann.send(Server.heirs.list(id)).all(heir => heir.address is none)
    expect ann.send(Server.heirs.add(id, "Cy", address_of("cy"))) fails e and e.kind is :forbidden
    expect ann.send(Server.heirs.remove(id, family.heir_id("Bo"))) fails e and e.kind is :forbidden
  })
}

test "a stranger, the site's admin and a removed heir can't tell that the estate exists" {
  play(() => {
    family = preparing()
    family.remove_heir("Bo")
    for outsider in [joined("mal"), signed_in("admin"), copy family.bo] {
      expect outsider.send(Server.estates.mine()).is_empty()
      expect outsider.send(Server.heirs.list(family.estate_id)) fails e and e.kind is :not_found
    }
  })
}

test "a name that only differs by what can't be seen is a duplicate" {
  play(() => {
    family = preparing()
    family.erin.send(Server.heirs.add(family.estate_id, "Cy Lee", address_of("cy")))
    name = each("Cy  Lee", "Cy\u{a0}Lee", "Cy\tLee", "Cy Lee\u{200b}", "\u{200e}Cy Lee")
    expect family.erin.send(Server.heirs.add(family.estate_id, name, address_of("di"))) fails e
      and e.message.starts_with("Another heir has that name.")
  })
}

test "two heirs' names have to differ in what's seen" (
  first: [Oddities; 3],
  second: [Oddities; 3],
) {
  set_time_limit(5m)
  play(() => {
    family = preparing()
    (id, erin) = (family.estate_id, family.erin)
    erin.send(Server.heirs.add(id, odd_name(first), address_of("cy")))
    expect erin.send(Server.heirs.add(id, odd_name(second), address_of("di"))) fails e
      and e.message.starts_with("Another heir has that name.")
    erin.send(Server.heirs.add(id, odd_name(second).replace("Cy", "Cyd"), address_of("di")))
  })
}

test "an estate has at most thirty heirs" {
  play(() => {
    family = preparing()
    for number in 3..=30 { family.add_heir("heir{number}") }
    expect family.add_heir("another") fails _
  })
}

test "the executor adds and removes heirs, and is told of a duplicate" with test_tabs {
  play(() => {
    family = preparing()
    tab = family.open(family.erin)
    tab.type("Name", "ann ")
    tab.type("Email", "BO@example.com")
    tab.click("Add heir")
    expect tab.is_visible("Another heir has that name. Add a surname or an initial.")
    tab.type("Name", "Erin")
    tab.click("Add heir")
    expect tab.is_visible("Bo has that address. Each heir needs their own.")
    tab.type("Email", "erin@example.com")
    tab.click("Add heir")
    tab.click("Remove Ann")
    tab.click("Remove")
    expect tab.texts(css(".heir-name")) == ["Bo", "Erin (you)"]
    tab.visit("/")
    expect tab.texts(css(".estates p")) == ["You're the executor, and an heir"]

    bo = family.open(family.bo)
    expect bo.texts(css(".heir-name")) == ["Bo (you)", "Erin"]
    expect not bo.is_visible("Add heir") and not bo.is_visible("Remove Erin")
  })
}
