// Telling apart the belongings of a divided estate that have the same name.
import test_tabs { BrowserTab, css }
import server/scenarios { becomes_true }
import ./account { joined }
import ./belongings { Bequest, Description }
import ./family { Family }
import ./main { play }
import ./estates

with scenarios

// Wishes are open.
fn listing(descriptions: [Description]) -> Family {
  erin = joined("erin")
  estate_id = erin.send(Server.estates.start("Rose's estate"))
  family = Family { estate_id, erin, ann: joined("ann"), bo: joined("bo") }
  for name in ["Ann", "Bo"] { family.add_heir(name) }
  for description in descriptions { erin.send(Server.belongings.add(estate_id, description)) }
  family.open_wishes()
  family
}

// Closing gives Ann the Omega and the clock, and Bo the Casio.
fn with_watches() -> Family {
  family = listing([
    Description { name: "Watch", note: "Grandpa's gold Omega" },
    Description { name: "Watch", note: "Broken plastic Casio" },
    Description { name: "Watch", bequest: Bequest { recipient: "Cousin Di" } },
    Description { name: "Clock", note: "From the hall" },
  ])

  family.spend(family.ann, [90, 10])
  family.spend(family.bo, [10, 90])
  family
}

fn checklist(tab: BrowserTab) -> List<Text> {
  tab.texts(css("tbody :is(b, .note, td:nth-child(2))"))
}

test "the checklist numbers namesakes, and shows and finds their notes" with test_tabs {
  play(() => {
    family = with_watches()
    family.close()
    omega: List<Text> = ["Watch (1)", "Grandpa's gold Omega", "Ann"]
    rest: List<Text> = [
      "Clock",
      "Ann",
      "Watch (2)",
      "Broken plastic Casio",
      "Bo",
      "Watch (3)",
      "Cousin Di",
    ]
    for person in [family.erin, family.bo] {
      tab = family.open(person, "handover")
      expect checklist(tab) == omega + rest
      tab.set_printing(true)
      expect checklist(tab) == omega + rest
      tab.set_printing(false)
      tab.type("Search", "Omega")
      expect becomes_true(5s, () => checklist(tab) == omega)
      tab.type("Search", "hall")
      expect becomes_true(5s, () => checklist(tab).is_empty())
    }
  })
}

test "the other screens use the same labels, from the division on" with test_tabs {
  play(() => {
    family = with_watches()
    tab = family.open(family.ann, "belongings")
    expect tab.texts(css(".belongings h3")) == ["Watch", "Watch", "Clock", "Watch"]
    family.close()
    labels: List<Text> = ["Watch (1)", "Watch (2)", "Clock", "Watch (3)"]
    expect becomes_true(5s, () => tab.texts(css(".belongings h3")) == labels)
    tab.click("My wishes")
    expect tab.texts(css(".saved-points li > div:not(.picture)")) == ["Watch (1)", "Watch (2)"]
    tab.click("Shares")
    expect tab.texts(css(".item-name")) == ["Watch (1)", "Clock", "Watch (2)"]
    expect tab.texts(css(".bar .piece")) == ["Watch (1)", "Watch (2)"]
  })
}

test "an offer tells namesakes apart, and each keeps its number afterward" with test_tabs {
  play(() => {
    family = with_watches()
    family.close()
    bo = family.open(family.bo, "offers/new")
    bo.type("To", "Ann")
    for (field, label) in [("You give", "Watch (2)"), ("You ask for", "Watch (1)")] {
      bo.type(field, label)
      bo.press("enter")
      bo.press("escape")
    }

    bo.click("Make the offer")
    ann = family.open(family.ann, "offers")
    expect ann.texts(css(".item-name")) == ["Watch (2)", "Watch (1)"]
    ann.click("Accept")
    expect ann.texts(css("dialog .terms")) == ["You get Watch (2), and give Watch (1)."]
    ann.click("Yes, accept")
    expect ann.texts(css(".record p")) == ["Bo gave Watch (2) to Ann.", "Ann gave Watch (1) to Bo."]
    ann.click("Handover")
    expect ann.texts(css("tbody b")) == ["Watch (2)", "Clock", "Watch (1)", "Watch (3)"]
  })
}
