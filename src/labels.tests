// Telling apart the belongings of a divided estate that have the same name.
import test_tabs { BrowserTab, css }
import server/scenarios { becomes_true, wait }
import ./belongings { Bequest, Description }
import ./family { Family, preparing }
import ./main { play }
import ./offers { Terms }
import ./photos { sample_photo }
import ./handover

with scenarios

fn listing(descriptions: [Description]) -> Family {
  family = preparing(items: "")
  for description in descriptions { family.add_described(description) }
  family
}

// Closing gives Ann the Omega and the clock, and Bo the Casio.
fn with_watches() -> Family {
  family = listing([
    Description { name: "Watch", note: "Grandpa's gold Omega" },
    Description { name: "Watch", note: "Broken plastic Casio" },
    Description { name: "Watch", bequest: Bequest { recipient: "Cousin Di" } },
    Description { name: "Clock", note: "From the hall" },
  ])

  family.erin.send(Server.photos.set(family.estate_id, family.item("Watch").id, sample_photo()))
  family.open_wishes()
  family.spend(family.ann, [90, 10])
  family.spend(family.bo, [10, 90])
  family
}

fn checklist(tab: BrowserTab) -> List<Text> {
  tab.texts(css("tbody :is(b, .note, td:nth-child(2))"))
}

test "the checklist numbers namesakes, and shows and finds their notes" with test_tabs {
  play(() => {
    family = with_watches()
    family.close()
    omega: List<Text> = ["Watch (1)", "Grandpa's gold Omega", "Ann"]
    rest: List<Text> = [
      "Clock",
      "Ann",
      "Watch (2)",
      "Broken plastic Casio",
      "Bo",
      "Watch (3)",
      "Cousin Di",
    ]
    for person in [family.erin, family.bo] {
      tab = family.open(person, "handover")
      expect checklist(tab) == omega + rest
      tab.set_printing(true)
      expect checklist(tab) == omega + rest
      tab.set_printing(false)
      tab.type("Search", "Omega")
      expect becomes_true(5s, () => checklist(tab) == omega)
      tab.type("Search", "hall")
      expect becomes_true(5s, () => checklist(tab).is_empty())
    }
  })
}

test "the other screens use the same labels, from the division on" with test_tabs {
  play(() => {
    family = with_watches()
    tab = family.open(family.ann, "belongings")
    expect tab.texts(css(".belongings h3")) == ["Watch", "Watch", "Clock", "Watch"]
    family.close()
    labels: List<Text> = ["Watch (1)", "Watch (2)", "Clock", "Watch (3)"]
    expect becomes_true(5s, () => tab.texts(css(".belongings h3")) == labels)
    tab.click("My wishes")
    expect tab.texts(css(".saved-points li > div:not(.picture)")) == ["Watch (1)", "Watch (2)"]
    tab.click("Shares")
    expect tab.texts(css(".item-name")) == ["Watch (1)", "Clock", "Watch (2)"]
    expect tab.texts(css(".bar .piece")) == ["Watch (1)", "Watch (2)"]
  })
}

test "an offer tells namesakes apart, and each keeps its number afterward" with test_tabs {
  play(() => {
    family = with_watches()
    family.close()
    bo = family.open(family.bo, "offers/new")
    bo.type("To", "Ann")
    for (field, label) in [("You give", "Watch (2)"), ("You ask for", "Watch (1)")] {
      bo.type(field, label)
      bo.press("enter")
      bo.press("escape")
    }

    bo.click("Make the offer")
    ann = family.open(family.ann, "offers")
    expect ann.texts(css(".item-name")) == ["Watch (2)", "Watch (1)"]
    ann.click("Accept")
    expect ann.texts(css("dialog .terms")) == ["You get Watch (2), and give Watch (1)."]
    ann.click("Yes, accept")
    expect ann.texts(css(".record p")) == ["Bo gave Watch (2) to Ann.", "Ann gave Watch (1) to Bo."]
    ann.click("Handover")
    expect ann.texts(css("tbody b")) == ["Watch (2)", "Clock", "Watch (1)", "Watch (3)"]
  })
}

test "nothing that anyone is shown names a namesake without its number" with test_tabs {
  play(() => {
    family = with_watches()
    family.close()
    ids = family.erin.send(Server.belongings.list(family.estate_id)).map(item => copy item.id)
    terms = Terms { to: :heir(family.heir_id("Ann")), gives: [ids[1]], asks: [ids[0]] }
    family.bo.send(Server.offers.make(family.estate_id, terms))
    gift = Terms { to: :any_heir, gives: [ids[0]], asks: [] }
    family.ann.send(Server.offers.make(family.estate_id, gift))
    for person in [family.erin, family.ann, family.bo] {
      tab = family.open(person)
      for section in tab.texts(css(".sections a"))[1..] {
        tab.click(section)
        shown = tab.screen()
        expect shown.contains("Watch (") and not shown.replace("Watch (", "").contains("Watch")
      }
    }
  })
}

test "a gap between words makes another name, and a number that's taken is skipped" {
  play(() => {
    names = ["Tea pot", "Teapot", "tea  pot", "Watch", "Watch (1)", "Watch"]
    family = listing(names.map(name => Description { name }))
    family.open_wishes()
    wait(96h)
    family.close()
    expect family.ann.send(Server.belongings.list(family.estate_id)).map(item => copy item.label)
      == ["Tea pot (1)", "Teapot", "tea pot (2)", "Watch (2)", "Watch (1)", "Watch (3)"]
  })
}

// ## Any names

// `reads` is what's left of a name without its case and its spacing.
table Name | typed: Str          | reads: Str {
  plain    | "Watch"             | "watch"
  loud     | "WATCH"             | "watch"
  padded   | " watch\u{a0}"      | "watch"
  hidden   | "Wat\u{200b}ch"     | "watch"
  first    | "Watch (1)"         | "watch (1)"
  second   | "watch  (2)"        | "watch (2)"
  twice    | "Watch (1) (1)"     | "watch (1) (1)"
  accented | "Café table"        | "café table"
  combined | "CAFE\u{301} table" | "café table"
  spaced   | "Café   table"      | "café table"
}

type Names = List<Name> where it.size <= 6

fn as_read(label: Str) -> Text {
  visible = label.replace("\u{200b}", "").replace("\u{a0}", " ").replace("E\u{301}", "é")
  visible.lower_ascii().words().list().join(" ")
}

// A name that's alone stays as it is. The others count up, past any label that's such a name.
fn model_labels(names: [Name]) -> List<Text> {
  alone = names.map(name => Text(name.reads)).filter(it => names.count(n => n.reads == it) == 1)
  var labels = List<Text>()
  for name in names {
    var label = Text(name.reads), number = 0
    while not alone.has(name.reads) and (number == 0 or alone.has(label) or labels.has(label)) {
      number += 1
      label = "{name.reads} ({number})"
    }

    labels.push(label)
  }

  labels
}

test "no two belongings read alike, and every refusal names one as the screens do" (
  divided: Names,
  willed: Names,
) with test_tabs {
  set_time_limit(5m)
  play(() => {
    names = [Name.plain] + divided + willed
    family = listing(List.filled_by(names.size, at => Description {
      name: names[at].typed,
      bequest: if at > divided.size { Bequest { recipient: "Cousin Di" } } else { none },
    }))

    family.open_wishes()
    wait(96h)
    family.close()
    tab = family.open(family.erin, "belongings")
    labels = tab.texts(css(".belongings h3")).map(label => as_read(label))
    expect Set.of(labels).size == names.size
    expect labels == model_labels(names)
    tab.click("Handover")
    expect tab.texts(css("tbody b")).map(label => as_read(label)).sorted() == labels.sorted()

    // Once it's ticked off, Ann can offer nothing: it's willed, Bo's or handed over.
    for at, entry in family.erin.send(Server.handover.checklist(family.estate_id)) {
      id = entry.item.id
      family.erin.send(Server.handover.set_done(id, family.estate_id, entry.holder_id, true))
      expect family.erin.send(
        Server.handover.set_done(id, family.estate_id, "nobody", true)
      ) fails e and quoted_in(e.message) == labels[at]
      gift = Terms { to: :any_heir, gives: [id], asks: [] }
      expect family.ann.send(Server.offers.make(family.estate_id, gift)) fails e
        and quoted_in(e.message) == labels[at]
    }
  })
}

fn quoted_in(message: Str) -> Text {
  as_read((message.cut_text("“").1 else panic("it names a belonging")).cut_text("”").0)
}
