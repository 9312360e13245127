// The executor corrects the lists in a pause, and everyone is shown what changed.
import test_tabs { css }
import server/scenarios { TestClient, becomes_true, kill, start, wait }
import ./family { Family, wishing }
import ./main { play }
import ./photos { sample_photo }

with scenarios, test_tabs

// The dates and the entries on someone's overview, from the top down.
fn record_shown(family: Family, person: TestClient) -> List<Text> {
  tab = family.open(person)
  lines = tab.texts(css(".corrections :is(h3, li)"))
  tab.close()
  lines
}

test "an heir who is replaced shows as removed and as added, with neither address" {
  play(() => {
    family = wishing()
    for heir in [copy family.ann, copy family.bo] { family.spend(heir, [100, 0, 0]) }
    family.pause()
    family.replace_heir("Bo", each("mal", "bo"))
    family.open_wishes()
    expect record_shown(family, family.ann) == [
      "Wishes reopened on Mar 1, 2027",
      "Bo was removed as an heir.",
      "Bo was added as an heir.",
    ]

    screen = family.open(family.ann).screen()
    expect not screen.contains("bo@") and not screen.contains("mal@")
  })
}

test "each renaming is shown to everyone, newest first, at every later stage" {
  play(() => {
    family = wishing()
    family.spend(family.ann, [99, 1, 0])
    family.pause()
    family.rename_item("Piano", "Lamp")
    family.open_wishes()
    family.pause()
    wait(24h)
    family.rename_item("Lamp", "Desk lamp")
    earlier: List<Text> = ["Wishes reopened on Mar 1, 2027", "Piano was renamed Lamp."]
    expect record_shown(family, family.ann) == earlier

    family.open_wishes()
    record = ["Wishes reopened on Mar 2, 2027", "Lamp was renamed Desk lamp."] + earlier
    for person in [copy family.ann, copy family.bo, copy family.erin] {
      expect record_shown(family, person) == record
    }

    wait(96h)
    family.close()
    kill()
    start([])
    expect record_shown(family, family.ann) == record
  })
}

test "the record has each belonging that a pause corrected, and says how" {
  play(() => {
    family = wishing()
    family.pause()
    family.leave_in_will("Clock", "Cousin Di")
    family.take_off_bequest("Ring")
    family.remove_item("Quilt")
    family.add_item("Vase")
    family.edit_item("Piano", piano => { piano.note = "Out of tune" })
    family.erin.send(Server.photos.set(family.estate_id, family.item("Piano").id, sample_photo()))
    family.open_wishes()
    expect record_shown(family, family.bo) == [
      "Wishes reopened on Mar 1, 2027",
      "Piano's note and photo changed.",
      "Clock is now willed to Cousin Di.",
      "Quilt was removed.",
      "Ring is no longer willed to Cousin Di.",
      "Vase was added.",
    ]
  })
}

test "a belonging that changed in several ways has one entry, with the old and the new" {
  play(() => {
    family = wishing()
    family.pause()
    family.edit_item("Ring", ring => { ring.kind = :jewelry })
    family.leave_in_will("Ring", "Ann")
    family.rename_item("Ring", "Brooch")
    family.open_wishes()
    expect record_shown(family, family.bo)[1..] == [
      "Ring was renamed Brooch. Brooch is now willed to Ann, and no longer to Cousin Di. Brooch's kind changed.",
    ]
  })
}

test "what's undone within the pause, or done before the first opening, isn't shown" {
  play(() => {
    family = wishing()
    family.pause()
    family.rename_item("Clock", "Watch")
    family.rename_item("Watch", "Clock")
    family.add_item("Vase")
    family.remove_item("Vase")
    family.add_heir("Cy")
    family.remove_heir("Cy")
    family.open_wishes()
    expect family.open(family.ann).count(css(".corrections")) == 0
  })
}

test "points stay on a renamed belonging, which the wish list marks with its earlier names" {
  play(() => {
    family = wishing()
    family.spend(family.ann, [99, 1, 0])
    for (name, new_name) in [("Piano", "Lamp"), ("Lamp", "Desk lamp")] {
      family.pause()
      family.rename_item(name, new_name)
      family.open_wishes()
    }

    tab = family.open(family.ann, "wishes")
    marks: List<Text> = ["Corrected Earlier called Lamp, and before that Piano"]
    expect tab.value("Points for Desk lamp") == "99" and tab.value("Points for Clock") == "1"
    expect tab.texts(css(".mark")) == marks and tab.texts(css("li:has(.mark) h3")) == ["Desk lamp"]
    tab.close()

    wait(96h)
    family.close()
    later = family.open(family.ann, "wishes")
    expect later.texts(css(".mark")) == marks
    expect later.texts(css("li:has(.mark) .number")) == ["99 points"]
  })
}

test "an open wish list gains a mark for each kind of correction" {
  play(() => {
    family = wishing()
    tab = family.open(family.ann, "wishes")
    tab.type("Points for Piano", "60")
    family.pause()
    family.edit_item("Piano", piano => { piano.note = "A toy" })
    family.take_off_bequest("Ring")
    family.add_item("Vase")
    family.open_wishes()
    expect becomes_true(5s, () => tab.texts(css(".mark")) == ["Corrected", "Corrected", "Added"])
    expect tab.texts(css("li:has(.mark) h3")) == ["Piano", "Ring", "Vase"]
    expect tab.value("Points for Piano") == "60"
  })
}
