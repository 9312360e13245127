import test_tabs { BrowserTab, css }
import server/scenarios { becomes_true, kill, start, wait }
import ./family { preparing, wishing }
import ./main { play }
import ./estates

with scenarios

test "a list is finished only while all hundred points are spent" {
  play(() => {
    family = wishing()
    family.spend(family.ann, [50, 49, 0])
    expect family.points_of(family.ann) == [50, 49, 0] and family.finished_names().is_empty()
    family.spend(family.ann, [50, 49, 1])
    expect family.finished_names() == ["Ann"]
    family.spend(family.ann, [0, 0, 0])
    expect family.finished_names().is_empty()
  })
}

test "nobody spends more than a hundred points" {
  play(() => {
    family = wishing()
    expect family.ann.send(family.saving(family.ann, [50, 50, 1])) fails e
      and e.message.starts_with("That's 101 points")
    expect family.points_of(family.ann) == [0, 0, 0]
  })
}

test "points can't go on what the will assigns, or on what isn't listed" {
  play(() => {
    family = wishing()
    seen = family.ann.send(Server.wishes.mine(family.estate_id)).wishes
    wish = Wish { item_id: each(family.item("Ring").id, "nothing"), points: 100 }
    expect family.ann.send(
      Server.wishes.save(family.estate_id, Seen.of(1), Edit.of(seen, [wish]))
    ) fails e and e.message == "Points can go only on the belongings that are to be divided."
  })
}

test "only an heir has points, and only while wishes are open" {
  play(() => {
    family = preparing()
    expect family.ann.send(family.saving(family.ann, [100, 0, 0])) fails e
      and e.message == "Wishes aren't open just now."
    family.open_wishes()
    expect family.erin.send(family.saving(family.ann, [100, 0, 0])) fails e and e.kind is :forbidden
    expect family.erin.send(Server.wishes.mine(family.estate_id)) fails e and e.kind is :forbidden

    // The due date only lets the executor close.
    wait(100h)
    family.spend(family.ann, [100, 0, 0])
  })
}

test "a save from a device that's behind doesn't replace a newer one" {
  play(() => {
    family = wishing()
    from_phone = family.saving(family.ann, [100, 0, 0])
    family.spend(family.ann, [0, 100, 0])
    expect family.ann.send(from_phone) fails e and e.code == "changed_elsewhere"
    expect family.points_of(family.ann) == [0, 100, 0]
  })
}

test "after a pause, points are kept but each list has to be saved again" {
  play(() => {
    family = wishing()
    family.spend(family.ann, [50, 30, 20])
    from_old_screen = family.saving(family.ann, [50, 30, 20])
    family.pause()
    family.leave_in_will("Clock", "Bo")
    family.add_item("Canoe")
    family.open_wishes()

    expect family.points_of(family.ann) == [50, 20, 0] and family.finished_names().is_empty()
    expect family.ann.send(from_old_screen) fails e and e.message.contains("has changed the lists")
    family.spend(family.ann, [50, 20, 30])
    expect family.finished_names() == ["Ann"]
  })
}

test "points come back when a bequest is taken off, unless the heir has saved meanwhile" {
  (has_saved, on_clock) = each((false, 30), (true, 0))
  play(() => {
    family = wishing()
    family.spend(family.ann, [50, 30, 20])
    family.pause()
    family.leave_in_will("Clock", "Cousin Di")
    family.open_wishes()
    if has_saved { family.spend(family.ann, [50, 20]) }
    family.pause()
    family.take_off_bequest("Clock")
    family.open_wishes()
    expect family.points_of(family.ann) == [50, on_clock, 20]
  })
}

test "an heir who is removed and added again starts with no points" {
  play(() => {
    family = wishing()
    family.spend(family.ann, [50, 30, 20])
    family.pause()
    family.remove_heir("Ann")
    family.add_heir("Ann")
    expect family.points_of(family.ann) == [0, 0, 0]
  })
}

test "an estate can be deleted after points have been saved" {
  play(() => {
    family = wishing()
    family.spend(family.ann, [50, 30, 20])
    family.pause()
    family.erin.send(Server.estates.delete(family.estate_id))
  })
}

// ## Through the page

test "an heir spreads their points, and the others see only that they've finished" with test_tabs {
  play(() => {
    family = wishing()
    (ann, erin) = (family.open(family.ann), family.open(family.erin))
    ann.click("Spread my points")
    expect ann.texts(css(".wishes h3")) == ["Piano", "Clock", "Quilt"]
    ann.type("Points for Piano", "60")
    ann.type("Slider for Quilt", "25")
    expect ann.is_visible("15 points left") and ann.value("Points for Quilt") == "25"
    expect ann.count(css("progress[value='85'][max='100']")) == 1
    ann.click("Save for later")
    expect erin.has_text(css(".next-step"), "0 of 2 heirs finished")
    expect ann.is_visible("Saved, but not finished")

    ann.type("Points for Clock", "16")
    expect ann.is_visible("1 point too many") and ann.is_disabled("Save for later")
    ann.type("Points for Clock", "15")
    expect ann.is_visible("Not saved yet")
    ann.click("Save my wishes")
    expect ann.is_visible("Saved. Your list is finished")
      and family.points_of(family.ann) == [60, 15, 25]

    expect becomes_true(
      5s,
      () => erin.texts(css(".list .status")) == ["Finished", "Hasn't opened it yet"],
    )
    expect erin.has_text(css(".next-step"), "1 of 2 heirs finished")
    expect not erin.is_visible("My wishes")
  })
}

test "points can be spread evenly, or scaled to fit" with test_tabs {
  play(() => {
    family = wishing()
    tab = family.open(family.ann, "wishes")
    tab.click("Spread evenly")
    expect tab.value("Points for Piano") == "34" and tab.value("Points for Quilt") == "33"
    tab.type("Points for Piano", "99")
    tab.type("Points for Clock", "")
    tab.click("Scale to 100")
    tab.click("Save my wishes")
    expect family.points_of(family.ann) == [75, 0, 25]
  })
}

test "a number that's out of range is explained, and nothing is saved" with test_tabs {
  play(() => {
    family = wishing()
    tab = family.open(family.ann, "wishes")
    tab.type("Points for Piano", each("101", "-1"))
    tab.click("Save for later")
    expect tab.is_visible("Give from 0 to 100 points.")
      and family.points_of(family.ann) == [0, 0, 0]
  })
}

test "scaling doesn't erase a favorite that was given too many points" with test_tabs {
  play(() => {
    family = wishing()
    tab = family.open(family.ann, "wishes")
    tab.type("Points for Piano", "150")
    tab.type("Points for Clock", "50")
    if tab.is_visible("Scale to 100") { tab.click("Scale to 100") }
    expect tab.value("Points for Piano") == "150" and tab.value("Points for Clock") == "50"
  })
}

type Typed = Int where -20 <= it <= 160
type Entry = blank | whole(Typed) | and_a_half(Typed) | word

table text_of(entry: Entry) -> Text {
  :blank         => ""
  :whole(n)      => "{n}"
  :and_a_half(n) => "{n}.5"
  :word          => "lots"
}

fn points_in(entry: Entry) -> Int? {
  match entry {
    :blank => 0
    :whole(n) if 0 <= n <= 100 => Int(n)
    else => none
  }
}

test "the tally and scaling go by all that's typed, or else wait for it to be mended" (
  entries: [Entry; 3],
) with test_tabs {
  set_time_limit(5m)
  play(() => {
    family = wishing()
    tab = family.open(family.ann, "wishes")
    fields = ["Points for Piano", "Points for Clock", "Points for Quilt"]
    for at, entry in entries { tab.type(fields[at], text_of(entry)) }
    [tally] = tab.texts(css(".tally b")) else panic("there's one tally")
    scaling = css(".tally button[type=button]")
    points = entries.filter_map(points_in)
    if points.size < entries.size {
      expect tally == "Use whole numbers from 0 to 100" and tab.count(scaling) == 0
      return
    }

    total = points.sum()
    expect tally.starts_with(if total == 100 { "All 100" } else { "{(100 - total).abs()} point" })
    if total != 100 { tab.click(scaling) }
    tab.click("Save my wishes")

    // Each item is within a point of its exact part of the hundred.
    for at, saved in family.points_of(family.ann) {
      expect total == 0 or (saved * total - points[at] * 100).abs() < total
    }
  })
}

test "points are saved through a lost reply, and last through a restart" with test_tabs {
  play(() => {
    family = wishing()
    tab = family.open(family.ann, "wishes")
    tab.type("Points for Clock", "100")
    tab.set_network(each(:lost_request(1), :lost_reply(1), :repeat(5s)))
    tab.click("Save my wishes")
    wait(45s)
    expect tab.is_visible("Saved. Your list is finished")
    kill()
    start([])
    expect family.open(family.ann, "wishes").value("Points for Clock") == "100"
  })
}

test "an open list follows a pause, and asks to be saved again afterward" with test_tabs {
  play(() => {
    family = wishing()
    family.spend(family.ann, [1, 0, 99])
    tab = family.open(family.ann, "wishes")
    family.pause()
    expect becomes_true(5s, () => tab.texts(css(".saved-points b")) == ["99 points", "1 point"])
    expect tab.texts(css(".saved-points li > div:not(.picture)")) == ["Quilt", "Piano"]

    family.add_item("Canoe")
    family.open_wishes()
    expect becomes_true(
      5s,
      () => tab.is_visible("The lists have changed. Check yours, and save it again"),
    )
    wait(1s)
    tab.click("Save my wishes")
    expect family.finished_names() == ["Ann"] and family.points_of(family.ann) == [1, 0, 99, 0]
  })
}

test "points that are being typed when the executor pauses aren't lost" with test_tabs {
  play(() => {
    family = wishing()
    tab = family.open(family.ann, "wishes")
    tab.type("Points for Piano", "60")
    family.pause()
    wait(5s)
    family.open_wishes()
    wait(5s)
    expect tab.value("Points for Piano") == "60"
  })
}

// The first press after the list has changed is stopped, so that the heir looks it over.
fn save_after_looking(tab: BrowserTab) {
  for _ in 0..2 {
    if tab.is_visible("Not saved yet") { tab.click("Save for later") }
    wait(2s)
  }
}

test "whatever a pause corrects, the typed points stay on what's left, and can be saved"
    with test_tabs {
  set_time_limit(5m)
  (has_saved, sees_pause) = (each(false, true), each(false, true))
  correction = each("none", "add", "remove typed", "bequeath typed", "remove untouched")
  play(() => {
    family = wishing()
    if has_saved { family.spend(family.ann, [10, 20, 30]) }
    tab = family.open(family.ann, "wishes")
    var shown =
      Map.of(["Piano", "Clock"], name => (Text(name), if name == "Piano" { 45 } else { 5 }))
    for name, points in shown { tab.type("Points for {name}", "{points}") }
    shown["Quilt"] = if has_saved { 30 } else { 0 }

    if not sees_pause { tab.set_network(:offline) }
    family.pause()
    match correction {
      "add" => family.add_item("Canoe")
      "remove typed" => family.remove_item("Clock")
      "bequeath typed" => family.leave_in_will("Clock", "Bo")
      "remove untouched" => family.remove_item("Quilt")
      else => {}
    }

    if correction == "add" { shown["Canoe"] = 0 }
    if correction.ends_with(" typed") { shown.retain((name, _) => name != "Clock") }
    if correction == "remove untouched" { shown.retain((name, _) => name != "Quilt") }
    wait(5s)
    if sees_pause {
      expect tab.has_text(css("main"), "Wishes are paused") and tab.is_disabled("Save for later")
    }

    family.open_wishes()
    tab.set_network(:ok)
    wait(1m)
    expect tab.texts(css(".wishes h3")) == shown.keys()
    expect tab.is_visible("{100 - shown.values().sum()} points left")

    save_after_looking(tab)
    expect family.points_of(family.ann) == shown.values()
  })
}

test "an item that leaves the division and comes back in one pause can be given points"
    with test_tabs {
  play(() => {
    family = wishing()
    if each(false, true) { family.spend(family.ann, [0, 20, 0]) }
    tab = family.open(family.ann, "wishes")
    tab.type("Points for Piano", "45")
    if each(false, true) { tab.type("Points for Clock", "5") }
    family.pause()
    family.leave_in_will("Clock", "Bo")
    wait(5s)
    family.take_off_bequest("Clock")
    family.open_wishes()
    wait(5s)
    expect tab.texts(css(".wishes h3")) == ["Piano", "Clock", "Quilt"]
    tab.type("Points for Clock", "9")
    save_after_looking(tab)
    expect family.points_of(family.ann) == [45, 9, 0]
  })
}

test "reading how the division works keeps what has been typed" with test_tabs {
  play(() => {
    family = wishing()
    tab = family.open(family.ann, "wishes")
    tab.type("Points for Piano", "60")
    tab.click("How the division works")
    expect tab.is_visible("What you can count on")
    expect tab.has_text(css("dialog"), "nobody put points on are then dealt round like cards, one")
    expect tab.has_text(css("dialog"), "level, one who gave points goes before one who gave none.")
    tab.click("Close")
    expect tab.value("Points for Piano") == "60"
  })
}
