import server/scenarios { wait }
import ./family { preparing, wishing }
import ./main { play }
import ./estates

with scenarios

test "a list is finished only while all hundred points are spent" {
  play(() => {
    family = wishing()
    family.spend(family.ann, [50, 49, 0])
    expect family.points_of(family.ann) == [50, 49, 0] and family.finished_names().is_empty()
    family.spend(family.ann, [50, 49, 1])
    expect family.finished_names() == ["Ann"]
    family.spend(family.ann, [0, 0, 0])
    expect family.finished_names().is_empty()
  })
}

test "nobody spends more than a hundred points" {
  play(() => {
    family = wishing()
    expect family.ann.send(family.saving(family.ann, [50, 50, 1])) fails e
      and e.message.starts_with("That's 101 points")
    expect family.points_of(family.ann) == [0, 0, 0]
  })
}

test "points can't go on what the will assigns, or on what isn't listed" {
  play(() => {
    family = wishing()
    seen = family.ann.send(Server.wishes.mine(family.estate_id)).wishes
    wish = Wish { item_id: each(family.item("Ring").id, "nothing"), points: 100 }
    expect family.ann.send(
      Server.wishes.save(family.estate_id, Seen.of(1), Edit.of(seen, [wish]))
    ) fails e and e.message == "Points can go only on the belongings that are to be divided."
  })
}

test "only an heir has points, and only while wishes are open" {
  play(() => {
    family = preparing()
    expect family.ann.send(family.saving(family.ann, [100, 0, 0])) fails e
      and e.message == "Wishes aren't open just now."
    family.open_wishes()
    expect family.erin.send(family.saving(family.ann, [100, 0, 0])) fails e and e.kind is :forbidden
    expect family.erin.send(Server.wishes.mine(family.estate_id)) fails e and e.kind is :forbidden

    // The due date only lets the executor close.
    wait(100h)
    family.spend(family.ann, [100, 0, 0])
  })
}

test "a save from a device that's behind doesn't replace a newer one" {
  play(() => {
    family = wishing()
    from_phone = family.saving(family.ann, [100, 0, 0])
    family.spend(family.ann, [0, 100, 0])
    expect family.ann.send(from_phone) fails e and e.code == "changed_elsewhere"
    expect family.points_of(family.ann) == [0, 100, 0]
  })
}

test "after a pause, points are kept but each list has to be saved again" {
  play(() => {
    family = wishing()
    family.spend(family.ann, [50, 30, 20])
    from_old_screen = family.saving(family.ann, [50, 30, 20])
    family.pause()
    family.leave_in_will("Clock", "Bo")
    family.add_item("Canoe")
    family.open_wishes()

    expect family.points_of(family.ann) == [50, 20, 0] and family.finished_names().is_empty()
    expect family.ann.send(from_old_screen) fails e and e.message.contains("has changed the lists")
    family.spend(family.ann, [50, 20, 30])
    expect family.finished_names() == ["Ann"]
  })
}

test "an heir who is removed and added again starts with no points" {
  play(() => {
    family = wishing()
    family.spend(family.ann, [50, 30, 20])
    family.pause()
    family.remove_heir("Ann")
    family.add_heir("Ann")
    expect family.points_of(family.ann) == [0, 0, 0]
  })
}

test "an estate can be deleted after points have been saved" {
  play(() => {
    family = wishing()
    family.spend(family.ann, [50, 30, 20])
    family.pause()
    family.erin.send(Server.estates.delete(family.estate_id))
  })
}
