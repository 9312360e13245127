import tasks
import server/scenarios { kill, start, wait }
import ./belongings { Description }
import ./estates
import ./family { divided, preparing, wishing }
import ./main { play }
import ./shares
import ./stages

with scenarios

test "closing divides what the will doesn't assign, by the heirs' points" {
  play(() => {
    family = wishing()
    family.spend(family.ann, [60, 20, 20])
    family.spend(family.bo, [70, 20, 10])
    expect family.ann.send(Server.shares.outcome(family.estate_id)) fails e
      and e.message.contains("hasn't been divided")
    family.close()
    expect family.shares() == ["Ann: Clock Quilt", "Bo: Piano"]
  })
}

test "closing waits for every heir until the due date, and then counts an unfinished list as it is" {
  play(() => {
    family = wishing()
    family.spend(family.ann, [60, 20, 20])
    family.spend(family.bo, [9, 0, 0])
    wait(95h)
    expect family.erin.send(family.closing()) fails e and e.message.starts_with("Not every heir")
    wait(1h)
    family.close()
    expect family.shares() == ["Ann: Clock Quilt", "Bo: Piano"]
  })
}

test "an heir who never joined, or whose points were all on a bequest, still gets a share" {
  play(() => {
    family = wishing()
    family.spend(family.bo, [100, 0, 0])
    family.pause()
    family.leave_in_will("Piano", "Ann")
    family.add_item("Canoe")
    family.add_heir("Cy")
    family.open_wishes()
    family.spend(family.ann, [50, 30, 20])
    wait(96h)
    family.close()
    expect family.shares() == ["Ann: Clock", "Bo: Canoe", "Cy: Quilt"]
      or family.shares() == ["Ann: Clock", "Bo: Quilt", "Cy: Canoe"]
  })
}

test "a dead heat is settled by lot, and not by who was listed first" {
  play(() => {
    first = preparing()
    var outcomes = Set<Text>()
    for _ in 0..19 {
      family = first.another_estate("Another")
      for name in ["Ann", "Bo"] { family.add_heir(name) }
      family.add_item("Piano")
      family.open_wishes()
      family.spend(family.ann, [100])
      family.spend(family.bo, [100])
      family.close()
      _ = outcomes.add(family.shares()[0])
    }

    expect outcomes.keys().sorted() == ["Ann: ", "Ann: Piano"]
  })
}

test "only the executor closes, and not before wishes open" {
  play(() => {
    family = preparing()
    expect family.erin.send(family.closing()) fails e
      and e.message == "Wishes aren't open just now."
    family.open_wishes()
    wait(96h)
    expect family.ann.send(family.closing()) fails e
      and e.message == "Only the executor can do that."
  })
}

test "an executor who saw everyone as finished is stopped if an heir has started over" {
  play(() => {
    family = wishing()
    family.spend(family.ann, [60, 20, 20])
    family.spend(family.bo, [70, 20, 10])
    wait(96h)
    as_it_looked = family.closing()
    family.spend(family.bo, [0, 0, 0])
    expect family.erin.send(as_it_looked) fails e and e.code == "changed_elsewhere"
  })
}

test "a division is final, and lasts through a restart" {
  play(() => {
    family = divided()
    (id, erin, final) =
      (family.estate_id, family.erin, "The estate has been divided, and that's final.")
    kill()
    start([])
    expect erin.send(family.closing()) fails e and e.message == final
    expect erin.send(Server.stages.pause(id, Seen.of(1))) fails e and e.message == final
    expect erin.send(Server.stages.open(id, Clock.now() + 99h)) fails e and e.message == final
    expect erin.send(Server.belongings.add(id, Description { name: "Canoe" })) fails e
      and e.message == final
    expect erin.send(Server.estates.delete(id)) fails e and e.message == final
    expect family.ann.send(family.saving(family.ann, [100, 0, 0])) fails e and e.message == final
    expect family.shares() == ["Ann: Clock Quilt", "Bo: Piano"]
  })
}

test "an heir who saves as two closings arrive is either counted or told that it's too late" {
  play(() => {
    family = wishing()
    family.spend(family.ann, [60, 20, 20])
    family.spend(family.bo, [70, 20, 10])
    (saving, closing) = (family.saving(family.ann, [90, 5, 5]), family.closing())
    simulate(only: [], () => {
      are_saved = tasks.map_index(3, at => {
        (if at == 1 {
          family.ann.post_call(saving)
        } else {
          family.erin.post_call(closing)
        }).status() == 200
      })

      expect are_saved[0] != are_saved[2]
      expect family.shares()[0] == if are_saved[1] { "Ann: Piano" } else { "Ann: Clock Quilt" }
    })
  })
}

test "a closing is saved whole and once, even if the server crashes or its disk fails" {
  play(() => {
    family = wishing()
    family.spend(family.ann, [60, 20, 20])
    family.spend(family.bo, [70, 20, 10])
    (same_call, closing) = (family.erin.with_header("idempotency-key", "close"), family.closing())
    _ = simulate(() => same_call.post_call(closing))
    same_call.send(closing)
    expect family.shares() == ["Ann: Clock Quilt", "Bo: Piano"]
  })
}
