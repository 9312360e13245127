import server/scenarios { Checkpoint, checkpoint, kill, set_peer, start, wait }
import ../agreements
import ../family { Family, divided_trio, last_letter_to, letters_to, preparing, undivided_trio }
import ../main { play }

with scenarios

// How many letters Ann, Bo, Cy and Erin have had.
fn counts(since: Checkpoint) -> List<Int> {
  wait(1m)
  ["ann", "bo", "cy", "erin"].map(name => letters_to(name, since))
}

test "the named heir is told of an offer, and then its maker and the executor of its acceptance" {
  play(() => {
    // The letters are the same whatever Cy's points are.
    trio = undivided_trio(cys_points: each([15, 15, 15, 15, 20, 20], [0, 0, 0, 0, 50, 50]))
    trio.close()
    wait(1m)
    since = checkpoint()
    offer = trio.offer(trio.ann, "Bo", "Clock", "Quilt Vase")
    expect counts(since) == [0, 1, 0, 0]
    trio.accept(trio.bo, offer)
    expect counts(since) == [1, 1, 0, 1]

    link = "https://app.example/estates/{trio.estate_id}/offers"
    offered = "Ann has made you an offer in Rose's estate. You can see it here:"
    accepted = "Bo has accepted an offer from Ann in Rose's estate. You can see who gave what here:"
    for (name, news) in [("Bo", offered), ("Ann", accepted), ("erin", accepted)] {
      expect last_letter_to(name.lower_ascii(), since).trim().lines()
        == ["Dear {name},", "", news, "", link]
    }
  })
}

test "nothing is mailed of an offer to any heir, a refusal, a withdrawal or a lapse" {
  play(() => {
    trio = divided_trio()
    declined = trio.offer(trio.ann, "Bo", "Piano")
    withdrawn = trio.offer(trio.ann, "Bo", "", "Vase")
    _ = trio.offer(trio.ann, "Bo", "Clock")
    wait(1m)
    since = checkpoint()
    desk = trio.offer(trio.cy, "anyone", "Desk")
    trio.decline(trio.bo, declined)
    trio.withdraw(trio.ann, withdrawn)
    trio.erin.send(trio.ticking("Clock"))
    expect counts(since) == [0, 0, 0, 0]

    accepting = Server.agreements.accept(trio.estate_id, desk)
    same_call = trio.bo.with_header("idempotency-key", "desk")
    for _ in 1..=2 { same_call.send(accepting) }
    for heir in [trio.ann, trio.bo] { expect heir.send(accepting) fails _ }
    expect counts(since) == [0, 0, 1, 1]
  })
}

test "an executor who is an heir gets one letter, and none for her own acceptance" {
  play(() => {
    (trio, since) = (divided_trio(is_ann_executor: true), checkpoint())
    others = trio.offer(trio.bo, "Cy", "Quilt")
    expect trio.offers_shown(trio.ann).is_empty() and counts(since) == [0, 0, 1, 0]
    expect trio.accept(trio.ann, others) fails e and e.message == "There's no such offer."
    trio.accept(trio.bo, trio.offer(trio.ann, "Bo", "Clock"))
    expect counts(since) == [1, 1, 1, 0]
    his = trio.offer(trio.bo, "Ann", "Vase")
    expect counts(since) == [2, 1, 1, 0]
    trio.accept(trio.ann, his)
    expect counts(since) == [2, 2, 1, 0]
    trio.accept(trio.cy, others)
    expect counts(since) == [3, 3, 1, 0]
  })
}

test "an executor whose address isn't in plain ASCII is told too" {
  play(() => {
    family = preparing(items: "Piano Clock", executor: "zoë")
    (ann, bo) = (family.ann, family.bo)
    family.open_wishes()
    family.spend(ann, [100, 0])
    family.spend(bo, [0, 100])
    family.close()
    since = checkpoint()
    family.accept(bo, family.offer(ann, "Bo", "Piano"))
    wait(1m)
    expect letters_to("zoë", since) == 1
  })
}

test "these letters don't count as invitations, and outlast an outage and a crash" {
  play(() => {
    trio = divided_trio(is_ann_executor: true)
    since = checkpoint()
    set_peer("smtp", :down)
    trio.accept(trio.bo, trio.offer(trio.ann, "Bo", "Clock"))

    // Three invitations have gone today, and these are the other 197.
    large = trio.another_estate("Large")
    large.add_item("Canoe")
    for number in 1..=28 { large.add_heir("heir{number}") }
    for round in 1..=7 {
      if round == 7 { large.add_heir("heir29") }
      large.open_wishes()
      large.pause()
    }

    expect large.open_wishes() fails e and e.message.contains("Try again tomorrow")
    trio.ann.send(trio.offering("Cy", "Piano"))
    kill()
    start([])
    set_peer("smtp", :ok)
    wait(20m)
    expect counts(since) == [1, 1, 1, 0]
  })
}
