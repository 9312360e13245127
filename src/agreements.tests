// Accepting offers, and what everyone is then sent.
import tasks
import server/scenarios { kill, start, wait }
import ./family { Family, divided_trio }
import ./main { play }
import ./handover

with scenarios

// Who gets each belonging, by the checklist.
fn Family.recipients(self) -> Text {
  @erin.send(Server.handover.checklist(@estate_id)).map(entry => copy entry.recipient).join(" ")
}

test "accepting moves everything at once, goes on the record, and outlasts a restart" {
  play(() => {
    trio = divided_trio()
    offer = trio.offer(trio.ann, "Bo", "Clock", "Quilt Vase")
    wait(30h)
    accepted_at = Clock.now()
    trio.accept(trio.bo, offer)
    for _ in 1..=2 {
      expect trio.recipients() == "Ann Bo Ann Ann Cy Cy Ann"
      expect trio.shares() == ["Ann: Piano Clock", "Bo: Quilt Vase", "Cy: Lamp Desk"]
      for person in [trio.erin, trio.ann, trio.bo, trio.cy] {
        expect trio.record_shown(person) == ["Ann gave Bo Clock, and Bo gave Ann Quilt Vase"]
        expect trio.offers_shown(person).is_empty()
      }

      at = trio.cy.send(Server.agreements.record(trio.estate_id))[0].at
      expect 0 <= at.ms() - accepted_at.ms() < 1_000  // A reply has whole milliseconds.
      expect trio.withdraw(trio.ann, offer) fails e and e.message.contains("already been accepted")
      kill()
      start([])
    }
  })
}

test "the other offers of a belonging lapse when it changes hands, even if it comes back" {
  play(() => {
    trio = divided_trio()
    to_bo = trio.offer(trio.ann, "Bo", "Clock", "Vase")
    to_cy = trio.offer(trio.ann, "Cy", "Clock", "Lamp")
    _ = trio.offer(trio.bo, "Cy", "", "Desk")
    trio.accept(trio.cy, to_cy)
    expect trio.accept(trio.bo, to_bo) fails e and e.message.starts_with("That offer has lapsed")
    expect trio.recipients() == "Ann Cy Bo Bo Ann Cy Ann"

    trio.accept(trio.ann, trio.offer(trio.cy, "Ann", "Clock"))
    expect trio.accept(trio.bo, to_bo) fails e and e.message.starts_with("That offer has lapsed")
    expect trio.offers_shown(trio.bo).sorted()
      == ["Ann to Bo: Clock for Vase (lapsed)", "Bo to Cy:  for Desk (open)"]
    expect trio.recipients() == "Ann Ann Bo Bo Ann Cy Ann"
    expect trio.record_shown(trio.bo)
      == ["Cy gave Ann Clock", "Ann gave Cy Clock, and Cy gave Ann Lamp"]
  })
}

test "an offer can be accepted only by its heir, while it's open, and as it was made" {
  play(() => {
    trio = divided_trio()
    clock = trio.offer(trio.ann, "Bo", "Clock")
    expect trio.accept(trio.ann, clock) fails e and e.kind is :forbidden
    for (gives, asks) in [("Piano", ""), ("Clock Piano", ""), ("Clock", "Vase")] {
      reworded = Seen.of(Proposal { ..clock.value, terms: trio.terms("Bo", gives, asks) })
      expect trio.accept(trio.bo, reworded) fails _
    }

    diverted = Seen.of(Proposal { ..clock.value, terms: trio.terms(each("Cy", "anyone"), "Clock") })
    expect trio.accept(trio.cy, diverted) fails e and e.kind is :not_found
    trio.decline(trio.bo, clock)
    expect trio.accept(trio.bo, clock) fails e and e.message == "That offer has been declined."
    expect trio.record_shown(trio.erin).is_empty()
  })
}

test "of two heirs who accept at the same moment, one gets it and the other is told" {
  play(() => {
    trio = divided_trio()
    desk = trio.offer(trio.cy, "anyone", "Desk")
    for person in [trio.cy, trio.erin] {
      expect trio.accept(person, desk) fails e and e.kind is :forbidden
    }

    accepting = Server.agreements.accept(trio.estate_id, desk)
    rivals = [trio.ann, trio.bo].map(heir => heir.with_header("idempotency-key", "desk"))
    simulate(only: [], () => {
      are_saved = tasks.map_index(2, at => rivals[at].post_call(accepting).status() == 200)
      expect are_saved[0] != are_saved[1]
      (winner, loser, name) = if are_saved[0] { (0, 1, "Ann") } else { (1, 0, "Bo") }
      expect rivals[loser].send(accepting) fails e and e.message.starts_with("That offer has gone.")

      // The winner's reply may have been lost.
      rivals[winner].send(accepting)
      expect trio.record_shown(trio.erin) == ["Cy gave {name} Desk"]
      expect trio.recipients() == "Ann Ann Bo Bo Cy {name} Ann"
    })
  })
}

test "an acceptance is saved whole and once, even if the server crashes or its disk fails" {
  play(() => {
    trio = divided_trio()
    accepting =
      Server.agreements.accept(trio.estate_id, trio.offer(trio.ann, "Bo", "Clock", "Vase"))
    same_call = trio.bo.with_header("idempotency-key", "swap")
    _ = simulate(() => same_call.post_call(accepting))
    same_call.send(accepting)
    expect trio.recipients() == "Ann Bo Bo Ann Cy Cy Ann" and trio.record_shown(trio.cy).size == 1
  })
}
