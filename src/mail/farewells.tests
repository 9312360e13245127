// The letter to an heir who loses their place in an estate.
import tasks
import test_tabs { css }
import server/scenarios { Checkpoint, checkpoint, kill, last_as_reply, set_peer, start, wait }
import ../account { joined }
import ../estates
import ../family { Family, last_letter_to, letters_to, preparing, wishing }
import ../heirs
import ../main { play }

with scenarios

// The invitations have been sent by now.
fn paused() -> Family {
  family = wishing()
  wait(1m)
  family.pause()
  family
}

test "an heir who is replaced is told at once, with the executor's address, and nobody else is" {
  play(() => {
    (family, _) = (paused(), joined("stranger"))
    since = checkpoint()
    family.replace_heir("Bo", "mal")
    wait(1m)
    expect letters_to("bo", since) == 1 and since.outgoing_calls("MAIL").size == 1
    letter = last_letter_to("bo", since)
    expect letter.contains("erin has removed you as an heir of Rose's estate.")
    expect letter.contains("erin@example.com") and not letter.contains("mal@")

    family.open_wishes()
    wait(1m)
    expect ["ann", "bo", "mal", "stranger"].map(name => letters_to(name, since)) == [1, 1, 1, 0]
  })
}

test "deleting a paused estate tells each heir, even when the day's invitations are used up" {
  play(() => {
    family = paused()
    large = family.another_estate("Large")
    large.add_item("Canoe")
    for number in 1..=22 { large.add_heir("heir{number}") }
    for _ in 1..=9 {
      large.open_wishes()
      large.pause()
    }

    expect family.open_wishes() fails e and e.message.contains("Try again tomorrow")
    since = checkpoint()
    family.erin.send(Server.estates.delete(family.estate_id))
    wait(1m)
    for name in ["ann", "bo"] {
      expect letters_to(name, since) == 1
      expect last_letter_to(name, since).contains("erin has deleted Rose's estate")
      expect last_letter_to(name, since).contains("erin@example.com")
    }
  })
}

test "nobody is told of a removal or a deletion before wishes have ever opened" {
  play(() => {
    (family, since) = (preparing(), checkpoint())
    family.remove_heir("Bo")
    family.erin.send(Server.estates.delete(family.estate_id))
    wait(1m)
    expect since.outgoing_calls("MAIL").is_empty()
  })
}

test "a removal's letter outlasts an outage, a crash and the estate itself" {
  play(() => {
    (family, since) = (paused(), checkpoint())
    set_peer("smtp", :down)
    removing = Server.heirs.remove(family.estate_id, family.heir_id("Bo"))
    for _ in 1..=2 { family.erin.send(removing) }
    family.erin.send(Server.estates.delete(family.estate_id))
    kill()
    start([])
    set_peer("smtp", :ok)
    wait(20m)
    expect letters_to("bo", since) == 1 and last_letter_to("bo", since).contains("removed you")
    expect letters_to("ann", since) == 1 and last_letter_to("ann", since).contains("has deleted")
  })
}

test "an heir gets one letter if two removals and a deletion arrive together" {
  play(() => {
    (family, since) = (paused(), checkpoint())
    removing = Server.heirs.remove(family.estate_id, family.heir_id("Bo"))
    calls_made = [copy removing, Server.estates.delete(family.estate_id), removing]
    simulate(only: [], () => {
      _ = tasks.map_index(3, at => family.erin.post_call(calls_made[at]))
      wait(10s)
      expect ["ann", "bo"].map(name => letters_to(name, since)) == [1, 1]
    })
  })
}

test "each confirmation says who will be emailed" with test_tabs {
  play(() => {
    family = paused()
    family.add_heir("Cy")
    tab = family.open(family.erin)
    tab.click("Remove Bo")
    expect tab.has_text(css("dialog"), "Bo will be emailed, with your name and address.")
    tab.click("Cancel")
    tab.click("Remove Cy")
    expect not tab.has_text(css("dialog"), "emailed")
    tab.click("Cancel")
    tab.click("Delete this estate")
    expect tab.has_text(css("dialog"), "Ann and Bo will be emailed, with your name and address.")
  })
}

// ## A plain model of who is told

type Person = ann | bo | cy
type People = List<Person> where it.size <= 5
type Reshuffles = List<People> where it.size <= 3

// Someone who is listed again has a new id.
data ModelHeir { id: Text, who: Person }

fn toggle_heir(family: Family, edit listed: List<ModelHeir>, who: Person) {
  if listed.find_where(heir => heir.who == who) is some(at) {
    family.remove_heir(who.name)
    _ = listed.remove(at)
  } else {
    family.add_heir(who.name)
    listed.push(ModelHeir { id: family.heir_id(who.name), who })
  }
}

// Each person is removed if they're an heir, and otherwise added. The executor then makes up the
// two heirs that wishes can't open without.
fn reshuffle(family: Family, edit listed: List<ModelHeir>, people: [Person]) {
  for who in people { toggle_heir(family, edit listed, who) }
  for who in Person.all {
    if listed.size < 2 and not listed.any(heir => heir.who == who) {
      toggle_heir(family, edit listed, who)
    }
  }
}

// No other letter has the executor's address.
fn farewells_to(name: Str, since: Checkpoint) -> Int {
  since.outgoing_calls("MAIL {name}@example.com")
    .count(call => Text(last_as_reply([call]).body).contains("erin@example.com"))
}

test "whoever was listed at an opening is told once when they lose their place, and nobody else is" (
  first: People,
  pauses: Reshuffles,
  is_deleted: Bool,
) {
  set_time_limit(5m)
  play(() => {
    var listed = List<ModelHeir>(), since = checkpoint()
    family = preparing(heirs: "")
    reshuffle(family, edit listed, first)
    family.open_wishes()
    for earlier, people in pauses {
      invited = copy listed
      family.pause()
      reshuffle(family, edit listed, people)
      if is_deleted and earlier == pauses.size - 1 {
        family.erin.send(Server.estates.delete(family.estate_id))
        listed.clear()
      } else {
        family.open_wishes()
      }

      wait(10s)
      for who in Person.all {
        expect farewells_to(who.name, since)
          == invited.count(heir => heir.who == who and not listed.has(heir))
      }

      since = checkpoint()
    }
  })
}
