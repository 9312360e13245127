// All the kinds of letter together. Each also has tests of its own.
import server/scenarios { Checkpoint, checkpoint, kill, set_peer, start, wait }
import ../family { Family, divided_trio, preparing }
import ../handover
import ../main { play }

with scenarios

const invited = "You're invited to make a wish list"
const reopened = "Please look over your wish list"
const divided = "The belongings have been divided"
const removed = "You've been removed as an heir"
const offered = "You've been made an offer"
const accepted = "An offer has been accepted"

// Waits for the mail to go, and returns all that someone has been sent.
fn subjects(name: Str, since: Checkpoint) -> List<Text> {
  wait(20m)
  since.outgoing_calls("MAIL {name}@example.com").map(call => call.header("subject"))
}

fn reopen_without_cy(family: Family) {
  family.pause()
  family.remove_heir("Cy")
  family.open_wishes()
}

test "each person is sent just their own letters, from the opening to an acceptance" {
  play(() => {
    (family, since) = (preparing(heirs: "Ann Bo Cy", items: "Piano Clock Quilt"), checkpoint())
    family.open_wishes()
    wait(1m)
    reopen_without_cy(family)
    wait(1m)
    family.spend(family.ann, [100])
    family.spend(family.bo, [0, 100])
    family.close()
    wait(1m)
    offer = family.offer(family.bo, "Ann", "Clock")
    wait(1m)
    family.accept(family.ann, offer)
    expect subjects("ann", since) == [invited, reopened, divided, offered]
    expect subjects("bo", since) == [invited, reopened, divided, accepted]
    expect subjects("cy", since) == [invited, removed]
    expect subjects("erin", since) == [accepted]
  })
}

test "letters of every kind wait out an outage and a restart, and each goes once" {
  play(() => {
    first = divided_trio()
    second = first.another_estate("Second")
    for name in ["Ann", "Bo", "Cy"] { second.add_heir(name) }
    second.add_item("Canoe")
    second.open_wishes()
    wait(1m)
    since = checkpoint()
    set_peer("smtp", :down)
    offer = first.offer(first.ann, "Bo", "Piano")
    reopen_without_cy(second)
    kill()
    start([])
    set_peer("smtp", :ok)
    expect subjects("ann", since) == [reopened]
    expect subjects("bo", since).sorted() == [reopened, offered]
    expect subjects("cy", since) == [removed]

    first.accept(first.bo, offer)
    piano = first.erin.send(Server.handover.checklist(first.estate_id))[0]
    expect piano.item.label == "Piano" and piano.recipient == "Bo"
  })
}

test "without the site's address, only a letter that has no link goes" {
  play(() => {
    family = preparing(heirs: "Ann Bo Cy")
    family.open_wishes()
    wait(1m)
    start(["SITE_URL="])
    since = checkpoint()
    reopen_without_cy(family)
    expect subjects("cy", since) == [removed] and subjects("ann", since).is_empty()
    start(["SITE_URL=https://app.example"])
    expect subjects("ann", since) == [reopened]
  })
}
