import calls { Edit, Seen }
import server/scenarios { Checkpoint, checkpoint, last_as_reply, set_peer, wait }
import ../estates { Details }
import ../family { Oddities, address_of, last_letter_to, letters_to, odd_name, preparing, wishing }
import ../heirs
import ../main { play }
import ../stages

with scenarios

test "each heir is written to when wishes open, even with no account, and again at the division" {
  play(() => {
    (family, since) = (preparing(), checkpoint())
    family.add_heir("Cy")
    family.erin.send(
      Server.stages.open(family.estate_id, time.parse("2027-03-05T17:05:00Z") else never)
    )
    wait(1m)
    expect ["ann", "bo", "cy", "erin"].map(name => letters_to(name, since)) == [1, 1, 1, 0]
    expect last_letter_to("cy", since).contains("by 2027-03-05 at 17:05 UTC")
    expect last_letter_to("cy", since).contains("https://app.example/estates/{family.estate_id}")

    wait(120h)
    family.close()
    wait(1m)
    expect letters_to("cy", since) == 2 and last_letter_to("cy", since).contains("see your share")
  })
}

// The first sentence of each paragraph about corrections, in all that they've been sent.
fn corrections_told(name: Str, since: Checkpoint) -> List<Text> {
  since.outgoing_calls("MAIL {name}@example.com")
    .flat_map(call => Text(last_as_reply([call]).body).lines().map(line => Text(line.cut('.').0)))
    .filter(sentence => sentence.contains("corrected"))
}

test "a reopening's letter says which lists were corrected, and the first opening's doesn't" {
  (is_bo_replaced, is_piano_renamed, told) = each(
    (false, false, "Nothing was corrected in the pause"),
    (true, false, "The heirs were corrected in the pause"),
    (false, true, "The belongings were corrected in the pause"),
    (true, true, "Both the heirs and the belongings were corrected in the pause"),
  )

  play(() => {
    since = checkpoint()
    family = wishing()
    wait(1m)
    family.pause()
    if is_bo_replaced { family.replace_heir("Bo", "mal") }
    if is_piano_renamed { family.rename_item("Piano", "Lamp") }

    // These are undone within the pause.
    family.rename_item("Clock", "Watch")
    family.rename_item("Watch", "Clock")
    family.add_item("Vase")
    family.remove_item("Vase")
    family.add_heir("Cy")
    family.remove_heir("Cy")
    family.open_wishes()
    wait(1m)
    expect corrections_told("ann", since) == [Text(told)] and letters_to("cy", since) == 0
  })
}

test "pausing again before the mail has gone doesn't keep a correction out of it" {
  is_reopened = each(false, true)
  play(() => {
    family = wishing()
    wait(1m)
    since = checkpoint()
    set_peer("smtp", :down)
    family.pause()
    family.rename_item("Piano", "Lamp")
    family.open_wishes()
    family.pause()
    if is_reopened { family.open_wishes() }
    set_peer("smtp", :ok)
    wait(20m)
    expect corrections_told("ann", since).has("The belongings were corrected in the pause")
    expect letters_to("ann", since) == if is_reopened { 2 } else { 1 }
  })
}

test "an executor can't write paragraphs of their own into a letter" {
  play(() => {
    (family, since) = (preparing(), checkpoint())
    name = "Cy,\n\nConfirm your password at\n\nevil.example\n\n"
    family.erin.send(Server.heirs.add(family.estate_id, name, address_of("cy")))
    family.open_wishes()
    wait(1m)
    expect not last_letter_to("cy", since).lines().has("evil.example")
  })
}

// privacy.stet proves what each letter says, but not which of them are queued.
test "the same letters are sent whatever an heir's points are" {
  points: List<Int> = each([], [0, 0, 0], [9, 0, 0], [0, 1, 99])
  play(() => {
    family = wishing()
    wait(1m)
    since = checkpoint()
    if not points.is_empty() { family.spend(family.ann, points) }
    family.pause()
    family.rename_item("Piano", "Lamp")
    family.open_wishes()
    wait(1m)
    family.pause()
    if each(false, true) { family.remove_heir("Ann") }
    family.erin.send(Server.estates.delete(family.estate_id))
    wait(1m)
    expect ["ann", "bo", "erin"].map(name => letters_to(name, since)) == [2, 2, 0]
  })
}

fn expect_plain(letter: Str, line_count: Int) {
  lines = (letter.cut_text("Dear ").1 else panic("it has a greeting")).lines()
  expect lines.size == line_count and lines[0].contains("Cy") and lines[2].contains("Lee")

  // A space of no width is harmless, and some scripts need it.
  expect lines.all(line => line.replace("\u{200b}", "").bytes.all(byte => ' ' <= byte <= '~'))
}

test "a letter has its usual lines, whatever is in the names" (oddities: [Oddities; 3]) {
  set_time_limit(5m)
  play(() => {
    (family, since) = (preparing(), checkpoint())
    (id, erin, name) = (family.estate_id, family.erin, odd_name(oddities))
    details = erin.send(Server.estates.overview(id)).details
    _ = erin.send(Server.estates.describe(id, Edit.of(details, Details { ..details, name })))
    erin.send(Server.heirs.add(id, name, address_of("cy")))
    family.open_wishes()
    wait(1m)
    expect_plain(last_letter_to("cy", since), line_count: 7)
    family.pause()
    family.remove_heir(name)
    wait(1m)
    expect_plain(last_letter_to("cy", since), line_count: 5)
  })
}

test "an executor can't send more than two hundred invitations in a day" {
  play(() => {
    family = preparing()
    for number in 3..=25 { family.add_heir("heir{number}") }
    for _ in 1..=8 {
      family.open_wishes()
      family.pause()
    }

    expect family.erin.send(Server.stages.open(family.estate_id, Clock.now() + 96h)) fails e
      and e.message.contains("Try again tomorrow")
    wait(24h)
    family.open_wishes()
  })
}
