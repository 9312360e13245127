// These tests break each rule in `State.rules` on purpose. The mutations never do, so nothing else
// would notice if a rule were weakened or removed.

// Erin is the executor of Rose's estate, and Ann and Bo are its heirs.
fn preparing() -> State {
  var db = State {}
  db.estates.put("rose", Estate { executor_id: "erin", name: "Rose's estate" })
  for id in ["ann", "bo"] {
    db.add_account(id, "Someone", "{id}@example.com")
    db.heirs.put(("rose", id), Heir { name: "Someone", address: "{id}@example.com" })
  }

  for id in ["piano", "clock", "quilt"] { db.items.put(("rose", id), Item { name: "Something" }) }
  db.items.put(("rose", "ring"), Item { name: "Ring", willed_to: "Di" })
  db
}

// The rules are run at `now`, and these wishes are due an hour later. Only Ann has finished.
const now = Moment.epoch() + 1000h

fn wishing() -> State {
  var db = preparing()
  move_to(edit db, :wishing(now + 1h))
  spend(edit db, "ann", [("piano", 60), ("clock", 40)])
  db.finished.put(("rose", "ann"), 0)
  db
}

fn move_to(edit db: State, stage: Stage) {
  _ = db.estates.update("rose", estate => { estate.stage = stage })
}

fn open_wishes(edit db: State, due: Moment) {
  move_to(edit db, :wishing(due))
  set_round(edit db, 1)
}

fn set_round(edit db: State, round: Int) {
  _ = db.estates.update("rose", estate => { estate.round = round })
}

fn spend(edit db: State, heir_id: Str, points: [(Text, Int)], owner: Str? = none) {
  var wishes: Wishes = Map()
  for (id, given) in points { wishes[id] = given }
  db.wish_lists.put(("rose", heir_id), Private(owner else heir_id, WishList { points: wishes }))
}

// Returns the name of the rule that stops `user_id` from making this edit, if any does.
fn broken_by(before: State, user_id: Str, role: Int = 0, make_edit: fn(edit State)) -> Text? {
  var after = copy before, tx = saved_state.fake_tx(user_id, now, role)
  make_edit(edit after)
  saved_state.run_rules(before, after, edit tx)
  tx.broken_rule.map(rule => "{rule.text()}")
}

test "only staff can set someone else's name" {
  rule = "only staff can set someone else's name"
  expect broken_by(State {}, "ann", db => db.names.put("ann", "Ann")) is none
  expect broken_by(State {}, "bo", db => db.names.put("ann", "Ann")) == rule
  expect broken_by(State {}, "bo", Role.staff.rank(), db => db.names.put("ann", "Ann")) is none
}

test "only its executor changes an estate" {
  rule = "only its executor changes an estate"
  renamed = Estate { executor_id: "erin", name: "Renamed" }
  taken_over = Estate { ..renamed, executor_id: "ann" }
  expect broken_by(preparing(), "erin", db => db.estates.put("rose", renamed)) is none
  expect broken_by(preparing(), "ann", db => db.estates.put(each("rose", "new"), renamed)) == rule
  expect broken_by(preparing(), each("ann", "erin"), db => db.estates.put("rose", taken_over))
    == rule
  expect broken_by(preparing(), "ann", db => db.estates.remove("rose")) == rule
}

test "an account can't take an heir's address" {
  expect broken_by(preparing(), "bo", db => db.addresses.put("bo", "ann@example.com"))
    == "an account's address is the one that it signs in with"
}

test "only the executor changes the lists, before wishes open" {
  rule = "only the executor changes the lists, before wishes open"
  expect broken_by(preparing(), "erin", db => db.heirs.remove(("rose", "bo"))) is none
  expect broken_by(preparing(), "erin", db => db.items.remove(("rose", "ring"))) is none
  expect broken_by(preparing(), "ann", db => db.heirs.remove(("rose", "bo"))) == rule
  expect broken_by(preparing(), "ann", db => db.items.remove(("rose", "ring"))) == rule
  expect broken_by(wishing(), "erin", db => db.heirs.remove(("rose", "bo"))) == rule
  expect broken_by(wishing(), "erin", db => db.items.remove(("rose", "ring"))) == rule
}

test "the stages go in order, and no due date is cut short" {
  rule = "the stages go in order, and no due date is cut short"
  expect broken_by(preparing(), "erin", db => open_wishes(edit db, now + 72h)) is none
  expect broken_by(preparing(), "erin", db => open_wishes(edit db, now + 71h)) == rule
  expect broken_by(preparing(), "erin", db => move_to(edit db, :divided(now))) == rule
  expect broken_by(wishing(), "erin", db => move_to(edit db, :wishing(now + 2h))) is none
  expect broken_by(wishing(), "erin", db => move_to(edit db, :wishing(now))) == rule
  expect broken_by(wishing(), "erin", db => db.estates.remove("rose")) == rule
}

fn pause(edit db: State, due: Moment?) {
  move_to(edit db, :preparing)
  _ = db.estates.update("rose", estate => { estate.paused_due = due })
}

test "a due date holds through a pause" {
  rule = "a due date holds through a pause"
  expect broken_by(wishing(), "erin", db => pause(edit db, now + 1h)) is none
  expect broken_by(wishing(), "erin", db => pause(edit db, each(none, some(now)))) == rule

  var paused = preparing()
  pause(edit paused, now + 100h)
  expect broken_by(paused, "erin", db => pause(edit db, each(none, some(now + 99h)))) == rule
  expect broken_by(paused, "erin", db => open_wishes(edit db, now + 99h)) == rule
  expect broken_by(paused, "erin", db => open_wishes(edit db, now + 100h)) is none
}

test "a new due date is at most 180 days off" {
  (rule, latest) = ("a new due date is at most 180 days off", now + 4320h)
  expect broken_by(preparing(), "erin", db => open_wishes(edit db, latest)) is none
  expect broken_by(preparing(), "erin", db => open_wishes(edit db, latest + 1ms)) == rule
  expect broken_by(wishing(), "erin", db => move_to(edit db, :wishing(latest + 1ms))) == rule

  var paused = preparing()
  pause(edit paused, latest + 1h)
  expect broken_by(paused, "erin", db => open_wishes(edit db, latest + 1h)) is none
  expect broken_by(paused, "erin", db => open_wishes(edit db, latest + 2h)) == rule
}

test "each opening of wishes starts a new round" {
  rule = "each opening of wishes starts a new round"
  expect broken_by(preparing(), "erin", db => move_to(edit db, :wishing(now + 72h))) == rule
  expect broken_by(each(preparing(), wishing()), "erin", db => set_round(edit db, each(-1, 1)))
    == rule
}

test "wishes are open only with two heirs or more" {
  var alone = preparing()
  alone.heirs.remove(("rose", "bo"))
  expect broken_by(alone, "erin", db => open_wishes(edit db, now + 72h))
    == "wishes are open only with two heirs or more"
}

test "a deleted estate or heir leaves nothing behind" {
  rule = "a deleted estate or heir leaves nothing behind"
  var paused = wishing()
  move_to(edit paused, :preparing)
  expect broken_by(paused, "erin", db => db.estates.remove("rose")) == rule
  expect broken_by(paused, "erin", db => db.heirs.remove(("rose", "ann"))) == rule
}

test "only an heir sets their points, while wishes are open" {
  rule = "only an heir sets their points, while wishes are open"
  other = each("ann", "erin")
  expect broken_by(wishing(), "bo", db => spend(edit db, "bo", [("piano", 9)])) is none
  expect broken_by(preparing(), "bo", db => spend(edit db, "bo", [("piano", 9)])) == rule
  expect broken_by(
    wishing(),
    other,
    db => spend(edit db, "bo", [("piano", 9)], owner: each("bo", other)),
  ) == rule
  expect broken_by(wishing(), "erin", db => db.wish_lists.remove(("rose", "ann"))) == rule
}

test "points go on what's to be divided, and a finished list has all 100" {
  rule = "points go on what's to be divided, and a finished list has all 100"
  expect broken_by(wishing(), "bo", db => spend(edit db, "bo", [("ring", 9)])) == rule
  expect broken_by(wishing(), "ann", db => spend(edit db, "ann", [("piano", 99)])) == rule
  expect broken_by(wishing(), each("bo", "erin"), db => db.finished.put(("rose", "bo"), 0)) == rule
  expect broken_by(wishing(), "erin", db => db.finished.remove(("rose", "ann"))) == rule

  // This empty list would count as finished once wishes had been paused and opened again.
  expect broken_by(wishing(), "bo", db => db.finished.put(("rose", "bo"), 1)) == rule

  // If a save could keep or drop an earlier round's mark, that could tell of the points.
  var reopened = wishing()
  set_round(edit reopened, 1)
  expect broken_by(reopened, "ann", db => spend(edit db, "ann", [("piano", 99)])) == rule
}

test "only an heir's own visit counts as theirs, and it's never undone" {
  rule = "only an heir's own visit counts as theirs, and it's never undone"
  var visited = preparing()
  visited.visits.put(("rose", "bo"), ())
  expect broken_by(preparing(), "bo", db => db.visits.put(("rose", "bo"), ())) is none
  expect broken_by(preparing(), each("ann", "erin"), db => db.visits.put(("rose", "bo"), ()))
    == rule
  expect broken_by(visited, each("bo", "erin"), db => db.visits.remove(("rose", "bo"))) == rule
  expect broken_by(visited, "erin", db => db.heirs.remove(("rose", "bo")))
    == "a deleted estate or heir leaves nothing behind"
  expect broken_by(wishing(), "ann", db => {
    spend(edit db, "ann", [])
    db.finished.remove(("rose", "ann"))
  }) == rule
}

// Bo has finished too, and has all his points on the quilt.
fn ready() -> State {
  var db = wishing()
  spend(edit db, "bo", [("quilt", 100)])
  db.finished.put(("rose", "bo"), 0)
  db
}

fn close(edit db: State, anns: List<Text>, bos: List<Text>, bo_id: Str = "bo") {
  shares = [Share { heir_id: "ann", item_ids: anns }, Share { heir_id: bo_id, item_ids: bos }]
  db.divisions.put("rose", Division { shares })
  move_to(edit db, :divided(now))
}

test "an estate is divided once, when everyone has finished or time is up" {
  rule = "an estate is divided once, when everyone has finished or time is up"
  var overdue = wishing(), closed = ready()
  move_to(edit overdue, :wishing(now))
  close(edit closed, ["piano", "clock"], ["quilt"])

  expect broken_by(
    each(ready(), overdue),
    "erin",
    db => close(edit db, ["piano"], ["clock", "quilt"]),
  ) is none
  expect broken_by(
    each(wishing(), copy closed),
    "erin",
    db => close(edit db, ["piano"], ["clock", "quilt"]),
  ) == rule
  expect broken_by(closed, "erin", db => db.divisions.remove("rose")) == rule
}

test "an estate has a division just when it's divided" {
  expect broken_by(ready(), "erin", db => move_to(edit db, :divided(now)))
    == "an estate has a division just when it's divided"
}

test "each item that the will doesn't assign goes to exactly one heir" {
  rule = "each item that the will doesn't assign goes to exactly one heir"
  expect broken_by(ready(), "erin", db => close(edit db, ["piano"], ["quilt"])) == rule
  expect broken_by(
    ready(),
    "erin",
    db => close(edit db, ["piano", "clock"], ["quilt", each("clock", "ring")]),
  ) == rule
  expect broken_by(
    ready(),
    "erin",
    db => close(edit db, ["piano", "clock"], ["quilt"], bo_id: each("ann", "erin")),
  ) == rule
}

test "no heir prefers another's share once its best item is set aside" {
  expect broken_by(ready(), "erin", db => close(edit db, ["clock"], ["piano", "quilt"])) is none
  expect broken_by(ready(), "erin", db => close(edit db, ["quilt"], ["piano", "clock"]))
    == "no heir prefers another's share once its best item is set aside"
}

// Ann has nothing on the quilt, so each of these divisions is fair to her.
test "an heir who gave no points to what's divided is owed a fair count of items" {
  var overdue = wishing()
  move_to(edit overdue, :wishing(now))
  match each("never saved", "saved nothing", "on a bequest", "on a removed item") {
    "saved nothing" => spend(edit overdue, "bo", [])
    "on a bequest" => spend(edit overdue, "bo", [("ring", 100)])
    "on a removed item" => spend(edit overdue, "bo", [("canoe", 100)])
    else => {}
  }

  expect broken_by(overdue, "erin", db => close(edit db, ["piano", "clock"], ["quilt"])) is none
  expect broken_by(overdue, "erin", db => close(edit db, ["piano", "clock", "quilt"], []))
    == "no heir prefers another's share once its best item is set aside"
}

test "an heir who gave even one point is judged by it, and not by a count of items" {
  var overdue = wishing()
  move_to(edit overdue, :wishing(now))
  spend(edit overdue, "bo", [("piano", 1)])
  expect broken_by(overdue, "erin", db => close(edit db, ["piano", "clock", "quilt"], [])) is none
}

fn tick(edit db: State, item_id: Text) {
  db.handovers.put(("rose", item_id), now)
  db.lapse_offers_of(("rose", item_id))
}

test "only the executor hands things over, after the division" {
  rule = "only the executor hands things over, after the division"
  var closed = ready()
  close(edit closed, ["piano", "clock"], ["quilt"])
  expect broken_by(closed, "erin", db => tick(edit db, "ring")) is none
  expect broken_by(closed, "ann", db => db.handovers.put(("rose", "ring"), now)) == rule
  expect broken_by(closed, "erin", db => db.handovers.put(("rose", "canoe"), now)) == rule
  expect broken_by(ready(), "erin", db => db.handovers.put(("rose", "ring"), now)) == rule
}

// ## The record of corrections

// Wishes are paused for the second time. The clock was added in the first pause.
fn correcting() -> State {
  var db = preparing()
  set_round(edit db, 2)
  db.reopenings.put(("rose", 1), now - 1h)
  db.item_corrections.put(("rose", 1, "clock"), Correction { was: none, now: listed("Something") })
  db
}

fn listed(name: Title) -> Listing { Listing(Item { name }) }

fn rename_piano(edit db: State, name: Title, recorded: (Title, Title)?) {
  db.items.put(("rose", "piano"), Item { name })
  db.item_corrections.remove(("rose", 2, "piano"))
  (was, is_now) = recorded else return
  db.item_corrections.put(("rose", 2, "piano"), Correction {
    was: listed(was),
    now: listed(is_now),
  })
}

const truthful = "a pause's corrections are just how the lists differ from the last opening"

test "no belonging changes in a pause without its correction" {
  piano = Item { name: "Something" }
  edited = each(
    Item { name: "Lamp" },
    Item { ..piano, kind: :art },
    Item { ..piano, note: "Broken" },
    Item { ..piano, willed_to: "Di" },
  )

  expect broken_by(correcting(), "erin", db => db.items.put(("rose", "piano"), edited)) == truthful
  expect broken_by(correcting(), "erin", db => db.items.put(("rose", "vase"), piano)) == truthful
  expect broken_by(correcting(), "erin", db => db.items.remove(("rose", "piano"))) == truthful
}

test "a correction goes from the last opening to the list as it is" {
  var renamed = correcting()
  rename_piano(edit renamed, "Lamp", ("Something", "Lamp"))
  expect broken_by(correcting(), "erin", db => { db = copy renamed }) is none
  expect broken_by(renamed, "erin", db => rename_piano(edit db, "Rug", ("Something", "Rug")))
    is none
  expect broken_by(renamed, "erin", db => rename_piano(edit db, "Something", none)) is none

  expect broken_by(renamed, "erin", db => rename_piano(edit db, "Lamp", none)) == truthful
  expect broken_by(renamed, "erin", db => rename_piano(edit db, "Rug", ("Lamp", "Rug"))) == truthful
  expect broken_by(renamed, "erin", db => rename_piano(edit db, "Rug", ("Something", "Lamp")))
    == truthful
  expect broken_by(renamed, "erin", db => {
    rename_piano(edit db, "Something", ("Something", "Something"))
  }) == truthful
}

test "no heir comes, goes or changes address in a pause without a correction" {
  (stand_in, gone) = (
    Heir { name: "Someone", address: "mal@example.com" },
    Correction<UserName> { was: "Someone", now: none },
  )

  expect broken_by(correcting(), "erin", db => db.heirs.put(("rose", each("bo", "mal")), stand_in))
    == truthful
  expect broken_by(correcting(), "erin", db => db.heirs.remove(("rose", "bo"))) == truthful
  expect broken_by(correcting(), "erin", db => db.heir_corrections.put(("rose", 2, "bo"), gone))
    == truthful
  expect broken_by(correcting(), "erin", db => {
    db.heirs.remove(("rose", "bo"))
    db.heir_corrections.put(("rose", 2, "bo"), gone)
  }) is none
}

fn reopen(edit db: State, recorded: Moment?) {
  move_to(edit db, :wishing(now + 72h))
  set_round(edit db, 3)
  if recorded is some(at) { db.reopenings.put(("rose", 2), at) }
}

test "each reopening is recorded, with its date" {
  expect broken_by(correcting(), "erin", db => reopen(edit db, now)) is none
  expect broken_by(correcting(), "erin", db => reopen(edit db, each(none, some(now - 1h))))
    == "each reopening is recorded, with its date"
}

test "the record of a reopening is never altered" {
  (rule, added) =
    ("the record of a reopening is never altered", Correction<UserName> { was: none, now: "Cy" })
  expect broken_by(correcting(), "erin", db => db.reopenings.remove(("rose", 1))) == rule
  expect broken_by(correcting(), "erin", db => db.reopenings.put(("rose", each(1, 2)), now)) == rule
  expect broken_by(correcting(), "erin", db => db.item_corrections.remove(("rose", 1, "clock")))
    == rule
  expect broken_by(
    each(correcting(), preparing(), wishing()),
    "erin",
    db => db.heir_corrections.put(("rose", each(0, 1), "cy"), added),
  ) == rule
}

test "a deleted estate's record goes with it" {
  expect broken_by(correcting(), "erin", db => {
    _ = db.heirs.remove_range(:under("rose"))
    _ = db.items.remove_range(:under("rose"))
    db.estates.remove("rose")
  }) == "a deleted estate or heir leaves nothing behind"
}

// ## Offers

// Ann holds the piano and the clock, and Bo the quilt.
fn trading() -> State {
  var db = ready()
  close(edit db, ["piano", "clock"], ["quilt"])
  db
}

const to_bo: OfferKey = ("rose", "ann", "bo", 0)

fn offer(edit db: State, to_id: Text, gives: List<Text>, asks: List<Text> = []) {
  versions = db.versions_of("rose", gives + asks)
  db.offers.put(("rose", "ann", to_id, 0), Offer { made_at: now, gives, asks, versions })
}

// Ann has offered Bo the clock for the quilt.
fn offered() -> State {
  var db = trading()
  offer(edit db, "bo", ["clock"], ["quilt"])
  db
}

fn answer(edit db: State, given: Answer?) {
  _ = db.offers.update(to_bo, it => { it.answer = given })
}

fn pass_on(edit db: State, item_id: Text, heir_id: Text) {
  db.holders.put(("rose", item_id), heir_id)
  db.lapse_offers_of(("rose", item_id))
}

const swap = Agreement {
  at: now,
  maker_id: "ann",
  taker_id: "bo",
  gives: ["clock"],
  asks: ["quilt"],
}

fn accept(edit db: State) {
  answer(edit db, :accepted)
  db.agreements.put(("rose", 0), swap)
  pass_on(edit db, "clock", "bo")
  pass_on(edit db, "quilt", "ann")
}

// The rule that stops Bo from accepting Ann's offer, and making this edit too.
fn broken_by_accepting(make_edit: fn(edit State)) -> Text? {
  broken_by(offered(), "bo", db => {
    accept(edit db)
    make_edit(edit db)
  })
}

test "an heir makes their own offers, of what the two heirs are free to give up" {
  rule = "an heir makes their own offers, of what the two heirs are free to give up"
  var ticked = trading()
  tick(edit ticked, "clock")
  expect broken_by(trading(), "ann", db => offer(edit db, each("bo", any_heir), ["clock"])) is none
  expect broken_by(trading(), each("bo", "erin"), db => offer(edit db, "bo", ["clock"])) == rule
  expect broken_by(each(ready(), ticked), "ann", db => offer(edit db, "bo", ["clock"])) == rule
  expect broken_by(trading(), "ann", db => offer(edit db, each("ann", "erin"), ["clock"])) == rule
  expect broken_by(trading(), "ann", db => offer(edit db, "bo", [each("quilt", "ring")])) == rule
  expect broken_by(trading(), "ann", db => offer(edit db, "bo", [], ["piano"])) == rule
  expect broken_by(trading(), "ann", db => offer(edit db, "bo", [])) == rule
  expect broken_by(trading(), "ann", db => offer(edit db, any_heir, ["piano", "clock"])) == rule
}

test "an offer is never edited, and is answered only while it's open, by the right heir" {
  rule = "an offer is never edited, and is answered only while it's open, by the right heir"
  var declined = offered(), lapsed = offered()
  answer(edit declined, :declined)
  lapsed.lapse_offers_of(("rose", "quilt"))
  expect broken_by(offered(), "ann", db => answer(edit db, :withdrawn)) is none
  expect broken_by(offered(), "bo", db => answer(edit db, :declined)) is none
  expect broken_by(offered(), each("bo", "erin"), db => answer(edit db, :withdrawn)) == rule
  expect broken_by(offered(), each("ann", "erin"), db => answer(edit db, :declined)) == rule
  expect broken_by(offered(), "ann", db => offer(edit db, "bo", ["piano"], ["quilt"])) == rule
  expect broken_by(offered(), "ann", db => db.offers.remove(to_bo)) == rule
  expect broken_by(declined, "bo", db => answer(edit db, none)) == rule
  expect broken_by(each(copy declined, lapsed), "bo", db => accept(edit db)) == rule
  expect broken_by(offered(), "bo", db => answer(edit db, :accepted)) == rule
  expect broken_by_accepting(db => db.agreements.put(("rose", 0), Agreement { ..swap, asks: [] }))
    == rule
}

test "the record gains just the offers that are accepted, and is never altered" {
  rule = "the record gains just the offers that are accepted, and is never altered"
  var agreed = offered()
  accept(edit agreed)
  backdated = Agreement { ..swap, at: now - 1h }
  expect broken_by(offered(), "bo", db => accept(edit db)) is none
  expect broken_by(offered(), each("ann", "erin"), db => accept(edit db)) == rule
  expect broken_by(each(trading(), offered()), "bo", db => db.agreements.put(("rose", 0), swap))
    == rule
  expect broken_by_accepting(db => db.agreements.put(("rose", 0), backdated)) == rule
  expect broken_by_accepting(db => db.agreements.put(("rose", 1), swap)) == rule
  expect broken_by(agreed, "bo", db => db.agreements.put(("rose", 1), swap)) == rule
  expect broken_by(agreed, "bo", db => db.agreements.put(("rose", 0), backdated)) == rule
  expect broken_by(agreed, each("bo", "erin"), db => db.agreements.remove(("rose", 0))) == rule
}

test "belongings change hands just as the record says, and never while ticked off" {
  rule = "belongings change hands just as the record says, and never while ticked off"
  var ticked = offered()
  ticked.handovers.put(("rose", each("clock", "quilt")), now)
  expect broken_by(ticked, "bo", db => accept(edit db)) == rule
  expect broken_by(trading(), each("ann", "erin"), db => pass_on(edit db, "clock", "bo")) == rule
  expect broken_by_accepting(db => pass_on(edit db, each("piano", "quilt"), "bo")) == rule
  expect broken_by_accepting(db => db.holders.remove(("rose", "clock"))) == rule
}

test "a belonging's offers lapse for good, just when it changes hands or is ticked off" {
  rule = "a belonging's offers lapse for good, just when it changes hands or is ticked off"
  var ticked = offered()
  tick(edit ticked, "clock")
  expect broken_by(offered(), "erin", db => db.handovers.put(("rose", "clock"), now)) == rule
  expect broken_by(offered(), "erin", db => db.lapse_offers_of(("rose", "clock"))) == rule
  expect broken_by(ticked, "erin", db => db.versions.remove(("rose", "clock"))) == rule
  expect broken_by_accepting(db => db.versions.remove(("rose", "quilt"))) == rule
}

// An earlier release gave Ann all the leftovers.
test "an estate that was divided before leftovers were dealt keeps its shares, and can carry on" {
  var earlier = ready()
  leftovers: List<Text> = ["mop", "kettle", "rug", "stool", "fan", "iron"]
  for id in leftovers { earlier.items.put(("rose", id), Item { name: "Something" }) }
  close(edit earlier, ["piano", "clock"] + leftovers, ["quilt"])
  tick(edit earlier, "mop")
  offer(edit earlier, "bo", ["clock"], ["quilt"])
  expect leftovers.all(id => earlier.holder_of("rose", id) == "ann")
  expect broken_by(earlier, "erin", db => tick(edit db, "rug")) is none
  expect broken_by(earlier, "bo", db => accept(edit db)) is none
}

// An earlier release saved the division and the tick, and nothing in the tables for offers.
test "an estate that was divided before there were offers keeps its holders and its ticks" {
  var earlier = trading()
  earlier.handovers.put(("rose", "piano"), now)
  expect ["piano", "clock", "quilt", "ring"].map(id => earlier.holder_of("rose", id))
    == [some("ann"), some("ann"), some("bo"), none]
  expect broken_by(earlier, "ann", db => offer(edit db, "bo", ["piano"])) is not none
  expect broken_by(earlier, "erin", db => db.handovers.remove(("rose", "piano"))) is none
  offer(edit earlier, "bo", ["clock"], ["quilt"])
  expect broken_by(earlier, "bo", db => accept(edit db)) is none
}
