// The rules for the record of corrections. Together they mean that at each reopening, it has just
// how the lists differ from the opening before, and that this stays until the estate is deleted.
part of state

fn guard_record(before: State, after: State, edit tx: saved_state.Tx) {
  kept_true = tx.keeps_rule(
    "a pause's corrections are just how the lists differ from the last opening",
    heirs_recorded(before, after) and items_recorded(before, after),
  )
  proved require kept_true

  kept_dated =
    tx.keeps_rule("each reopening is recorded, with its date", are_dated(before, after, tx.now))
  proved require kept_dated

  kept_fixed =
    tx.keeps_rule("the record of a reopening is never altered", is_fixed(before, after, tx.now))
  proved require kept_fixed
}

fn heirs_recorded(before: State, after: State) -> Bool {
  after.heirs.all_changes(before.heirs, (key, _, _) => is_heir_recorded(before, after, key))
    and after.heir_corrections.all_changes(before.heir_corrections, (key, _, _) => {
      is_heir_recorded(before, after, (key.0, key.2))
    })
}

fn items_recorded(before: State, after: State) -> Bool {
  after.items.all_changes(before.items, (key, _, _) => is_item_recorded(before, after, key))
    and after.item_corrections.all_changes(before.item_corrections, (key, _, _) => {
      is_item_recorded(before, after, (key.0, key.2))
    })
}

fn is_heir_recorded(before: State, after: State, key: (Text, Text)) -> Bool {
  round = before.paused_round(key.0) else return true
  if not after.estates.has(key.0) { return true }

  // The record has no addresses, so a new one has to come with a new heir.
  (was, now) = (before.heirs.get(key), after.heirs.get(key))
  (was is none or now is none or was == now)
    and keeps_up(
      before.heir_corrections.get((key.0, round, key.1)),
      after.heir_corrections.get((key.0, round, key.1)),
      was?.name,
      now?.name,
    )
}

fn is_item_recorded(before: State, after: State, key: (Text, Text)) -> Bool {
  round = before.paused_round(key.0) else return true
  if not after.estates.has(key.0) { return true }
  keeps_up(
    before.item_corrections.get((key.0, round, key.1)),
    after.item_corrections.get((key.0, round, key.1)),
    before.items.get(key).map(item => Listing(item)),
    after.items.get(key).map(item => Listing(item)),
  )
}

// As an entry in a list goes from `was` to `now`, its correction goes from `earlier` to `later`.
// That has to tell of the same opening as before, and be there just if the entry now differs.
fn keeps_up<T: Equal>(earlier: Correction<T>?, later: Correction<T>?, was: T?, now: T?) -> Bool {
  match (earlier, later) {
    (none, none) => now == was
    (some(undone), none) => now == undone.was
    (none, some(made)) => made.was == was and made.now == now and made.was != now
    (some(kept), some(made)) => made.was == kept.was and made.now == now and made.was != now
  }
}

fn are_dated(before: State, after: State, now: Moment) -> Bool {
  after.estates.all_changes(before.estates, (id, _, _) => {
    round = reopened_round(before, after, id) else return true
    after.reopenings.get((id, round)) == now
  })
}

// Only a pause that's under way gains corrections, and rounds never go back.
fn is_fixed(before: State, after: State, now: Moment) -> Bool {
  after.reopenings.all_changes(before.reopenings, (key, was, at) => {
    (was is none and at == now and reopened_round(before, after, key.0) == key.1)
      or (at is none and not after.estates.has(key.0))
  })
    and after.heir_corrections.all_changes(before.heir_corrections, (key, _, row) => {
      if after.estates.has(key.0) { before.paused_round(key.0) == key.1 } else { row is none }
    })
    and after.item_corrections.all_changes(before.item_corrections, (key, _, row) => {
      if after.estates.has(key.0) { before.paused_round(key.0) == key.1 } else { row is none }
    })
}

// The round whose pause this change ends, if it ends one.
fn reopened_round(before: State, after: State, estate_id: Str) -> Int? {
  if after.estates.get(estate_id)?.stage is not some(:wishing(_)) { return none }
  before.paused_round(estate_id)
}

// This is none unless wishes are paused, and so before they first open.
fn State.paused_round(self, estate_id: Str) -> Int? {
  estate = try @estates.get(estate_id)
  if estate.stage is :preparing and estate.round > 0 { estate.round } else { none }
}
