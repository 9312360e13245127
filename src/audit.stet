// Checks a division against the saved rows before it's saved. `divide` is proved, so this is for a
// slip in what it's given, or in how its answer is stored. It shares no code with either.
part of state

fn State.is_complete(self, estate_id: Str, division: Division) -> Bool {
  heir_ids = @heirs.all().under(estate_id).keys().map(key => key.1)
  unassigned = @items.all().under(estate_id).to_list().filter(row => row.1.willed_to is none)
  given = division.shares.flat_map(share => copy share.item_ids)
  division.shares.map(share => copy share.heir_id).sorted() == heir_ids.sorted()
    and given.sorted() == unassigned.map(row => copy row.0.1).sorted()
    and @estates.get(estate_id)?.stage is some(:divided(_))
}

fn State.is_fair(self, estate_id: Str, division: Division) -> Bool {
  division.shares.all(own => {
    saved = @saved_points((estate_id, own.heir_id))
    own_value = own.item_ids.sum(id => Int(saved.get(id) else 0))
    division.shares.all(other => {
      values = other.item_ids.map(id => Int(saved.get(id) else 0))
      values.sum() - (values.max() else 0) <= own_value
    })
  })
}
