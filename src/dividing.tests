// How a closing deals out the leftovers, and treats an heir who gave no points.
import server/private_rows { Private }
import server/scenarios { kill, start, wait }
import ../share/points { worth }
import ./account { joined }
import ./family { Family, preparing }
import ./handover
import ./main { play }
import ./shares
import ./state { Heir, Item, WishList }

with scenarios

const household = "Piano Clock Quilt Mop Kettle Rug Stool Fan Iron"

const usual_shares: List<Text> = [
  "Ann: Piano Mop Stool",
  "Bo: Clock Kettle Fan",
  "Cy: Quilt Rug Iron",
]

// Wishes are open. If there's a ring, the will leaves it to Cy.
fn opened(items: Str = household, heirs: Str = "Ann Bo Cy") -> Family {
  family = preparing(heirs: heirs, items: items, ring_to: "Cy")
  family.open_wishes()
  family
}

fn spend(family: Family, cys_points: List<Int> = [10, 10, 80]) {
  family.spend(family.ann, [60, 20, 20])
  family.spend(family.bo, [20, 70, 10])
  family.spend(family.cy, cys_points)
}

fn closed(family: Family) -> List<Text> {
  family.close()
  family.shares()
}

fn checklist_of(family: Family) -> List<handover.Entry> {
  family.erin.send(Server.handover.checklist(family.estate_id))
}

test "leftovers are dealt round, and are then like any other belonging in a share" {
  play(() => {
    family = opened()
    spend(family)
    expect closed(family) == usual_shares
    outcome = family.ann.send(Server.shares.outcome(family.estate_id))
    valued = outcome.valuation?.points else panic("an heir has a valuation")
    expect outcome.shares.map(share => worth(valued, share.items.map(item => copy item.id)))
      == [60, 20, 20]
    expect checklist_of(family).count(entry => entry.basis is :division) == 9

    family.accept(family.bo, family.offer(family.ann, "Bo", "Mop"))
    mop = checklist_of(family)[3]
    expect mop.recipient == "Bo" and mop.basis is :agreement
  })
}

test "what the will assigns is no leftover, and takes nobody's turn" {
  play(() => {
    family = opened(items: "Piano Clock Quilt Mop Ring Kettle Rug Stool")
    spend(family)
    expect closed(family) == ["Ann: Piano Mop Stool", "Bo: Clock Kettle", "Cy: Quilt Rug"]
    ring = checklist_of(family)[4]
    expect ring.recipient == "Cy" and ring.basis is :will
  })
}

test "an estate may have no leftovers" {
  play(() => {
    family = opened(items: "Piano Clock Quilt")
    spend(family)
    expect closed(family) == ["Ann: Piano", "Bo: Clock", "Cy: Quilt"]
  })
}

test "one point keeps a belonging from being a leftover" {
  play(() => {
    family = opened()
    spend(family, cys_points: [10, 10, 79, 1])
    expect closed(family) == ["Ann: Piano Kettle Fan", "Bo: Clock Rug Iron", "Cy: Quilt Mop Stool"]
  })
}

test "an heir who is envied is dealt leftovers too" {
  play(() => {
    family = opened(heirs: "Ann Bo")
    family.spend(family.ann, [100])
    family.spend(family.bo, [80, 10, 10])
    expect closed(family) == ["Ann: Piano Mop Rug Fan", "Bo: Clock Quilt Kettle Stool Iron"]
  })
}

test "a point on an unfinished list counts" {
  play(() => {
    family = opened()
    spend(family, cys_points: [0, 0, 5, 0, 5])
    wait(96h)
    expect closed(family) == ["Ann: Piano Mop Fan", "Bo: Clock Rug Iron", "Cy: Quilt Kettle Stool"]
  })
}

test "a removed heir's points don't count" {
  play(() => {
    family = opened(heirs: "Ann Bo Cy Di")
    spend(family)
    family.spend(joined("di"), [0, 0, 0, 100])
    family.pause()
    family.remove_heir("Di")
    family.open_wishes()
    spend(family)
    expect closed(family) == usual_shares
  })
}

test "an heir who is removed and listed again goes last in the deal" {
  play(() => {
    family = opened(items: "Piano Clock Quilt Mop Kettle Rug Fan")
    family.pause()
    family.replace_heir("Ann", "ann")
    family.open_wishes()
    family.spend(family.ann, [100])
    family.spend(family.bo, [0, 100])
    family.spend(family.cy, [0, 0, 100])
    expect closed(family) == ["Bo: Clock Mop Fan", "Cy: Quilt Kettle", "Ann: Piano Rug"]
  })
}

test "leftovers are found at the closing, from lists that an earlier run of the server saved" {
  play(() => {
    family = opened()
    spend(family)
    kill()
    start([])
    expect closed(family) == usual_shares
  })
}

test "if nobody gave points, everything is dealt, in the order of the lists and not of names" {
  play(() => {
    family = opened(items: "Piano Clock Quilt Mop", heirs: "Cy Ann Bo")
    wait(96h)
    expect closed(family) == ["Cy: Piano Mop", "Ann: Clock", "Bo: Quilt"]
  })
}

// The plain deal would give Ann the iron, and so four belongings to Cy's two.
test "the last round passes over heirs, if it would leave one who gave no points two behind" {
  play(() => {
    family = opened()
    family.spend(family.ann, [100])
    family.spend(family.bo, [0, 100])
    wait(96h)
    expect closed(family) == ["Ann: Piano Quilt Rug", "Bo: Clock Mop Stool", "Cy: Kettle Fan Iron"]
  })
}

test "an heir who saved nothing doesn't take what another put points on first" {
  play(() => {
    family = opened(items: "Piano Clock Quilt")
    family.spend(family.ann, [90, 10])
    family.spend(family.bo, [100])
    wait(96h)
    expect closed(family) == ["Ann: Clock", "Bo: Piano", "Cy: Quilt"]
  })
}

// ## Generated estates
// `rows[heir][item]` is the points. Heirs and items are numbered in the order of their lists.

fn shares_of(rows: [List<Int>], items: [Int], seed: Int) -> List<List<Int>> {
  var db = State {}
  for item in items {
    db.items.put(("rose", item.zero_pad(2)), Item { name: "Something" })
  }

  for heir, row in rows {
    var points: Wishes = Map()
    for item in items { points[item.zero_pad(2)] = row[item] }
    db.heirs.put(("rose", "{heir}"), Heir { name: "Someone", address: "{heir}@example.com" })
    db.wish_lists.put(("rose", "{heir}"), Private("{heir}", WishList { points }))
  }

  fair_division(db, "rose", seed).shares.map(it => it.item_ids.map(id => id.to_int() else never))
}

// The different ways in which the lots can share out a piano, a clock and a quilt: 0, 1 and 2.
fn outcomes(rows: [List<Int>]) -> List<List<List<Int>>> {
  Set.of(List.filled_by(40, seed => shares_of(rows, [0, 1, 2], seed).map(it => it.sorted())))
    .keys()
    .sorted()
}

test "however the lots fall, the piano goes to the only heir who asked for it" {
  points = each(100, 1)
  expect outcomes([[points, 0, 0], [0, 0, 0]]) == [[[0, 1], [2]]]
  expect outcomes([[0, 0, 0], [points, 0, 0]]) == [[[1], [0, 2]]]
}

test "lots still settle a dead heat, and an heir who gave no points still gets their turns" {
  expect outcomes([[100, 0, 0], [100, 0, 0]]) == [[[0, 1], [2]], [[1], [0, 2]]]
  expect outcomes([[60, 30, 10], [0, 0, 0]]) == [[[0], [1, 2]]]
}

test "leftovers are spread evenly, move nothing else, and leave the division fair" (seed: u32) {
  var rng = random.new(seed), rows = List<List<Int>>()
  items = List.filled_by(1 + rng.below(16), item => Int(item))
  for _ in 0..2 + rng.below(4) {
    var row = List.filled(items.size, 0)
    for _ in 0..rng.below(3) * rng.below(6) { row[rng.below(items.size)] += 1 + rng.below(10) }
    rows.push(row)
  }

  wanted = items.filter(item => rows.any(row => row[item] > 0))
  shares = shares_of(rows, items, seed)
  expect shares.flat_map(share => copy share).sorted() == items
  expect shares.map(share => share.filter(item => wanted.has(item)))
    == shares_of(rows, wanted, seed)

  dealt = shares.map(share => share.count(item => not wanted.has(item)))
  expect dealt.all(count => dealt.all(other => count <= other + 1))
  for heir, row in rows {
    values = shares.map(share => share.map(item => if row.sum() == 0 { 1 } else { row[item] }))
    expect values.all(other => other.sum() - (other.max() else 0) <= values[heir].sum())
  }
}

// This doesn't go by the order of turns. Ann is anywhere in the list, and has any number of points.
test "heirs who gave no points never leave the one who did with less than her favorite" (
  seed: u32,
) {
  var rng = random.new(seed)
  items = List.filled_by(1 + rng.below(8), item => Int(item))
  var rows = List.filled(2 + rng.below(4), List.filled(items.size, 0))
  ann = rng.below(rows.size)
  for _ in 0..=rng.below(5) { rows[ann][rng.below(items.size)] += 1 + rng.below(20) }

  share = shares_of(rows, items, seed)[ann]
  expect rows[ann].all(points => points <= share.sum(item => rows[ann][item]))
}
