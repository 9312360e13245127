import random
import /share/points { Wishes }

fn valuation_of(item_ids: [Text], row: [Int], gave_none: Bool) -> Valuation {
  var points: Wishes = Map()
  for at, id in item_ids { points[id] = row[at] }
  Valuation { points, gave_none }
}

// Divides items that have one row of points for each heir, taking every row as it is.
fn divide_rows(item_ids: [Text], rows: [List<Int>]) -> List<List<Text>> {
  divide(rows.map(row => valuation_of(item_ids, row, false)), item_ids)
}

// Lists each share in order.
fn shares_of(item_ids: [Text], rows: [List<Int>]) -> List<Text> {
  divide_rows(item_ids, rows).map(it => it.sorted().join(" "))
}

test "heirs who want different things each get theirs" {
  expect shares_of(["piano", "clock", "quilt"], [[0, 0, 100], [100, 0, 0], [0, 100, 0]])
    == ["quilt", "piano", "clock"]
}

test "a contested item goes to whoever put more on it, and the other is made up with the rest" {
  expect shares_of(["piano", "clock", "quilt"], [[60, 20, 20], [70, 20, 10]])
    == ["clock quilt", "piano"]
}

test "whoever has least goes next, so one treasure is matched by several small things" {
  expect shares_of(["piano", "a", "b", "c", "d"], [[96, 1, 1, 1, 1], [0, 25, 25, 25, 25]])
    == ["piano", "a b c d"]
}

test "an heir who wants nothing more waits for one who does" {
  expect shares_of(["a", "b", "c", "d"], [[10, 0, 0, 90], [0, 50, 50, 0], [0, 0, 0, 100]])
    == ["a", "b c", "d"]
}

test "an heir who likes items equally leaves the one that another wants" {
  expect shares_of(["a", "b", "c"], [[50, 50, 0], [40, 15, 45]]) == ["b", "a c"]
}

test "an unfinished list counts in proportion, so it neither wins nor loses turns" {
  scale = each(1, 10)
  expect shares_of(["a", "b", "c"], [[70, 20, 10], [8 * scale, 0, 2 * scale]]) == ["b c", "a"]
  expect shares_of(["a", "b", "c"], [[0, 55, 45], [6 * scale, 0, 4 * scale]]) == ["b c", "a"]
}

test "what nobody wants is shared out evenly" {
  expect shares_of(["a", "b", "c", "d"], [[100, 0, 0, 0], [0, 100, 0, 0]]) == ["a c", "b d"]
}

test "a dead heat goes to the first heir, and there may be more heirs than items" {
  expect shares_of(["piano"], [[100], [100], [100]]) == ["piano", "", ""]
  expect shares_of([], [[], []]) == ["", ""]
}

// The first heir takes a, and the second takes b. Nobody envies the second, who takes c. The first
// now envies them, and so takes d. Then each would rather have the other's share.
test "shares are swapped when envy forms a loop" {
  expect shares_of(["a", "b", "c", "d"], [[40, 30, 25, 5], [38, 24, 20, 18]]) == ["b c", "a d"]
}

// This checks the brief's rules by plain arithmetic, without the definitions that the proof uses.
test "random estates are divided by the rules" (seed: u32) {
  var rng = random.new(seed)
  item_ids = List.filled_by(rng.below(12), at => "{at}")
  var rows = List<List<Int>>()
  for _ in 0..=rng.below(5) {
    var row = List<Int>()
    for _ in item_ids { row.push(rng.below(3) * rng.below(20)) }
    rows.push(row)
  }

  shares = divide_rows(item_ids, rows)
  expect shares.flat_map(share => copy share).sorted() == item_ids.sorted()
  for heir, row in rows {
    own = shares[heir].sum(id => row[id.to_int() else never])
    for share in shares {
      points = share.map(id => row[id.to_int() else never])
      expect points.sum() - (points.max() else 0) <= own
    }
  }
}

// ## A plain model of the turns in NOTES.md
// Items and heirs are numbers here, and `rows[heir][item]` is the points.

fn total(row: [Int], share: [Text]) -> Int { share.sum(id => row[id.to_int() else never]) }

fn keep_lowest(edit heirs: List<Int>, measure: fn(Int) -> F64) {
  lowest = heirs.map(heir => measure(heir)).min() else never
  heirs.retain(heir => measure(heir) == lowest)
}

fn model_turn(rows: [List<Int>], gave_none: [Bool], shares: [List<Text>], left: [Int]) -> Int {
  var heirs = List<Int>()
  for heir, share in shares {
    var is_envied = false
    for other, row in rows {
      if total(row, share) > total(row, shares[other]) { is_envied = true }
    }

    if not is_envied { heirs.push(heir) }
  }

  best = rows.map(row => left.map(item => row[item]).max() else never)
  spent = rows.map(row => F64(max(1, row.sum())))
  keep_lowest(edit heirs, heir => if best[heir] > 0 { 0.0 } else { 1.0 })
  keep_lowest(edit heirs, heir => F64(total(rows[heir], shares[heir])) / spent[heir])
  keep_lowest(edit heirs, heir => if gave_none[heir] { 1.0 } else { 0.0 })
  keep_lowest(edit heirs, heir => -F64(best[heir]) / spent[heir])
  keep_lowest(edit heirs, heir => F64(shares[heir].size))
  heirs[0]
}

// NOTES.md doesn't say which of several loops is swapped first, so this uses the real swaps.
fn expect_turns(rows: [List<Int>], gave_none: [Bool]) {
  var left = List.filled_by(rows[0].size, item => Int(item))
  item_ids = left.map(item => "{item}")
  heirs = List.filled_by(rows.size, at => valuation_of(item_ids, rows[at], gave_none[at]))
  var shares = List.filled(rows.size, List<Text>())
  while not left.is_empty() {
    heir = model_turn(rows, gave_none, shares, left)
    item = left.min_by(it => (-rows[heir][it], rows.sum(row => row[it]), it)) else never
    shares[heir].push("{item}")
    left.retain(it => it != copy item)
    swap_while_envy_loops(heirs, edit shares)
  }

  expect divide(heirs, item_ids) == shares
}

// An empty row is tried as it is, and as an heir who gave no points and so counts each item as one.
fn expect_models_turns(rows: [List<Int>]) {
  expect_turns(rows, rows.map(_ => false))
  if rows.any(row => row.sum() == 0) {
    counted = rows.map(row => row.map(points => if row.sum() == 0 { 1 } else { points }))
    expect_turns(counted, rows.map(row => row.sum() == 0))
  }
}

// So few points make for plenty of ties, and for lists of every total.
test "every estate of three heirs, three items and up to two points each follows the model" {
  for number in 0..3.pow(9) {
    rows = List.filled_by(3, heir => List.filled_by(3, item => number / 3.pow(3 * heir + item) % 3))
    expect_models_turns(rows)
  }
}

test "random estates follow the model" (seed: u32) {
  var rng = random.new(seed), rows = List<List<Int>>()
  (item_count, most) = (rng.below(12), 2 + rng.below(2) * rng.below(20))
  for _ in 0..=rng.below(5) {
    var row = List<Int>()
    for _ in 0..item_count { row.push(rng.below(most + 1)) }
    rows.push(row)
  }

  expect_models_turns(rows)
}
