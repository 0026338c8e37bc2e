// Compares two sums exactly, either as a whole or for each worker.

pub table Comparison | symbol: Str {
  equal              | "="
  at_most            | "<="
  at_least           | ">="
}

// One row's part in a sum.
pub data Entry { worker: Text, units: Int }

// One side of a comparison. `constant` is the numbers that are written in the rule itself, so in a
// comparison for each worker, everyone gets it.
pub data Side { entries: List<Entry>, constant: i128 = 0 }

// The two sums of a comparison that doesn't hold.
pub data Mismatch { left: i128, right: i128 }

pub spec fn holds(left: Int, comparison: Comparison, right: Int) -> Bool {
  match comparison {
    :equal => left == right
    :at_most => left <= right
    :at_least => left >= right
  }
}

pub spec fn exact_total(side: Side) -> Int {
  side.constant + side.entries.sum(entry => entry.units)
}

pub spec fn exact_share(entries: [Entry], worker: Text) -> Int {
  entries.sum(entry => if entry.worker == worker { entry.units } else { 0 })
}

pub spec fn has_worker(entries: [Entry], worker: Text) -> Bool {
  entries.any(entry => entry.worker == worker)
}

fn compare(left: i128, comparison: Comparison, right: i128) -> Mismatch? {
  is_broken = match comparison {
    :equal => left != right
    :at_most => left > right
    :at_least => left < right
  }

  if is_broken { Mismatch { left, right } } else { none }
}

fn Side.total(self) -> i128 {
  var total = @constant
  for entry in @entries { total += entry.units }
  total
}

pub fn compare_totals(left: Side, comparison: Comparison, right: Side) -> Mismatch? {
  claim (result is none) == holds(exact_total(left), comparison, exact_total(right))
  claim if result is some(found) {
    found.left == exact_total(left) and found.right == exact_total(right)
  }

  compare(left.total(), comparison, right.total())
}

fn shares(entries: [Entry]) -> Map<Text, i128> {
  claim every worker: Text { result.has(worker) == has_worker(entries, worker) }
  claim every worker: Text { (result.get(worker) else 0) == exact_share(entries, worker) }

  var by_worker = Map<Text, i128>()
  for at, entry in entries {
    invariant every worker: Text { by_worker.has(worker) == has_worker(entries[..at], worker) }
    invariant every worker: Text {
      (by_worker.get(worker) else 0) == exact_share(entries[..at], worker)
    }

    by_worker.get_or_insert(entry.worker, 0) += entry.units
  }

  by_worker
}

pub spec fn worker_sum(side: Side, worker: Text) -> Int {
  side.constant + exact_share(side.entries, worker)
}

// Adds another sum to this one, or takes it away.
pub fn Side.add(edit self, take other: Side, is_subtracted: Bool) {
  spec sign_of_other = if is_subtracted { -1 } else { 1 }
  claim exact_total(self) == exact_total(old self) + sign_of_other * exact_total(old other)
  claim every worker: Text {
    worker_sum(self, worker)
      == worker_sum(old self, worker) + sign_of_other * worker_sum(old other, worker)
  }

  claim every worker: Text {
    has_worker(@entries, worker)
      == (has_worker(old @entries, worker) or has_worker((old other).entries, worker))
  }

  sign = if is_subtracted { -1 } else { 1 }
  @constant += sign * other.constant
  for entry in take other.entries {
    @entries.push(Entry { worker: entry.worker, units: sign * entry.units })
  }
}

// Compares the sums of each worker who is on either side. One who is on only one side has nothing
// on the other.
pub fn compare_each(left: Side, comparison: Comparison, right: Side) -> Map<Text, Mismatch> {
  claim every worker: Text {
    result.has(worker)
      == ((has_worker(left.entries, worker) or has_worker(right.entries, worker))
        and not holds(worker_sum(left, worker), comparison, worker_sum(right, worker)))
  }

  (left_shares, right_shares) = (shares(left.entries), shares(right.entries))
  workers = Set.of(left_shares.keys()).union(Set.of(right_shares.keys())).keys()
  var mismatches = Map<Text, Mismatch>()
  for at, worker in workers {
    invariant every other: Text {
      mismatches.has(other)
        == (workers[..at].has(other)
          and not holds(worker_sum(left, other), comparison, worker_sum(right, other)))
    }

    left_sum = left.constant + (left_shares.get(worker) else 0)
    right_sum = right.constant + (right_shares.get(worker) else 0)
    if compare(left_sum, comparison, right_sum) is some(found) { mismatches[worker] = found }
  }

  mismatches
}

fn side(rows: [(Str, Int)]) -> Side {
  Side { entries: rows.map(((worker, units)) => Entry { worker, units }) }
}

test "one unit is enough to tell two totals apart, however large they are" {
  huge = Int.max_value()
  left = side([("1", huge), ("2", huge)])
  expect compare_totals(left, :equal, left) is none
  expect compare_totals(left, :equal, side([("1", huge), ("2", huge - 1)]))
    == Mismatch { left: i128(huge) * 2, right: i128(huge) * 2 - 1 }
}

test "a tie meets every comparison" {
  expect compare_totals(side([("1", 5)]), each(Comparison.all), Side { entries: [], constant: 5 })
    is none
}

test "errors that cancel out in the total are found for each worker" {
  (earned, paid) = (side([("1", 4), ("2", 7), ("1", 6)]), side([("2", 8), ("1", 9)]))
  expect compare_totals(earned, :equal, paid) is none
  expect compare_each(earned, :equal, paid)
    == Map.of_pairs([("1", Mismatch { left: 10, right: 9 }), ("2", Mismatch { left: 7, right: 8 })])
}

test "a worker who is on only one side is compared with nothing" {
  expect compare_each(side([("1", 5)]), :equal, side([("2", 5)])).keys() == ["1", "2"]
}
