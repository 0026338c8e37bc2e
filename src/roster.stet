// The central rule: every worker on the time sheets is accounted for exactly once.

// The workers for whom the rule is broken. Each is listed once, in order of first appearance.
pub data Gaps {
  missing: List<Text>,   // on the time sheets, but never accounted for
  repeated: List<Text>,  // accounted for more than once
  unknown: List<Text>,   // accounted for, but not on the time sheets
}

pub fn Gaps.is_empty(self) -> Bool {
  @missing.is_empty() and @repeated.is_empty() and @unknown.is_empty()
}

pub spec fn times(worker: Text, workers: [Text]) -> Int { workers.count(other => other == worker) }

// `worked` has the worker number of each row of the time sheets, and `accounted` that of each slip
// and each exception.
pub fn find_gaps(worked: [Text], accounted: [Text]) -> Gaps {
  claim every worker: Text {
    result.missing.has(worker) == (worked.has(worker) and not accounted.has(worker))
  }

  claim every worker: Text {
    result.repeated.has(worker) == (times(worker, accounted) > 1)
  }

  claim every worker: Text {
    result.unknown.has(worker) == (accounted.has(worker) and not worked.has(worker))
  }

  // There are no gaps just when nobody who worked is left out or paid twice, and no stranger is
  // paid.
  claim result.is_empty() == every worker: Text {
    times(worker, accounted) == if worked.has(worker) { 1 } else { 0 }
  }

  on_sheets = Set.of(worked)
  var seen = Set<Text>(), repeated = Set<Text>()
  for at, worker in accounted {
    invariant every other: Text { seen.has(other) == (times(other, accounted[..at]) > 0) }
    invariant every other: Text { repeated.has(other) == (times(other, accounted[..at]) > 1) }

    if seen.has(worker) { repeated.add(worker) } else { seen.add(worker) }
  }

  Gaps {
    missing: on_sheets.keys().filter(worker => not seen.has(worker)),
    repeated: repeated.keys(),
    unknown: seen.keys().filter(worker => not on_sheets.has(worker)),
  }
}

test "a worker may have many time sheet rows, in any order" {
  expect find_gaps(["2", "1", "2"], ["1", "2"]).is_empty()
}

test "equal row counts don't hide a worker who was swapped for another" {
  expect find_gaps(["1", "2", "3"], ["1", "1", "9"])
    == Gaps { missing: ["2", "3"], repeated: ["1"], unknown: ["9"] }
}

test "each worker is listed once" {
  expect find_gaps(["1", "1"], ["9", "9", "9"])
    == Gaps { missing: ["1"], repeated: ["9"], unknown: ["9"] }
}

test "leading zeros are part of a worker number" {
  expect find_gaps(["007"], ["7"]) == Gaps { missing: ["007"], repeated: [], unknown: ["7"] }
}
