// Which minerals a specimen could still be, and how much another test would tell us.
import ./reference { Mineral, Test }

// A clear result that a specimen gave.
pub data Finding { test_id: Text, outcome_id: Int }

// The brief's rule, for the claims below: the table has an answer here, and it's a different one.
pub spec fn contradicts_table(finding: Finding, mineral: Mineral) -> Bool {
  mineral.cells.get(finding.test_id) is some(cell)
    and cell.size > 0
    and every listed in cell { listed != finding.outcome_id }
}

pub fn is_blank(mineral: Mineral, test_id: Str) -> Bool {
  cell = mineral.cells.get(test_id) else return true
  cell.is_empty()
}

pub fn rules_out(finding: Finding, mineral: Mineral) -> Bool {
  claim result == contradicts_table(finding, mineral)

  not is_blank(mineral, finding.test_id)
    and not mineral.is_known_to_give(finding.test_id, finding.outcome_id)
}

pub fn candidates(minerals: [Mineral], findings: [Finding]) -> List<Mineral> {
  claim identical(
    result,
    minerals.filter(it => not findings.any(finding => contradicts_table(finding, it))),
  )

  // The specimen's real mineral is never lost, as long as what the table says of it is true.
  claim every mineral in minerals {
    if every finding in findings {
      is_blank(mineral, finding.test_id)
        or mineral.is_known_to_give(finding.test_id, finding.outcome_id)
    } {
      any kept in result { kept.id == mineral.id }
    }
  }

  minerals.filter(mineral => not findings.any(finding => rules_out(finding, mineral)))
}

// This copies no minerals, so it suits a long list of specimens.
pub fn count_candidates(minerals: [Mineral], findings: [Finding]) -> Size {
  claim result == candidates(minerals, findings).size

  minerals.count(mineral => not findings.any(finding => rules_out(finding, mineral)))
}

// This copies no minerals either.
pub fn positions_of_candidates(minerals: [Mineral], findings: [Finding]) -> List<Size> {
  claim every at in result { at < minerals.size }
  claim every at, mineral in minerals {
    result.has(at) == (not findings.any(finding => contradicts_table(finding, mineral)))
  }

  var positions = List<Size>()
  for at, mineral in minerals {
    invariant every earlier in positions { earlier < at }
    invariant every i in 0..at {
      positions.has(i) == (not findings.any(finding => contradicts_table(finding, minerals[i])))
    }

    if not findings.any(finding => rules_out(finding, mineral)) { positions.push(at) }
  }

  positions
}

// Whether one of the test's results would rule out some of the minerals at these positions, and
// keep others.
pub fn tells_apart(test: Test, minerals: [Mineral], positions: [Size]) -> Bool {
  test.outcomes.any(outcome => {
    finding = Finding { test_id: test.id, outcome_id: outcome.id }
    positions.any(at => rules_out(finding, minerals[at]))
      and positions.any(at => not rules_out(finding, minerals[at]))
  })
}

// The candidates that would be left if `test` gave this outcome.
pub fn left_by(possible: [Mineral], test: Test, outcome_id: Int) -> List<Mineral> {
  finding = Finding { test_id: test.id, outcome_id }
  possible.filter(mineral => not rules_out(finding, mineral))
}

// The most candidates that could be left after `test`.
pub fn worst_case(possible: [Mineral], test: Test) -> Size {
  claim every outcome in test.outcomes { left_by(possible, test, outcome.id).size <= result }
  claim test.outcomes.is_empty()
    or any outcome in test.outcomes { left_by(possible, test, outcome.id).size == result }

  test.outcomes.map(outcome => left_by(possible, test, outcome.id).size).max() else 0
}

// An owner is never promised more than they get. Once the test's result has joined the findings,
// no more minerals are possible than the figure that they were shown.
pub proof fn worst_case_is_kept(
  minerals: [Mineral],
  findings: [Finding],
  later: [Finding],
  test: Test,
  outcome_id: Int,
) {
  require test.lists(outcome_id)
  require later == findings + [Finding { test_id: test.id, outcome_id }]
  claim candidates(minerals, later).size <= worst_case(candidates(minerals, findings), test)
  claim candidates(minerals, later).size
    == left_by(candidates(minerals, findings), test, outcome_id).size

  newest = Finding { test_id: test.id, outcome_id }
  prove every mineral in minerals {
    later.any(finding => contradicts_table(finding, mineral))
      == (findings.any(finding => contradicts_table(finding, mineral))
        or contradicts_table(newest, mineral))
  }

  filter_twice(
    minerals,
    it => not findings.any(finding => contradicts_table(finding, it)),
    it => not rules_out(newest, it),
    it => not later.any(finding => contradicts_table(finding, it)),
  )
}

// Filtering by one condition and then another leaves as many as filtering by both at once.
proof fn filter_twice(
  all: [Mineral],
  first: fn(Mineral) -> Bool,
  second: fn(Mineral) -> Bool,
  both: fn(Mineral) -> Bool,
) {
  require every mineral in all { both(mineral) == (first(mineral) and second(mineral)) }
  claim all.filter(first).filter(second).size == all.filter(both).size

  if all.size > 0 { filter_twice(all[..all.size - 1], first, second, both) }
}
