// What a plan's figure means, and why it's kept. None of this is built.
import ./narrowing { Finding, contradicts_table }
import ./reference { Mineral, Test }

pub spec fn kept_by(possible: [Mineral], test_id: Text, outcome_id: Int) -> List<Mineral> {
  possible.filter(it => not contradicts_table(Finding { test_id, outcome_id }, it))
}

// The most candidates that any combination of clear results from these tests would leave.
pub spec fn worst_of_all(possible: [Mineral], tests: [Test]) -> Int {
  claim 0 <= result <= possible.size

  test = tests.first() else return possible.size
  greatest(test.outcomes.map(it => worst_of_all(kept_by(possible, test.id, it.id), tests[1..])))
}

pub spec fn greatest(counts: [Int]) -> Int {
  claim result >= 0 and (result == 0 or counts.has(result))
  claim every count in counts { count <= result }

  last = counts.last() else return 0
  max(greatest(counts[..counts.size - 1]), last)
}

// Fewer candidates never have a worse figure.
pub proof fn fewer_is_no_worse(possible: [Mineral], is_kept: fn(Mineral) -> Bool, tests: [Test]) {
  claim worst_of_all(possible.filter(is_kept), tests) <= worst_of_all(possible, tests)

  test = tests.first() else return
  prove every outcome in test.outcomes {
    worst_of_all(kept_by(possible.filter(is_kept), test.id, outcome.id), tests[1..])
      <= worst_of_all(kept_by(possible, test.id, outcome.id), tests[1..])
  } by {
    finding = Finding { test_id: test.id, outcome_id: outcome.id }
    filters_commute(possible, is_kept, it => not contradicts_table(finding, it))
    fewer_is_no_worse(kept_by(possible, test.id, outcome.id), is_kept, tests[1..])
  }
}

// The figure is that of the first test's worst result. One that keeps every candidate is the worst.
pub proof fn first_test_decides(possible: [Mineral], tests: [Test]) {
  require tests.size > 0
  claim every outcome in tests[0].outcomes {
    left = kept_by(possible, tests[0].id, outcome.id)
    worst_of_all(left, tests[1..]) <= worst_of_all(possible, tests)
      and (left.size < possible.size
        or worst_of_all(left, tests[1..]) == worst_of_all(possible, tests))
  }

  claim tests[0].outcomes.is_empty() or any outcome in tests[0].outcomes {
    worst_of_all(kept_by(possible, tests[0].id, outcome.id), tests[1..])
      == worst_of_all(possible, tests)
  }

  prove every outcome in tests[0].outcomes {
    worst_of_all(kept_by(possible, tests[0].id, outcome.id), tests[1..])
      <= worst_of_all(possible, tests[1..])
  } by {
    finding = Finding { test_id: tests[0].id, outcome_id: outcome.id }
    fewer_is_no_worse(possible, it => not contradicts_table(finding, it), tests[1..])
  }
}

proof fn filters_commute(all: [Mineral], first: fn(Mineral) -> Bool, second: fn(Mineral) -> Bool) {
  claim identical(all.filter(first).filter(second), all.filter(second).filter(first))

  if all.size > 0 { filters_commute(all[..all.size - 1], first, second) }
}

// An owner is never promised more than they get. Whatever results come `later`, once each test has
// given one or isn't needed, no more minerals are left than the figure said. That holds as long as
// the table only has results that their test lists.
pub proof fn figure_is_kept(possible: [Mineral], tests: [Test], later: [Finding]) {
  require every test in tests {
    every mineral in possible {
      any outcome in test.outcomes {
        not contradicts_table(Finding { test_id: test.id, outcome_id: outcome.id }, mineral)
      }
    }
  }

  require every test in tests {
    (any outcome in test.outcomes {
      later.has(Finding { test_id: test.id, outcome_id: outcome.id })
    })
      or every outcome in test.outcomes {
        left = left_after(possible, later)
        kept = kept_by(left, test.id, outcome.id).size
        kept == 0 or kept == left.size
      }
  }

  claim left_after(possible, later).size <= worst_of_all(possible, tests)

  left = left_after(possible, later)
  if left.is_empty() { return }
  prove every test in tests { is_settled(left, test) }
  settled_tests_keep_all(left, tests)
  fewer_is_no_worse(possible, it => not later.any(finding => contradicts_table(finding, it)), tests)
}

spec fn left_after(possible: [Mineral], later: [Finding]) -> List<Mineral> {
  possible.filter(it => not later.any(finding => contradicts_table(finding, it)))
}

spec fn is_settled(left: [Mineral], test: Test) -> Bool {
  any outcome in test.outcomes { kept_by(left, test.id, outcome.id).size == left.size }
}

proof fn settled_tests_keep_all(left: [Mineral], tests: [Test]) {
  require every test in tests { is_settled(left, test) }
  claim worst_of_all(left, tests) == left.size

  if tests.size > 0 { settled_tests_keep_all(left, tests[1..]) }
}
