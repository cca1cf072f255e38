// What the saved rows say that a specimen could be, and whose turn it is in its plan. None of this
// is built. It's the measure that the claims on the replies, on a Start and on the rules for
// reports and plans hold the code to.
import ./narrowing { Finding }
import ./reference { Mineral, Test }
import ./state { State }

// ## Candidates

// The brief's rule, in terms of the saved rows: none of this specimen's clear results contradicts
// the table. It doesn't matter whether the test has been retired.
pub spec fn is_possible(db: State, specimen_id: Str, mineral: Mineral) -> Bool {
  every finding: Finding {
    if gave(db, specimen_id, finding) { not narrowing.contradicts_table(finding, mineral) }
  }
}

pub spec fn gave(db: State, specimen_id: Str, finding: Finding) -> Bool {
  db.trials.row((specimen_id, finding.test_id))?.progress == :gave(finding.outcome_id)
}

pub spec fn are_findings_of(db: State, specimen_id: Str, found: [Finding]) -> Bool {
  (every finding in found { gave(db, specimen_id, finding) }) and every finding: Finding {
    if gave(db, specimen_id, finding) { found.has(finding) }
  }
}

pub spec fn has_test_under_way(db: State, specimen_id: Str) -> Bool {
  any key: (Text, Text) {
    key.0 == specimen_id and db.trials.row(key)?.progress == :under_way
  }
}

pub spec fn saved_minerals(db: State) -> List<Mineral> { db.minerals.entries().map(row => row.1) }

pub spec fn saved_tests(db: State) -> List<Test> { db.tests.entries().map(row => row.1) }

pub spec fn possible_minerals(db: State, specimen_id: Str) -> List<Mineral> {
  saved_minerals(db).filter(mineral => is_possible(db, specimen_id, mineral))
}

pub spec fn excluded_minerals(db: State, specimen_id: Str) -> List<Mineral> {
  saved_minerals(db).filter(mineral => not is_possible(db, specimen_id, mineral))
}

pub spec fn contradicted(all: [Mineral], found: [Finding]) -> List<Mineral> {
  all.filter(mineral => found.any(finding => narrowing.contradicts_table(finding, mineral)))
}

pub spec fn names_of(listed: [Mineral]) -> List<Text> { listed.map(mineral => Text(mineral.name)) }

// How many minerals would be possible if the specimen also gave this result.
pub spec fn count_left(db: State, specimen_id: Str, test_id: Text, outcome_id: Int) -> Int {
  possible_minerals(db, specimen_id)
    .count(mineral => not narrowing.contradicts_table(Finding { test_id, outcome_id }, mineral))
}

// ## A plan's turns

// One of the test's results would rule out some of the candidates and keep others.
pub spec fn is_needed(db: State, specimen_id: Str, test: Test) -> Bool {
  any outcome in test.outcomes {
    splits(db, specimen_id, Finding { test_id: test.id, outcome_id: outcome.id })
  }
}

pub spec fn splits(db: State, specimen_id: Str, finding: Finding) -> Bool {
  (any mineral in saved_minerals(db) {
    is_possible(db, specimen_id, mineral) and narrowing.contradicts_table(finding, mineral)
  })
    and any mineral in saved_minerals(db) {
      is_possible(db, specimen_id, mineral) and not narrowing.contradicts_table(finding, mineral)
    }
}

pub spec fn is_free(db: State, specimen_id: Str, test: Test) -> Bool {
  test.terms.mark is none
    and not test.is_retired
    and db.trials.row((specimen_id, test.id)) is none
    and db.consents.row((specimen_id, test.id))?.stance is not some(:asked | :refused)
}

// The specimen's plan has this test, and none has been revised while it had its permission.
pub spec fn is_in_plan(db: State, specimen_id: Str, test_id: Str) -> Bool {
  db.plans.row(specimen_id) is some(plan)
    and plan.test_ids.has(test_id)
    and every id in plan.test_ids {
      if db.consents.row((specimen_id, id)) is some(word)
          and word.stance == :allowed
          and word.is_planned {
        db.tests.row(id)?.revision == word.test_revision
      }
    }
}

pub spec fn has_plans_permission(db: State, specimen_id: Str, test: Test, now: Moment) -> Bool {
  test.terms.mark is not none
    and is_in_plan(db, specimen_id, test.id)
    and db.consents.row((specimen_id, test.id)) is some(word)
    and word.stance == :allowed
    and word.is_planned
    and word.test_revision == test.revision
    and now < word.at + 720h
}

pub spec fn is_earlier(db: State, specimen_id: Str, first_id: Str, second_id: Str) -> Bool {
  db.plans.row(specimen_id) is some(plan) and any at in 0..plan.test_ids.size {
    plan.test_ids[at] == first_id and every up_to in 0..=at { plan.test_ids[up_to] != second_id }
  }
}

// The conditions for starting a planned test.
pub spec fn is_turn(db: State, specimen_id: Str, test_id: Str, now: Moment) -> Bool {
  (any test in saved_tests(db) { test.id == test_id and is_needed(db, specimen_id, test) })
    and not has_test_under_way(db, specimen_id)
    and every test in saved_tests(db) {
      if is_needed(db, specimen_id, test) {
        not is_free(db, specimen_id, test)
          and not (is_earlier(db, specimen_id, test.id, test_id)
            and has_plans_permission(db, specimen_id, test, now))
      }
    }
}

// ## Lemmas about the candidates

// Narrowing by a specimen's findings applies the brief's rule to its saved results.
pub proof fn narrowed_by(db: State, specimen_id: Str, all: [Mineral], found: [Finding]) {
  require are_findings_of(db, specimen_id, found), is_permutation(all, saved_minerals(db))
  claim is_permutation(contradicted(all, found), excluded_minerals(db, specimen_id))
  claim is_permutation(narrowing.candidates(all, found), possible_minerals(db, specimen_id))

  prove every mineral in all {
    is_possible(db, specimen_id, mineral)
      == (not found.any(finding => narrowing.contradicts_table(finding, mineral)))
  }

  filter_same(
    all,
    it => not found.any(finding => narrowing.contradicts_table(finding, it)),
    it => is_possible(db, specimen_id, it),
  )
  filter_same(
    all,
    it => found.any(finding => narrowing.contradicts_table(finding, it)),
    it => not is_possible(db, specimen_id, it),
  )
  permutation_filter(all, saved_minerals(db), it => not is_possible(db, specimen_id, it))
  permutation_filter(all, saved_minerals(db), it => is_possible(db, specimen_id, it))
}

pub proof fn have_same_names(some_order: [Mineral], other_order: [Mineral]) {
  require is_permutation(some_order, other_order)
  claim is_permutation(names_of(some_order), names_of(other_order))

  permutation_map(some_order, other_order, mineral => Text(mineral.name))
}

pub proof fn left_is_counted(
  db: State,
  specimen_id: Str,
  possible: [Mineral],
  test: Test,
  outcome_id: Int,
) {
  require is_permutation(possible, possible_minerals(db, specimen_id))
  claim narrowing.left_by(possible, test, outcome_id).size
    == count_left(db, specimen_id, test.id, outcome_id)

  finding = Finding { test_id: test.id, outcome_id }
  filter_same(
    possible,
    it => not narrowing.rules_out(finding, it),
    it => not narrowing.contradicts_table(finding, it),
  )
  permutation_filter(
    possible,
    possible_minerals(db, specimen_id),
    it => not narrowing.contradicts_table(finding, it),
  )
}
