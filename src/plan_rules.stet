// The conditions that `State.rules` puts on plans.
import ../share/permission { permission_days }
import ./evidence
import ./reference { Mineral, Test }
import ./rule_facts { fits_results, has_test_under_way, is_new_attempt }
import ./state { State }

// Taking a plan away only ends permissions, so a curator's change may do that.
pub fn only_owner_plans(before: State, after: State, user_id: Str) -> Bool {
  after.plans.all_changes(before.plans, (id, _, plan) => {
    plan is none or before.specimens.get(id)?.owner == user_id
  })
}

pub fn starts_only_in_turn(before: State, after: State, now: Moment) -> Bool {
  after.trials.all_changes(before.trials, (key, old_trial, new_trial) => {
    not is_new_attempt(old_trial, new_trial)
      or after.tests.get(key.1)?.terms.mark is none
      or before.consents.get(key)?.is_planned != true
      or (is_in_plan(before, key.0, key.1) and is_turn(before, key.0, key.1, now))
  })
}

fn is_in_plan(db: State, specimen_id: Str, test_id: Str) -> Bool {
  claim result == evidence.is_in_plan(db, specimen_id, test_id)

  plan = db.plans.get(specimen_id) else return false
  plan.test_ids.has(test_id) and plan.test_ids.all(id => {
    word = db.consents.get((specimen_id, id)) else return true
    word.stance != :allowed
      or not word.is_planned
      or db.tests.get(id)?.revision == word.test_revision
  })
}

fn is_turn(db: State, specimen_id: Str, test_id: Str, now: Moment) -> Bool {
  claim result == evidence.is_turn(db, specimen_id, test_id, now)

  order: List<Text> = db.plans.get(specimen_id)?.test_ids else []
  earlier = order[..order.find(test_id) else order.size]
  tests = db.tests.all().values()
  tests.any(test => test.id == test_id and is_needed(db, specimen_id, test))
    and not has_test_under_way(db, specimen_id)
    and not tests.any(test => {
      comes_first(db, specimen_id, test, earlier, now) and is_needed(db, specimen_id, test)
    })
}

// It's a free test, or an earlier one that still has its permission from the plan.
fn comes_first(db: State, specimen_id: Str, test: Test, earlier: [Text], now: Moment) -> Bool {
  key: (Text, Text) = (specimen_id, test.id)
  latest = db.consents.get(key)
  if test.terms.mark is none {
    return not test.is_retired
      and not db.trials.has(key)
      and latest?.stance is not some(:asked | :refused)
  }

  earlier.has(test.id)
    and is_in_plan(db, specimen_id, test.id)
    and latest is some(word)
    and word.stance == :allowed
    and word.is_planned
    and word.test_revision == test.revision
    and now < word.at + 24h * permission_days
}

fn is_needed(db: State, specimen_id: Str, test: Test) -> Bool {
  claim result == evidence.is_needed(db, specimen_id, test)

  left = db.minerals.all().values().filter(it => fits_results(db, specimen_id, it))
  test.outcomes.any(outcome => {
    left.any(it => would_stay(it, test, outcome.id))
      and left.any(it => not would_stay(it, test, outcome.id))
  })
}

fn would_stay(mineral: Mineral, test: Test, outcome_id: Int) -> Bool {
  cell = mineral.cells.get(test.id) else return true
  cell.is_empty() or cell.has(outcome_id)
}
