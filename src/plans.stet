// A plan is a few tests that leave a mark, which an owner allows in one step.
import calls
import ../share/plan_size { max_plan_size }
import ./mineral_tests
import ./reference { Test }
import ./state { State }
import ./trials

// The tests that have these ids, in the same order, if they could make a plan now.
pub fn checked_tests(db: State, specimen_id: Str, test_ids: [Text]) -> List<Test> {
  if not (1 <= test_ids.size <= max_plan_size) {
    fail calls.invalid("A plan has from 1 to {max_plan_size} tests.")
  }

  var tests = List<Test>()
  for at, test_id in test_ids {
    if test_ids[..at].has(test_id) { fail calls.invalid("A plan can't have a test twice.") }
    test = mineral_tests.find(db, test_id)
    trials.check_can_try(db, specimen_id, test_id)
    if not test.leaves_mark() {
      fail calls.invalid("{test.terms.name} leaves no mark, so it can't be in a plan.")
    }

    tests.push(test)
  }

  tests
}
