// A plan is a few tests that leave a mark, which an owner allows in one step.
import calls { Seen }
import server/backend { Tx, User }
import ../share/plan_size { max_plan_size }
import ../share/too_late { Shown }
import ./access { Visible }
import ./history
import ./mineral_tests
import ./readiness
import ./records { NamedTest, Plan }
import ./reference { Terms, Test }
import ./saying_no
import ./stances
import ./state { State }
import ./suggestions { Figures }

// `consent_id` keeps a yes that arrives late from undoing a newer no.
pub data ProposedTest { key id: Text, terms: Terms, consent_id: Text? }

// All that an owner's decision on a plan rests on. `replaced` names the tests that their present
// plan still allows. `times_withdrawn` keeps a late yes from outlasting a withdrawal.
pub data Proposal {
  specimen_id: Text,
  tests: List<ProposedTest>,
  figures: Figures,
  replaced: List<Text>,
  times_withdrawn: Int,
}

export query propose(user: User, db: State, id: Text, test_ids: List<Text>) -> Proposal {
  specimen = access.specimen(db, user, id)
  proposal(db, specimen, checked_tests(db, id, test_ids))
}

fn proposal(db: State, specimen: Visible, tests: [Test]) -> Proposal {
  Proposal {
    specimen_id: specimen.id,
    tests: tests.map(test => ProposedTest {
      id: test.id,
      terms: test.terms,
      consent_id: db.consents.get((specimen.id, test.id))?.id,
    }),
    figures: suggestions.figures_for(db, specimen, tests.map(test => test.id)),
    replaced: readiness.unused_in_plan(db, specimen.id)
      .map(id => mineral_tests.find(db, id).terms.name),
    times_withdrawn: db.times_withdrawn(specimen.id),
  }
}

// An earlier plan's other permissions end, since their tests are no longer in the specimen's plan.
export mutation allow(user: User, edit db: State, edit tx: Tx, seen: Seen<Proposal>) {
  specimen = access.own_specimen(db, user, seen.value.specimen_id)
  test_ids = seen.value.tests.map(test => test.id)
  tests = checked_tests(db, specimen.id, test_ids)
  seen.check_unchanged(proposal(db, specimen, tests))

  stances.set_each(edit db, edit tx, specimen.id, tests, :allowed, is_planned: true)
  figure = seen.value.figures.planned
  db.plans.put(specimen.id, Plan { id: tx.new_id(), test_ids, figure })
  history.record(edit db, edit tx, specimen, :allowed_plan(tests.map(test => test.terms), figure))
}

// Refuses the tests that the plan still allows, and those that the owner was shown as allowed. It's
// a no, as saying_no.stet explains.
export mutation take_back(
  user: User,
  edit db: State,
  edit tx: Tx,
  id: Text,
  shown_ids: List<Text>,
  last_seen: Text? = none,
) -> List<Text> {
  specimen = access.own_specimen(db, user, id)
  meant = tests_among(db, readiness.unused_in_plan(db, id) + shown_ids)
  tests = meant.filter(test => readiness.already_tried(db, id, test.id) is none)
  if not tests.is_empty() {
    db.plans.remove(id)
    saying_no.refuse(edit db, edit tx, specimen, tests, :took_back_plan(tests.map(NamedTest.of)))
  }

  saying_no.tried_since(db, id, Shown { test_ids: shown_ids, last_seen })
}

// Each comes once, in the order of the Tests page.
fn tests_among(db: State, test_ids: [Text]) -> List<Test> {
  claim if succeeds {
    every test in result { db.tests.row(test.id) == test }
  }

  var tests = List<Test>()
  for id in db.tests.all().keys() {
    invariant every test in tests { db.tests.row(test.id) == test }

    if test_ids.has(id) { tests.push(mineral_tests.find(db, id)) }
  }

  tests
}

// The tests that have these ids, in the same order, if they could make a plan now.
pub fn checked_tests(db: State, specimen_id: Str, test_ids: [Text]) -> List<Test> {
  claim if succeeds { result.size == test_ids.size and 1 <= result.size <= 4 }
  claim if succeeds {
    every at, test in result {
      test.id == test_ids[at] and may_be_planned(db, specimen_id, test)
    }
  }

  if not (1 <= test_ids.size <= max_plan_size) {
    fail calls.invalid("A plan has from 1 to {max_plan_size} tests.")
  }

  var tests = List<Test>()
  for at, test_id in test_ids {
    invariant tests.size == at and every i, test in tests {
      test.id == test_ids[i] and may_be_planned(db, specimen_id, test)
    }

    if test_ids[..at].has(test_id) { fail calls.invalid("A plan can't have a test twice.") }
    test = mineral_tests.find(db, test_id)
    readiness.check_can_try(db, specimen_id, test_id)
    if not test.leaves_mark() {
      fail calls.invalid("{test.terms.name} leaves no mark, so it can't be in a plan.")
    }

    tests.push(test)
  }

  tests
}

pub spec fn may_be_planned(db: State, specimen_id: Str, test: Test) -> Bool {
  db.tests.row(test.id) == test
    and test.terms.mark is not none
    and readiness.obstacle(db, specimen_id, test.id) is none
}
