// A plan is a few tests that leave a mark, which an owner allows in one step.
import calls { Seen }
import server/backend { Now, Tx, User }
import ../share/plan_size { max_plan_size }
import ./access { Visible }
import ./consent { Standing }
import ./history
import ./mineral_tests
import ./permissions
import ./records { Plan }
import ./reference { Terms, Test }
import ./state { State }
import ./suggestions { Figures }
import ./trials

// `consent_id` keeps a yes that arrives late from undoing a newer no.
pub data ProposedTest { key id: Text, terms: Terms, consent_id: Text? }

// All that an owner's decision on a plan rests on. `replaced` names the tests that their present
// plan still allows.
pub data Proposal {
  specimen_id: Text,
  tests: List<ProposedTest>,
  figures: Figures,
  replaced: List<Text>,
}

export query propose(user: User, db: State, id: Text, test_ids: List<Text>) -> Proposal {
  specimen = access.specimen(db, user, id)
  proposal(db, specimen, checked_tests(db, id, test_ids))
}

fn proposal(db: State, specimen: Visible, tests: [Test]) -> Proposal {
  Proposal {
    specimen_id: specimen.id,
    tests: tests.map(test => ProposedTest {
      id: test.id,
      terms: test.terms,
      consent_id: db.consents.get((specimen.id, test.id))?.id,
    }),
    figures: suggestions.figures_for(db, specimen, tests.map(test => test.id)),
    replaced: unused(db, specimen.id).map(id => mineral_tests.find(db, id).terms.name),
  }
}

// An earlier plan's other permissions end, since their tests are no longer in the specimen's plan.
export mutation allow(user: User, edit db: State, edit tx: Tx, seen: Seen<Proposal>) {
  specimen = access.own_specimen(db, user, seen.value.specimen_id)
  test_ids = seen.value.tests.map(test => test.id)
  tests = checked_tests(db, specimen.id, test_ids)
  seen.check_unchanged(proposal(db, specimen, tests))

  for test in tests {
    permissions.set_stance(
      edit db,
      edit tx,
      (specimen.id, test.id),
      test,
      :allowed,
      is_planned: true,
    )
  }

  figure = seen.value.figures.planned
  db.plans.put(specimen.id, Plan { id: tx.new_id(), test_ids, figure })
  history.record(edit db, edit tx, specimen, :allowed_plan(tests.map(test => test.terms), figure))
}

pub fn standing(db: State, specimen_id: Str, test: Test, now: Moment) -> Standing {
  latest = db.consents.get((specimen_id, test.id))
  is_in_plan = latest?.is_planned == true and unused(db, specimen_id).has(test.id)
  consent.standing(latest, test, is_in_plan, now)
}

// The ids of the tests whose permissions from the specimen's plan haven't been used or ended.
fn unused(db: State, specimen_id: Str) -> List<Text> {
  plan = db.plans.get(specimen_id) else return []
  plan.test_ids.filter(test_id => {
    db.consents.get((specimen_id, test_id)) is some(word)
      and word.stance == :allowed
      and word.is_planned
  })
}

// The tests that have these ids, in the same order, if they could make a plan now.
pub fn checked_tests(db: State, specimen_id: Str, test_ids: [Text]) -> List<Test> {
  if not (1 <= test_ids.size <= max_plan_size) {
    fail calls.invalid("A plan has from 1 to {max_plan_size} tests.")
  }

  var tests = List<Test>()
  for at, test_id in test_ids {
    if test_ids[..at].has(test_id) { fail calls.invalid("A plan can't have a test twice.") }
    test = mineral_tests.find(db, test_id)
    trials.check_can_try(db, specimen_id, test_id)
    if not test.leaves_mark() {
      fail calls.invalid("{test.terms.name} leaves no mark, so it can't be in a plan.")
    }

    tests.push(test)
  }

  tests
}
