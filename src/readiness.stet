// May this test be started? The whole answer is here, and nothing here changes anything. It takes
// three questions, and each has a section below:
// 1. Could it be tried at all, whatever the owner says?
// 2. Where does it stand with the owner?
// 3. If it's allowed by a plan, is it its turn?
import calls
import server/backend { Tx }
import ./access { Visible }
import ./consent { Standing }
import ./evidence
import ./examination
import ./narrowing
import ./records { Plan }
import ./reference { Mineral, Test }
import ./state { State }

pub fn check_can_start(db: State, tx: Tx, specimen: Visible, test: Test) {
  check_can_try(db, specimen.id, test.id)
  current = standing(db, specimen.id, test, tx.now)
  if why_not_start(current) is some(reason) { fail calls.invalid(reason) }
  if current is :planned(_) and why_wait(turn(db, specimen, test.id, tx.now)) is some(reason) {
    fail calls.invalid(reason)
  }

  if tx.members.get(specimen.owner_id)?.disabled == true {
    fail calls.invalid(
      "Don't start. The owner's account is disabled, so they can't change their mind."
    )
  }
}

// The same question for a test that's carried out by just entering its result.
pub fn check_needs_no_start(db: State, specimen_id: Str, test: Test) {
  check_can_try(db, specimen_id, test.id)
  latest = db.consents.get((specimen_id, test.id))
  if not test.leaves_mark() and latest?.stance == :asked {
    fail calls.invalid("That test is still waiting for the owner's permission.")
  }

  if consent.requires_permission(latest, test) {
    fail calls.invalid("That test needs the owner's permission, so start it first.")
  }
}

table why_not_start(current: Standing) -> Str? {
  :allowed(_) or :planned(_) => none
  :exempt                    => "That test leaves no mark, so just enter its result."
  :not_asked or :asked       => "Don't start. The owner hasn't allowed that test."
  :refused                   => "Don't start. The owner has refused that test."
  :expired                   => "Don't start. The owner's permission has run out."
  :plan_ended                => "Don't start. The plan that allowed that test has ended."
  :revised                   => "Don't start. That test has been revised since the owner allowed it."
}

fn why_wait(current: Turn) -> Text? {
  match current {
    :next => none
    :not_needed => "Don't start. That test isn't needed now."
    :after_result(test) => "Don't start. {test} is under way."
    :after_free(tests) => "Don't start. The harmless tests come first: {tests.join(", ")}."
    :after_earlier(test) => "Don't start. {test} comes first in the owner's plan."
  }
}

// ## Could it be tried at all?

// Says why this test can't be tried on this specimen now, whatever its owner says.
pub fn obstacle(db: State, specimen_id: Str, test_id: Str) -> Text? {
  claim (result is none)
    == (db.withdrawals.row(specimen_id) is none
      and db.reports.row(specimen_id) is none
      and db.tests.row(test_id)?.is_retired == false
      and db.trials.row((specimen_id, test_id))?.progress is none | some(:unclear))

  if why_closed(db, specimen_id) is some(reason) { return reason }
  if db.tests.get(test_id)?.is_retired != false { return "The museum no longer offers that test." }
  already_tried(db, specimen_id, test_id)
}

pub fn check_can_try(db: State, specimen_id: Str, test_id: Str) {
  if obstacle(db, specimen_id, test_id) is some(reason) { fail calls.invalid(reason) }
}

pub fn why_closed(db: State, specimen_id: Str) -> Text? {
  if db.withdrawals.has(specimen_id) { return "This specimen has been withdrawn by its owner." }
  if db.reports.has(specimen_id) { return "This specimen's report has already been written." }
  none
}

pub fn check_is_open(db: State, specimen_id: Str) {
  if why_closed(db, specimen_id) is some(reason) { fail calls.invalid(reason) }
}

pub fn already_tried(db: State, specimen_id: Str, test_id: Str) -> Text? {
  match db.trials.get((specimen_id, test_id))?.progress {
    some(:under_way) => "That test has already been started."
    some(:gave(_)) => "That test has already been carried out."
    some(:unclear) | none => none
  }
}

// ## Where does it stand with the owner?

// This is for any test, whether or not it's in a plan.
pub fn standing(db: State, specimen_id: Str, test: Test, now: Moment) -> Standing {
  claim (result is :planned(_)) == evidence.has_plans_permission(db, specimen_id, test, now)

  latest = db.consents.get((specimen_id, test.id))
  is_in_plan = latest?.is_planned == true and unused_in_plan(db, specimen_id).has(test.id)
  consent.standing(latest, test, is_in_plan, now)
}

// The ids of the tests whose permissions from the specimen's plan haven't been used or ended.
pub fn unused_in_plan(db: State, specimen_id: Str) -> List<Text> {
  plan = db.plans.get(specimen_id) else return []
  if is_plan_revised(db, specimen_id, plan) { return [] }
  plan.test_ids.filter(test_id => planned_revision(db, (specimen_id, test_id)) is not none)
}

// Rewording or retiring a test that still has its permission ends the whole plan. That's worked out
// here, so that a curator's one edit doesn't have to rewrite every plan in the museum.
pub fn is_plan_revised(db: State, specimen_id: Str, plan: Plan) -> Bool {
  plan.test_ids.any(test_id => {
    planned_revision(db, (specimen_id, test_id)) is some(revision)
      and db.tests.read(test_id, test => test.revision) != revision
  })
}

// The revision of a test that a plan's yes was given for, if that yes is the latest word on it.
fn planned_revision(db: State, key: (Text, Text)) -> Int? {
  word = try db.consents.get(key)
  if word.stance == :allowed and word.is_planned { word.test_revision } else { none }
}

// It's harmless, has no attempt yet, and isn't retired, refused or waiting for an answer.
pub fn is_free(db: State, specimen_id: Str, test: Test) -> Bool {
  claim result == evidence.is_free(db, specimen_id, test)

  key: (Text, Text) = (specimen_id, test.id)
  not (test.is_retired
    or db.trials.has(key)
    or consent.requires_permission(db.consents.get(key), test))
}

// ## Is it its turn?

// A test is *needed* if one of its results would rule out some of the candidates and keep others.
// Those that wait have the names of the tests that they're waiting for.
pub type Turn =
  | next
  | not_needed
  | after_result(test: Text)
  | after_free(tests: List<Text>)
  | after_earlier(test: Text)

// This is for a test that has its plan's permission.
fn turn(db: State, specimen: Visible, test_id: Str, now: Moment) -> Turn {
  claim (result == :next) == evidence.is_turn(db, specimen.id, test_id, now)

  needed = needed_tests(db, specimen, db.minerals.all().values(), db.tests.all().values())
  turn_among(needed, db, specimen, test_id, now)
}

// Whether it's the turn of any test in the specimen's plan.
pub fn has_next_turn(
  db: State,
  specimen: Visible,
  minerals: [Mineral],
  tests: [Test],
  now: Moment,
) -> Bool {
  proved require identical(minerals, evidence.saved_minerals(db))
  proved require identical(tests, evidence.saved_tests(db))

  needed = needed_tests(db, specimen, minerals, tests)
  needed.any(test => {
    standing(db, specimen.id, test, now) is :planned(_)
      and turn_among(needed, db, specimen, test.id, now) == :next
  })
}

pub fn turn_among(needed: [Test], db: State, specimen: Visible, test_id: Str, now: Moment) -> Turn {
  proved require are_needed(db, specimen.id, needed)
  claim (result == :next) == evidence.is_turn(db, specimen.id, test_id, now)

  if not needed.any(test => test.id == test_id) { return :not_needed }
  if examination.has_test_under_way(db, specimen) {
    return :after_result(name_under_way(db, specimen))
  }

  free = needed.filter(test => is_free(db, specimen.id, test))
  if not free.is_empty() { return :after_free(free.map(test => test.terms.name)) }

  order: List<Text> = db.plans.get(specimen.id)?.test_ids else []
  for earlier_id in order[..order.find(test_id) else order.size] {
    earlier = needed.first_where(test => {
      test.id == earlier_id and standing(db, specimen.id, test, now) is :planned(_)
    }) else continue

    return :after_earlier(earlier.terms.name)
  }

  :next
}

// The tests that have a result which would rule out some of the candidates and keep others.
pub fn needed_tests(
  db: State,
  specimen: Visible,
  minerals: [Mineral],
  tests: [Test],
) -> List<Test> {
  proved require identical(minerals, evidence.saved_minerals(db))
  proved require identical(tests, evidence.saved_tests(db))
  claim are_needed(db, specimen.id, result)

  possible = narrowing.positions_of_candidates(minerals, examination.findings(db, specimen))
  prove every at, mineral in minerals {
    possible.has(at) == evidence.is_possible(db, specimen.id, mineral)
  }

  var needed = List<Test>()
  for done, test in tests {
    invariant every it in needed { tests.has(it) and evidence.is_needed(db, specimen.id, it) }
    invariant every i in 0..done {
      if evidence.is_needed(db, specimen.id, tests[i]) { needed.has(tests[i]) }
    }

    is_needed = narrowing.tells_apart(test, minerals, possible)
    prove is_needed == evidence.is_needed(db, specimen.id, test)
    if is_needed { needed.push(test) }
  }

  needed
}

spec fn are_needed(db: State, specimen_id: Str, needed: [Test]) -> Bool {
  (every test in needed {
    evidence.saved_tests(db).has(test) and evidence.is_needed(db, specimen_id, test)
  })
    and every test in evidence.saved_tests(db) {
      if evidence.is_needed(db, specimen_id, test) { needed.has(test) }
    }
}

fn name_under_way(db: State, specimen: Visible) -> Text {
  for test in db.tests.all().values() {
    if db.trials.get((specimen.id, test.id))?.progress == :under_way { return test.terms.name }
  }

  panic("a test is never deleted")
}
