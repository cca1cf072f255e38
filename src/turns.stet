// A planned test is only started if it's needed, and nothing else should come first.
import server/backend { Now, User }
import ./access { Visible }
import ./evidence
import ./examination
import ./mineral_tests
import ./narrowing
import ./plans
import ./records { Plan }
import ./reference { Mineral, Test }
import ./state { State }
import ./suggestions

// Those that wait have the names of the tests that they're waiting for.
pub type Turn =
  | next
  | not_needed
  | after_result(test: Text)
  | after_free(tests: List<Text>)
  | after_earlier(test: Text)

// A test has `lapsed` if its permission has ended or run out, or its attempt was struck out.
pub type Status = planned(Turn) | under_way | done(result: Text) | lapsed | harmless

// `trial_id` is that of the test's latest attempt, even if it came before the plan.
pub data PlanStep { key test_id: Text, name: Text, status: Status, trial_id: Text? }
pub data ShownPlan { steps: List<PlanStep>, figure: Int?, is_revised: Bool }

// The specimen's plan, if it has one.
export query plan(user: User, now: Now, db: State, id: Text) -> ShownPlan? {
  specimen = access.specimen(db, user, id)
  saved = try db.plans.get(id)
  if saved.test_ids.is_empty() { return none }
  needed = needed_tests(db, specimen, db.minerals.all().values(), db.tests.all().values())
  steps = saved.test_ids.map(test_id => {
    test = mineral_tests.find(db, test_id)
    status: Status = match plans.standing(db, id, test, now) {
      :planned(_) => :planned(among(needed, db, specimen, test_id, now))
      :not_needed => attempt_in(saved, db, id, test) else :harmless
      else => attempt_in(saved, db, id, test) else :lapsed
    }

    PlanStep { test_id, name: test.terms.name, status, trial_id: db.trials.get((id, test_id))?.id }
  })

  ShownPlan { steps, figure: saved.figure, is_revised: plans.is_revised(db, id, saved) }
}

// An unclear attempt from before the plan doesn't count.
fn attempt_in(saved: Plan, db: State, specimen_id: Str, test: Test) -> Status? {
  trial = try db.trials.get((specimen_id, test.id))
  match trial.progress {
    :under_way => :under_way
    :unclear if trial.id < saved.id => none
    else => :done(trial.progress.in_words(test))
  }
}

// Where a test that has its plan's permission stands now.
pub fn of(db: State, specimen: Visible, test_id: Str, now: Moment) -> Turn {
  claim (result == :next) == evidence.is_turn(db, specimen.id, test_id, now)

  needed = needed_tests(db, specimen, db.minerals.all().values(), db.tests.all().values())
  among(needed, db, specimen, test_id, now)
}

// Whether it's the turn of any test in the specimen's plan.
pub fn has_next(
  db: State,
  specimen: Visible,
  minerals: [Mineral],
  tests: [Test],
  now: Moment,
) -> Bool {
  proved require identical(minerals, evidence.saved_minerals(db))
  proved require identical(tests, evidence.saved_tests(db))

  needed = needed_tests(db, specimen, minerals, tests)
  needed.any(test => {
    plans.standing(db, specimen.id, test, now) is :planned(_)
      and among(needed, db, specimen, test.id, now) == :next
  })
}

fn among(needed: [Test], db: State, specimen: Visible, test_id: Str, now: Moment) -> Turn {
  proved require are_needed(db, specimen.id, needed)
  claim (result == :next) == evidence.is_turn(db, specimen.id, test_id, now)

  if not needed.any(test => test.id == test_id) { return :not_needed }
  if examination.has_test_under_way(db, specimen) {
    return :after_result(name_under_way(db, specimen))
  }

  free = needed.filter(test => suggestions.is_free(db, specimen.id, test))
  if not free.is_empty() { return :after_free(free.map(test => test.terms.name)) }

  order: List<Text> = db.plans.get(specimen.id)?.test_ids else []
  for earlier_id in order[..order.find(test_id) else order.size] {
    earlier = needed.first_where(test => {
      test.id == earlier_id and plans.standing(db, specimen.id, test, now) is :planned(_)
    }) else continue

    return :after_earlier(earlier.terms.name)
  }

  :next
}

// The tests that have a result which would rule out some of the candidates and keep others.
fn needed_tests(db: State, specimen: Visible, minerals: [Mineral], tests: [Test]) -> List<Test> {
  proved require identical(minerals, evidence.saved_minerals(db))
  proved require identical(tests, evidence.saved_tests(db))
  claim are_needed(db, specimen.id, result)

  possible = narrowing.positions_of_candidates(minerals, examination.findings(db, specimen))
  prove every at, mineral in minerals {
    possible.has(at) == evidence.is_possible(db, specimen.id, mineral)
  }

  var needed = List<Test>()
  for done, test in tests {
    invariant every it in needed { tests.has(it) and evidence.is_needed(db, specimen.id, it) }
    invariant every i in 0..done {
      if evidence.is_needed(db, specimen.id, tests[i]) { needed.has(tests[i]) }
    }

    is_needed = narrowing.tells_apart(test, minerals, possible)
    prove is_needed == evidence.is_needed(db, specimen.id, test)
    if is_needed { needed.push(test) }
  }

  needed
}

spec fn are_needed(db: State, specimen_id: Str, needed: [Test]) -> Bool {
  (every test in needed {
    evidence.saved_tests(db).has(test) and evidence.is_needed(db, specimen_id, test)
  })
    and every test in evidence.saved_tests(db) {
      if evidence.is_needed(db, specimen_id, test) { needed.has(test) }
    }
}

fn name_under_way(db: State, specimen: Visible) -> Text {
  for test in db.tests.all().values() {
    if db.trials.get((specimen.id, test.id))?.progress == :under_way { return test.terms.name }
  }

  panic("a test is never deleted")
}
