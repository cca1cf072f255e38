// A specimen's plan as both pages show it, with each test's turn or what came of it.
import server/backend { Now, User }
import ./access
import ./mineral_tests
import ./plans
import ./readiness { Turn }
import ./records { Plan }
import ./reference { Test }
import ./state { State }

// A test has `lapsed` if its permission has ended or run out, or its attempt was struck out.
pub type Status = planned(Turn) | under_way | done(result: Text) | lapsed | harmless

// `trial_id` is that of the test's latest attempt, even if it came before the plan.
pub data PlanStep { key test_id: Text, name: Text, status: Status, trial_id: Text? }
pub data ShownPlan { steps: List<PlanStep>, figure: Int?, is_revised: Bool }

// The specimen's plan, if it has one.
export query plan(user: User, now: Now, db: State, id: Text) -> ShownPlan? {
  specimen = access.specimen(db, user, id)
  saved = try db.plans.get(id)
  if saved.test_ids.is_empty() { return none }
  needed = readiness.needed_tests(db, specimen, db.minerals.all().values(), db.tests.all().values())
  steps = saved.test_ids.map(test_id => {
    test = mineral_tests.find(db, test_id)
    status: Status = match readiness.standing(db, id, test, now) {
      :planned(_) => :planned(readiness.turn_among(needed, db, specimen, test_id, now))
      :exempt => attempt_in(saved, db, id, test) else :harmless
      else => attempt_in(saved, db, id, test) else :lapsed
    }

    PlanStep { test_id, name: test.terms.name, status, trial_id: db.trials.get((id, test_id))?.id }
  })

  ShownPlan { steps, figure: saved.figure, is_revised: readiness.is_plan_revised(db, id, saved) }
}

// An unclear attempt from before the plan doesn't count.
fn attempt_in(saved: Plan, db: State, specimen_id: Str, test: Test) -> Status? {
  trial = try db.trials.get((specimen_id, test.id))
  match trial.progress {
    :under_way => :under_way
    :unclear if trial.id < saved.id => none
    else => :done(trial.progress.in_words(test))
  }
}
