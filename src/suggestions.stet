// The plan that would leave the fewest of a specimen's candidates.
import server/backend { User }
import ./access { Visible }
import ./examination
import ./figures
import ./readiness
import ./reference { Test }
import ./state { State }

// How many of the candidates could be left after the free tests alone, and after a plan as well.
// Either is none if the table is too large to tell.
pub data Figures { possible: Int, free: Int?, planned: Int? }

// `tests` is empty if there's no figure, or if no plan beats the free tests alone.
pub data Suggestion { tests: List<Test>, figures: Figures }

export query of(user: User, db: State, id: Text) -> Suggestion {
  specimen = access.specimen(db, user, id)
  (possible, free) = (examination.candidates(db, specimen), free_tests(db, id))
  options = marking_tests(db, id).filter(test => db.consents.get((id, test.id))?.stance != :refused)
  free_figure = figures.figure(possible, free)
  best = if free_figure is none { none } else { figures.best_plan(possible, free, options) }
  Suggestion {
    tests: best?.tests else [],
    figures: Figures { possible: possible.size, free: free_figure, planned: best?.figure },
  }
}

// The figures for a plan of these tests, which their order doesn't change.
pub fn figures_for(db: State, specimen: Visible, test_ids: [Text]) -> Figures {
  (possible, free) = (examination.candidates(db, specimen), free_tests(db, specimen.id))
  chosen = marking_tests(db, specimen.id).filter(test => test_ids.has(test.id))
  free_figure = figures.figure(possible, free)
  planned = if free_figure is none { none } else { figures.figure(possible, free + chosen) }
  Figures { possible: possible.size, free: free_figure, planned }
}

fn free_tests(db: State, specimen_id: Str) -> List<Test> {
  db.tests.all().values().filter(test => readiness.is_free(db, specimen_id, test))
}

// The tests that leave a mark and could be tried now, in the order of the Tests page.
fn marking_tests(db: State, specimen_id: Str) -> List<Test> {
  db.tests.all()
    .values()
    .filter(test => test.leaves_mark() and readiness.obstacle(db, specimen_id, test.id) is none)
}
