// The tests that could still be tried on a specimen, and what each might tell us.
import server/backend { User }
import ./access { Visible }
import ./examination
import ./minerals
import ./narrowing
import ./reference { Mineral, Test }
import ./state { State }
import ./trials { Slot }

// The minerals that one of a test's results would leave.
pub data Branch { key outcome_id: Int, label: Text, names: List<Text> }

// `blanks` names the candidates that no result can rule out, since the table is blank there.
pub data Forecast { possible: Int, worst_case: Int, branches: List<Branch>, blanks: List<Text> }

pub data Prospect { slot: Slot, forecast: Forecast }

// Gives the most telling tests first.
export query list(user: User, db: State, id: Text) -> List<Prospect> {
  specimen = access.specimen(db, user, id)
  possible = candidates(db, specimen)
  db.tests.all()
    .values()
    .filter(test => trials.obstacle(db, specimen.id, test.id) is none)
    .map(test => Prospect {
      slot: trials.slot(db, specimen, test),
      forecast: forecast(possible, test),
    })
    .sorted_by(prospect => prospect.forecast.worst_case)
}

fn candidates(db: State, specimen: Visible) -> List<Mineral> {
  narrowing.candidates(minerals.by_name(db), examination.findings(db, specimen))
}

fn forecast(possible: [Mineral], test: Test) -> Forecast {
  Forecast {
    possible: possible.size,
    worst_case: narrowing.worst_case(possible, test),
    branches: test.outcomes.map(outcome => Branch {
      outcome_id: outcome.id,
      label: outcome.label,
      names: names_of(narrowing.left_by(possible, test, outcome.id)),
    }),
    blanks: names_of(possible.filter(mineral => narrowing.is_blank(mineral, test.id))),
  }
}

fn names_of(listed: [Mineral]) -> List<Text> { listed.map(mineral => Text(mineral.name)) }
