// The tests that could still be tried on a specimen, and what each might tell us.
import server/backend { Now, User }
import ./access { Visible }
import ./consent { Standing }
import ./examination
import ./narrowing
import ./reference { Mineral, Test }
import ./state { State }
import ./trials { Slot }

// The minerals that one of a test's results would leave.
pub data Branch { key outcome_id: Int, label: Text, names: List<Text> }

// `blanks` names the candidates that no result can rule out, since the table is blank there.
pub data Forecast { possible: Int, worst_case: Int, branches: List<Branch>, blanks: List<Text> }

// `consent_id` keeps a yes that arrives late from undoing a newer no.
pub data Prospect { slot: Slot, forecast: Forecast, standing: Standing, consent_id: Text? }

// Gives the most telling tests first.
export query list(user: User, now: Now, db: State, id: Text) -> List<Prospect> {
  specimen = access.specimen(db, user, id)
  possible = examination.candidates(db, specimen)
  tests = db.tests.all().values().filter(test => trials.obstacle(db, id, test.id) is none)
  tests
    .map(test => prospect(db, specimen, test, possible, now))
    .sorted_by(it => it.forecast.worst_case)
}

pub fn one(db: State, specimen: Visible, test: Test, now: Moment) -> Prospect {
  prospect(db, specimen, test, examination.candidates(db, specimen), now)
}

fn prospect(
  db: State,
  specimen: Visible,
  test: Test,
  possible: [Mineral],
  now: Moment,
) -> Prospect {
  latest = db.consents.get((specimen.id, test.id))
  Prospect {
    slot: trials.slot(db, specimen, test),
    forecast: forecast(possible, test),
    standing: consent.standing(latest, test, now),
    consent_id: latest?.id,
  }
}

fn forecast(possible: [Mineral], test: Test) -> Forecast {
  Forecast {
    possible: possible.size,
    worst_case: narrowing.worst_case(possible, test),
    branches: test.outcomes.map(outcome => Branch {
      outcome_id: outcome.id,
      label: outcome.label,
      names: names_of(narrowing.left_by(possible, test, outcome.id)),
    }),
    blanks: names_of(possible.filter(mineral => narrowing.is_blank(mineral, test.id))),
  }
}

fn names_of(listed: [Mineral]) -> List<Text> { listed.map(mineral => Text(mineral.name)) }
