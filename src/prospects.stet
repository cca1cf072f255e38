// The tests that could still be tried on a specimen, and what each might tell us.
import json { Json }
import server/backend { Now, User }
import ./access { Visible }
import ./consent { Standing }
import ./evidence { count_left, possible_minerals }
import ./examination
import ./fingerprint
import ./narrowing
import ./readiness
import ./reference { Mineral, Test }
import ./slots { Slot }
import ./state { State }

// The minerals that one of a test's results would leave.
pub data Branch { key outcome_id: Int, label: Text, names: List<Text> }

// `blanks` names the candidates that no result can rule out, since the table is blank there.
pub data Forecast { possible: Int, worst_case: Int, branches: List<Branch>, blanks: List<Text> }

// What an owner's yes sends back. Its fingerprint covers all the rest of its Prospect.
pub data Offer { specimen_id: Text, test_id: Text, fingerprint: Text }

// `consent_id` and `times_withdrawn` keep a yes that arrives late from undoing a newer no.
pub data Prospect {
  slot: Slot,
  forecast: Forecast,
  standing: Standing,
  consent_id: Text?,
  times_withdrawn: Int,
  offer: Offer,
}

pub Prospect is Json

// Its figures are those that the saved table and the specimen's saved results give.
spec fn has_true_figures(db: State, specimen_id: Str, test: Test, shown: Forecast) -> Bool {
  shown.possible == possible_minerals(db, specimen_id).size
    and shown.branches.size == test.outcomes.size
    and (every i in 0..test.outcomes.size {
      shown.branches[i].label == test.outcomes[i].label
        and shown.branches[i].names.size
          == count_left(db, specimen_id, test.id, test.outcomes[i].id)
    })
    and (every outcome in test.outcomes {
      count_left(db, specimen_id, test.id, outcome.id) <= shown.worst_case
    })
    and (test.outcomes.is_empty() or any outcome in test.outcomes {
      count_left(db, specimen_id, test.id, outcome.id) == shown.worst_case
    })
}

spec fn describes(db: State, specimen_id: Str, test: Test, shown: Prospect) -> Bool {
  opaque

  shown.slot.specimen_id == specimen_id
    and shown.slot.test_id == test.id
    and shown.slot.terms == test.terms
    and has_true_figures(db, specimen_id, test, shown.forecast)
}

// Gives the most telling tests first.
export query list(user: User, now: Now, db: State, id: Text) -> List<Prospect> {
  spec saved_tests = db.tests.all().values()
  claim succeeds == (db.specimens.row(id) is some(row) and (row.owner == user.id or user.role > 0))
  claim if succeeds {
    every shown in result {
      any test in saved_tests {
        readiness.obstacle(db, id, test.id) is none and describes(db, id, test, shown)
      }
    }
  }

  claim if succeeds {
    every test in saved_tests {
      if readiness.obstacle(db, id, test.id) is none {
        any shown in result { describes(db, id, test, shown) }
      }
    }
  }

  specimen = access.specimen(db, user, id)
  possible = examination.candidates(db, specimen)
  tests = db.tests.all().values().filter(test => readiness.obstacle(db, id, test.id) is none)
  tests
    .map(test => prospect(db, specimen, test, possible, now))
    .sorted_by(it => it.forecast.worst_case)
}

pub fn one(db: State, specimen: Visible, test: Test, now: Moment) -> Prospect {
  claim describes(db, specimen.id, test, result)

  prospect(db, specimen, test, examination.candidates(db, specimen), now)
}

fn prospect(
  db: State,
  specimen: Visible,
  test: Test,
  possible: [Mineral],
  now: Moment,
) -> Prospect {
  proved require is_permutation(possible, possible_minerals(db, specimen.id))
  claim describes(db, specimen.id, test, result)

  prove every outcome in test.outcomes {
    narrowing.left_by(possible, test, outcome.id).size
      == count_left(db, specimen.id, test.id, outcome.id)
  } by {
    evidence.left_is_counted(db, specimen.id, possible, test, outcome.id)
  }

  latest = db.consents.get((specimen.id, test.id))
  var shown = Prospect {
    slot: Slot.of(db, specimen, test),
    forecast: forecast(possible, test),
    standing: readiness.standing(db, specimen.id, test, now),
    consent_id: latest?.id,
    times_withdrawn: db.times_withdrawn(specimen.id),
    offer: Offer { specimen_id: specimen.id, test_id: test.id, fingerprint: "" },
  }

  // A fingerprint can't cover itself, so it's taken while its own field is still empty. Taking it
  // of the whole Prospect means that a field which is added later is covered too.
  shown.offer.fingerprint = fingerprint.of(shown)
  shown
}

fn forecast(possible: [Mineral], test: Test) -> Forecast {
  Forecast {
    possible: possible.size,
    worst_case: narrowing.worst_case(possible, test),
    branches: test.outcomes.map(outcome => Branch {
      outcome_id: outcome.id,
      label: outcome.label,
      names: names_of(narrowing.left_by(possible, test, outcome.id)),
    }),
    blanks: names_of(possible.filter(mineral => narrowing.is_blank(mineral, test.id))),
  }
}

fn names_of(listed: [Mineral]) -> List<Text> { listed.map(mineral => Text(mineral.name)) }
