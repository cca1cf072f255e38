// What a curator's start, result or striking out sends back, to say what was on her screen.
import ./access { Visible }
import ./records { Progress }
import ./reference { Outcome, Terms, Test }
import ./state { State }

// One test on one specimen, as the curator saw it. If a colleague has changed any of this since,
// her own change is refused.
pub data Slot {
  specimen_id: Text,
  test_id: Text,
  terms: Terms,
  outcomes: List<Outcome>,
  trial_id: Text?,
  revision: Int?,
  progress: Progress?,
}

pub fn Slot.of(db: State, specimen: Visible, test: Test) -> Slot {
  trial = db.trials.get((specimen.id, test.id))
  Slot {
    specimen_id: specimen.id,
    test_id: test.id,
    terms: test.terms,
    outcomes: test.outcomes,
    trial_id: trial?.id,
    revision: trial?.revision,
    progress: trial?.progress,
  }
}
