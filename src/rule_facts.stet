// What several of the rules' conditions ask about the saved rows. Only those conditions use this,
// since a mistake that they shared with a mutation would go unnoticed.
import ./consent { Consent }
import ./evidence
import ./narrowing { Finding }
import ./records { Trial }
import ./reference { Mineral }
import ./state { State }

// A result in place of an unclear attempt that was never started counts as a new attempt too. Any
// other change to a trial enters its result, corrects that or strikes it out.
pub fn is_new_attempt(old_trial: Trial?, new_trial: Trial?) -> Bool {
  trial = new_trial else return false
  earlier = old_trial else return true
  if is_striking_out(old_trial, new_trial) { return false }
  if trial.id != earlier.id or trial.earlier.size > earlier.earlier.size { return true }
  match (earlier.progress, trial.progress) {
    (:under_way, _) => false
    (_, :under_way) => true
    (:unclear, :gave(_)) => not earlier.was_started
    else => false
  }
}

pub fn is_striking_out(old_trial: Trial?, new_trial: Trial?) -> Bool {
  trial = new_trial else return true
  old_trial is some(struck) and trial.earlier.size < struck.earlier.size
}

// A request that hasn't been answered, or a yes that hasn't been used.
pub fn is_pending(word: Consent?) -> Bool { word?.stance is some(:asked | :allowed) }

// The specimen is being examined, and the museum offers the test.
pub fn is_open(db: State, key: (Text, Text)) -> Bool {
  not db.withdrawals.has(key.0)
    and not db.reports.has(key.0)
    and db.tests.get(key.1)?.is_retired == false
}

pub fn has_test_under_way(db: State, specimen_id: Str) -> Bool {
  claim result == evidence.has_test_under_way(db, specimen_id)

  db.trials.keys_in(:under(specimen_id)).any(key => db.trials.get(key)?.progress == :under_way)
}

pub fn fits_results(db: State, specimen_id: Str, mineral: Mineral) -> Bool {
  claim result == evidence.is_possible(db, specimen_id, mineral)

  keys = db.trials.keys_in(:under(specimen_id))
  prove every finding: Finding {
    if evidence.gave(db, specimen_id, finding) { keys.has((specimen_id, finding.test_id)) }
  }

  keys.all(key => fits_result(db, key, mineral))
}

fn fits_result(db: State, key: (Text, Text), mineral: Mineral) -> Bool {
  claim result == every finding: Finding {
    if finding.test_id == key.1 and evidence.gave(db, key.0, finding) {
      not narrowing.contradicts_table(finding, mineral)
    }
  }

  some(:gave(outcome_id)) = db.trials.get(key)?.progress else return true
  prove evidence.gave(db, key.0, Finding { test_id: key.1, outcome_id })
  cell = mineral.cells.get(key.1) else return true
  cell.is_empty() or cell.has(outcome_id)
}
