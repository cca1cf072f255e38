// What the results so far say about a specimen. It's worked out from the table as that is now, so
// a correction to the table or to a result shows at once.
import server/backend { User }
import ./access { Visible }
import ./consent
import ./evidence { contradicted, excluded_minerals, names_of, possible_minerals }
import ./fingerprint
import ./minerals
import ./narrowing { Finding }
import ./records { Trial }
import ./reference { Color, Mineral, Test }
import ./slots { Slot }
import ./state { State }

// A test that has been tried, and how many minerals were left after it and those before it.
// `needs_permission` is about another attempt.
pub data Step { slot: Slot, result: Text, left: Int, needs_permission: Bool }

// `blanks` names the results that couldn't be compared, since the table is blank there.
pub data Candidate { key id: Text, name: Text, caption: Text, color: Color, blanks: List<Text> }

// `reasons` has a sentence for each result that contradicts the table.
pub data RuledOut { key id: Text, name: Text, color: Color, reasons: List<Text> }

// What a report sends back, to say which candidates the curator saw as she wrote it.
pub data Shortlist { specimen_id: Text, fingerprint: Text }

pub fn Shortlist.of(specimen: Visible, names: List<Text>) -> Shortlist {
  Shortlist { specimen_id: specimen.id, fingerprint: fingerprint.of(names) }
}

pub data Examination {
  mineral_count: Int,
  steps: List<Step>,
  candidates: List<Candidate>,
  ruled_out: List<RuledOut>,
  shortlist: Shortlist,
}

export query of(user: User, db: State, id: Text) -> Examination {
  claim succeeds == (db.specimens.row(id) is some(row) and (row.owner == user.id or user.role > 0))
  claim if succeeds { result.mineral_count == db.minerals.size() }
  claim if succeeds {
    is_permutation(result.candidates.map(it => it.name), names_of(possible_minerals(db, id)))
  }

  claim if succeeds {
    is_permutation(result.ruled_out.map(it => it.name), names_of(excluded_minerals(db, id)))
  }

  specimen = access.specimen(db, user, id)
  (all, found) = (minerals.by_name(db), findings(db, specimen))
  possible = narrowing.candidates(all, found)
  proof evidence.narrowed_by(db, id, all, found)
  proof evidence.have_same_names(possible, possible_minerals(db, id))
  proof evidence.have_same_names(contradicted(all, found), excluded_minerals(db, id))
  Examination {
    mineral_count: all.size,
    steps: steps(db, specimen, all),
    candidates: as_candidates(db, possible, found),
    ruled_out: ruled_out(db, all, found),
    shortlist: Shortlist.of(specimen, possible.map(mineral => Text(mineral.name))),
  }
}

pub fn candidates(db: State, specimen: Visible) -> List<Mineral> {
  claim is_permutation(result, possible_minerals(db, specimen.id))

  (all, found) = (minerals.by_name(db), findings(db, specimen))
  proof evidence.narrowed_by(db, specimen.id, all, found)
  narrowing.candidates(all, found)
}

pub fn has_test_under_way(db: State, specimen: Visible) -> Bool {
  claim result == evidence.has_test_under_way(db, specimen.id)

  db.trials.all().under(specimen.id).values().any(trial => trial.progress == :under_way)
}

// The specimen's clear results, with the earliest first.
pub fn findings(db: State, specimen: Visible) -> List<Finding> {
  claim evidence.are_findings_of(db, specimen.id, result)

  trials_in_order(db, specimen).filter_map(((test_id, trial)) => as_finding(test_id, trial))
}

fn as_finding(test_id: Str, trial: Trial) -> Finding? {
  :gave(outcome_id) = trial.progress else return none
  Finding { test_id, outcome_id }
}

// Each comes with its test's id.
fn trials_in_order(db: State, specimen: Visible) -> List<(Text, Trial)> {
  claim every (test_id, trial) in result { db.trials.row((specimen.id, test_id)) == trial }
  claim every test_id: Text {
    if db.trials.row((specimen.id, test_id)) is some(trial) { result.has((test_id, trial)) }
  }

  rows = db.trials.all().under(specimen.id).to_list().map(((key, trial)) => (key.1, trial))
  rows.sorted_by(row => copy row.1.id)
}

fn steps(db: State, specimen: Visible, all: [Mineral]) -> List<Step> {
  var so_far = List<Finding>(), taken = List<Step>()
  for (test_id, trial) in trials_in_order(db, specimen) {
    if as_finding(test_id, trial) is some(finding) { so_far.push(finding) }
    test = tried_test(db, test_id)
    taken.push(Step {
      slot: Slot.of(db, specimen, test),
      result: trial.progress.in_words(test),
      left: narrowing.candidates(all, so_far).size,
      needs_permission: consent.requires_permission(db.consents.get((specimen.id, test_id)), test),
    })
  }

  taken
}

fn as_candidates(db: State, possible: [Mineral], found: [Finding]) -> List<Candidate> {
  claim identical(result.map(it => it.name), names_of(possible))

  possible.map(mineral => as_candidate(db, mineral, found))
}

fn as_candidate(db: State, mineral: Mineral, found: [Finding]) -> Candidate {
  claim result.name == mineral.name

  Mineral { id, name, caption, color, .. } = mineral
  blanks = found
    .filter(finding => narrowing.is_blank(mineral, finding.test_id))
    .map(finding => Text(tried_test(db, finding.test_id).terms.name))
  Candidate { id, name, caption, color, blanks }
}

fn ruled_out(db: State, all: [Mineral], found: [Finding]) -> List<RuledOut> {
  claim identical(result.map(it => it.name), names_of(contradicted(all, found)))

  var listed = List<RuledOut>()
  for at, mineral in all {
    invariant identical(listed.map(it => it.name), names_of(contradicted(all[..at], found)))

    if as_ruled_out(db, mineral, found) is some(shown) { listed.push(shown) }
  }

  listed
}

fn as_ruled_out(db: State, mineral: Mineral, found: [Finding]) -> RuledOut? {
  claim (result is not none) == found.any(finding => narrowing.contradicts_table(finding, mineral))
  claim if result is some(shown) { shown.name == mineral.name }

  against = found.filter(finding => narrowing.rules_out(finding, mineral))
  if against.is_empty() { return none }
  reasons = against.map(finding => reason(db, finding, mineral))
  RuledOut { id: mineral.id, name: mineral.name, color: mineral.color, reasons }
}

fn reason(db: State, finding: Finding, mineral: Mineral) -> Text {
  test = tried_test(db, finding.test_id)
  listed = test.outcomes.filter(outcome => mineral.is_known_to_give(test.id, outcome.id))
  expected = listed.map(outcome => outcome.label).join(" or ")
  "{test.terms.name}: would be {expected}, but was {test.label_of(finding.outcome_id)}"
}

fn tried_test(db: State, test_id: Str) -> Test {
  db.tests.get(test_id) else panic("a test is never deleted")
}
