// The conditions that `State.rules` puts on reports.
import server/private_rows { read_as }
import ./evidence
import ./rule_facts { fits_results, has_test_under_way }
import ./state { State }

pub fn follow_from_results(before: State, after: State) -> Bool {
  after.reports.all_changes(before.reports, (id, _, row) => {
    stored = row else return true
    report = stored.read(read_as(stored.owner)) else return false
    are_candidates(before, id, report.possible)
      and (report.mineral is none or report.possible.any(name => name == report.mineral))
      and not has_test_under_way(before, id)
      and not after.withdrawals.has(id)
  })
}

pub fn stay_as_written(before: State, after: State) -> Bool {
  after.reports.all_changes(
    before.reports,
    (_, old_row, new_row) => old_row is none or new_row is none,
  )
}

pub fn freeze_results(before: State, after: State) -> Bool {
  after.trials.all_changes(before.trials, (key, _, _) => {
    not before.reports.has(key.0) and not after.reports.has(key.0)
  })
}

fn are_candidates(db: State, specimen_id: Str, names: [Text]) -> Bool {
  claim result
    == is_permutation(names, evidence.names_of(evidence.possible_minerals(db, specimen_id)))

  left = db.minerals.all().values().filter(mineral => fits_results(db, specimen_id, mineral))
  proof filter_same(
    evidence.saved_minerals(db),
    it => fits_results(db, specimen_id, it),
    it => evidence.is_possible(db, specimen_id, it),
  )
  prove identical(left, evidence.possible_minerals(db, specimen_id))
  expected = left.map(mineral => Text(mineral.name))
  have_same_items(names, expected)
}

fn have_same_items(first: [Text], second: [Text]) -> Bool {
  claim result == is_permutation(first, second)

  (a, b) = (first.sorted(), second.sorted())
  prove if is_permutation(first, second) { a == b } by { permutation_sorted(a, b, (x, y) => x < y) }

  a == b
}
