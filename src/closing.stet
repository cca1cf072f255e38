// The two ways in which an examination ends: a curator's report, or the owner's withdrawal.
import calls { Seen }
import server/backend { Staff, Tx, User }
import server/private_rows { Private }
import ../share/changed_elsewhere { report_has_changed }
import ../share/too_late { Shown }
import ./access { Visible }
import ./evidence
import ./examination { Shortlist }
import ./history
import ./readiness
import ./records { Report }
import ./reference { Paragraph }
import ./saying_no
import ./stances
import ./state { State }

// `mineral` is none if she can't say which it is.
export mutation report(
  staff: Staff,
  edit db: State,
  edit tx: Tx,
  seen: Seen<Shortlist>,
  mineral: Text?,
  remarks: Paragraph,
) {
  specimen = access.specimen(db, User.of_staff(staff), seen.value.specimen_id)
  readiness.check_is_open(db, specimen.id)
  if examination.has_test_under_way(db, specimen) {
    fail calls.invalid("A test is under way. Enter its result first.")
  }

  possible = candidate_names(db, specimen)
  seen.check_unchanged(Shortlist.of(specimen, possible))
  if mineral is some(name) and not possible.has(name) {
    fail calls.invalid("That mineral isn't one of the candidates.")
  }

  written = Report { id: tx.new_id(), mineral, remarks, possible }
  stances.end_all(edit db, edit tx, specimen)
  db.reports.insert(specimen.id, Private(specimen.owner_id, written))
  history.record(edit db, edit tx, specimen, :reported(written))
}

fn candidate_names(db: State, specimen: Visible) -> List<Text> {
  claim is_permutation(result, evidence.names_of(evidence.possible_minerals(db, specimen.id)))

  candidates = examination.candidates(db, specimen)
  proof evidence.have_same_names(candidates, evidence.possible_minerals(db, specimen.id))
  candidates.map(candidate => Text(candidate.name))
}

// Which report the curator had on her screen.
pub data ShownReport { specimen_id: Text, report_id: Text? }

// The history keeps the report.
export mutation reopen(staff: Staff, edit db: State, edit tx: Tx, seen: Seen<ShownReport>) {
  id = seen.value.specimen_id
  specimen = access.specimen(db, User.of_staff(staff), id)
  report_id = access.read_report(db, User.of_staff(staff), specimen, it => copy it.id) else return
  seen.check_unchanged(ShownReport { specimen_id: id, report_id }, message: report_has_changed)

  db.reports.remove(id)
  history.record(edit db, edit tx, specimen, :reopened)
}

// This is a no, as saying_no.stet explains.
export mutation withdraw(
  user: User,
  edit db: State,
  edit tx: Tx,
  id: Text,
  shown_ids: List<Text> = [],
  last_seen: Text? = none,
) -> List<Text> {
  specimen = access.own_specimen(db, user, id)
  if not db.withdrawals.has(id) {
    readiness.check_is_open(db, id)
    db.withdrawals.insert(id, tx.now)
    saying_no.record(edit db, edit tx, specimen, :withdrawn)
    stances.end_all(edit db, edit tx, specimen)
  }

  // A repeated withdrawal is counted too, and so stops a resubmission that's on its way.
  db.withdrawal_counts.put(id, db.times_withdrawn(id) + 1)
  saying_no.tried_since(db, id, Shown { test_ids: shown_ids, last_seen })
}

// Undoes the withdrawal that the owner saw, which `times_withdrawn` tells from any later one.
export mutation resubmit(user: User, edit db: State, edit tx: Tx, id: Text, times_withdrawn: Int) {
  claim if times_withdrawn != (old db).times_withdrawn(id) {
    db.withdrawals.row(id) == (old db).withdrawals.row(id)
  }

  specimen = access.own_specimen(db, user, id)
  if not db.withdrawals.has(id) { return }
  if times_withdrawn != db.times_withdrawn(id) {
    fail calls.invalid(
      "You've withdrawn this specimen again since this page showed it, so it stays withdrawn."
    )
  }

  db.withdrawals.remove(id)
  history.record(edit db, edit tx, specimen, :reopened)
}
