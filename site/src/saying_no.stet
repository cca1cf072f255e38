// An owner's three ways of saying no. Each sends what the screen showed, and tells them of any test
// that was started before it arrived.
import widgets/dialog
import widgets/toasts
import ../../share/too_late { Shown, too_late_for }
import ../../src/closing
import ../../src/permissions
import ../../src/plans
import ../../src/prospects { Prospect }
import ../../src/slots { Slot }
import ../../src/turns { PlanStep }

pub fn refuse(slot: Slot) {
  tell_if_too_late(await Server.permissions.refuse(slot.specimen_id, slot.test_id, slot.trial_id))
}

pub fn take_plan_back(specimen_id: Text, allowed: List<PlanStep>) {
  shown = Shown.of(allowed.map(step => (step.test_id, step.trial_id)))
  tell_if_too_late(await Server.plans.take_back(specimen_id, shown.test_ids, shown.last_seen))
}

// This goes by the screen as it was at the press, since the question then covers it.
pub fn withdraw(specimen_id: Text, untried: List<Prospect>) {
  allowed = untried.filter(it => it.standing is :allowed(_) | :planned(_))
  shown = Shown.of(allowed.map(it => (it.slot.test_id, it.slot.trial_id)))
  detail = "No more tests will be started, and any permissions that you've given will end."
  if await dialog.confirm("Withdraw this specimen?", detail, accept: "Withdraw it") {
    tell_if_too_late(await Server.closing.withdraw(specimen_id, shown.test_ids, shown.last_seen))
  }
}

fn tell_if_too_late(started: [Text]) {
  if not started.is_empty() { toasts.show(too_late_for(started), kind: :error) }
}
