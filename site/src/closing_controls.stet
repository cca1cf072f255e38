// Writing a report or withdrawing a specimen, and what's shown afterward.
import calls
import widgets/dialog
import ../../share/changed_elsewhere { report_has_changed }
import ../../src/closing { ShownReport }
import ../../src/examination { Examination }
import ../../src/prospects { Prospect }
import ../../src/specimens { Overview }
import ./rewording
import ./saying_no

pub view WithdrawButton(specimen_id: Str, untried: [Prospect]) {
  <button on.click={await saying_no.withdraw(specimen_id, untried)}>"Withdraw"</button>
}

pub view WithdrawnNotice(specimen: Overview) {
  <div class="alert banner" role="status">
    <span>"This specimen has been withdrawn, so no test will be started."</span>
    if specimen.is_mine {
      <button on.click={await Server.closing.resubmit(specimen.id, specimen.times_withdrawn)}>
        "Submit it again"
      </button>
    }
  </div>
}

// The form stays if someone else closes the specimen, so that its remarks aren't lost.
pub view ReportButton(exam: Examination, is_open: Bool) {
  var is_writing = false

  if is_open {
    <button on.click={@is_writing = true}>"Write the report"</button>
  }
  if @is_writing {
    <ReportForm exam={exam} on.close={@is_writing = false}/>
  }
}

view ReportForm(exam: Examination, on.close) {
  live decision = calls.deciding_on(exam.shortlist)
  live names = exam.candidates.map(candidate => candidate.name)

  <dialog.AlertDialog aria-label="Report" on.close={on.close()}>
    <h2>"Report to the owner"</h2>
    <form
      on.submit={
        await Server.closing.report(@decision.seen, form)
        on.close()
      }
    >
      <label>
        "What is it?"
        <select name="mineral" value={if @names is [only] { only } else { "" }}>
          <option value="">"We can't say for certain"</option>
          for name in @names { <option value={name}>{name}</option> }
        </select>
      </label>
      <div><label>"Remarks" <textarea name="remarks"></textarea></label></div>
      <p class="muted">"This ends the examination, and any permissions that haven't been used."</p>
      <footer>
        <button class="primary">"Send the report"</button>
        <button type="button" on.click={on.close()}>"Cancel"</button>
      </footer>
    </form>
  </dialog.AlertDialog>
}

// This stays while there's no report, so that it notices if a colleague replaces one.
pub view ReportCard(specimen: Overview, is_curator: Bool) {
  live decision =
    calls.deciding_on(ShownReport { specimen_id: specimen.id, report_id: specimen.report?.id })

  fn reopen() {
    await Server.closing.reopen(@decision.seen) catch e {
      fail rewording.if_changed_elsewhere(e, report_has_changed)
    }
  }

  report = specimen.report else return
  others = report.possible.filter(name => name != report.mineral)

  <section class="card panel report" aria-label="The museum's report">
    <small>"The museum's report"</small>
    <h2>{report.mineral else "Not identified for certain"}</h2>
    if not report.remarks.is_blank() { <p class="prose">{report.remarks}</p> }
    if not others.is_empty() {
      <p class="muted">"The tests didn't rule out {others.join(", ")}."</p>
    }
    if is_curator {
      <button class="small" on.click={await reopen()}>"Reopen"</button>
    }
  </section>
}
