// Where an owner chooses a plan's tests and their order, and allows it.
import calls
import icons { Icon }
import extra/sortable { Sortable }
import widgets/dialog
import ../../share/permission { permission_days }
import ../../share/plan_size { max_plan_size }
import ../../src/plans { Proposal }
import ../../src/prospects { Prospect }
import ../../src/suggestions { Figures }
import ./plan_figures { PlanFigures }
import ./terms { TermsText }

// A chosen test stays listed if it's no longer offered, so that the plan never changes by itself.
pub data Choice { id: Text, name: Text }

// `figures` is shown until a test has been chosen.
pub view PlanDialog(
  specimen_id: Str,
  untried: [Prospect],
  first_choices: [Choice],
  figures: Figures?,
  on.close,
) {
  var chosen: List<Choice> = first_choices
  live test_ids = @chosen.map(choice => choice.id)
  live offered = untried
    .filter(it => it.slot.terms.mark is not none)
    .map(it => Choice { id: it.slot.test_id, name: it.slot.terms.name })
    .sorted_by(choice => copy choice.id)
  live gone = @chosen.filter(choice => not @offered.any(it => it.id == choice.id))

  <dialog.Dialog aria-label="Allow a plan?" class="editor" on.close={on.close()}>
    <div class="panel">
      <h2>"Allow a plan"</h2>
      <p class="muted">"Choose up to {max_plan_size} tests, and drag them into your order."</p>
      <Sortable
        items={@chosen}
        id={choice => choice.id}
        name={choice => choice.name}
        label="The plan's tests"
        on.move={value.apply(edit @chosen, choice => choice.id)}
      >
        view row(choice) {
          <span class="choice">{choice.name}</span>
          <button
            class="ghost icon"
            aria-label="Remove {choice.name}"
            on.click={@chosen.retain(it => it.id != choice.id)}
          >
            <Icon name={icons.x}/>
          </button>
        }
      </Sortable>
      <div class="row actions">
        for choice in @offered.filter(it => not @test_ids.has(it.id)) key choice.id {
          <button
            class="small"
            aria-label="Add {choice.name}"
            disabled={@chosen.size >= max_plan_size}
            on.click={@chosen.push(choice)}
          >
            <Icon name={icons.plus}/>{choice.name}
          </button>
        }
      </div>
      if @chosen.is_empty() {
        if figures is some(shown) { <PlanFigures figures={shown} has_plan={false}/> }
        <NotNow on.close={on.close()}/>
      } else if not @gone.is_empty() {
        <p class="alert danger" role="alert">
          "{@gone.map(choice => choice.name).join(", ")} can no longer be in a plan."
        </p>
        <NotNow on.close={on.close()}/>
      } else {
        <Proposed specimen_id={specimen_id} test_ids={@test_ids} on.close={on.close()}/>
      }
    </div>
  </dialog.Dialog>
}

view NotNow(on.close) {
  <div class="row"><button class="end" on.click={on.close()}>"Not now"</button></div>
}

view Proposed(specimen_id: Str, test_ids: List<Text>, on.close) {
  live latest = Server.plans.propose(specimen_id, test_ids)
  live kept = calls.keep_previous(@latest)

  if @latest.failure is some(refusal) {
    <p class="alert danger" role="alert">{refusal.message}</p>
    <NotNow on.close={on.close()}/>
  } else if @kept.value is some(proposal) {
    // The key keeps the owner's own choices from being taken for someone else's change.
    <Agreement
      key={proposal.tests.map(test => test.id).join(" ")}
      proposal={proposal}
      is_stale={@kept.is_stale}
      on.close={on.close()}
    />
  } else {
    <p class="muted">"Working it out…"</p>
    <NotNow on.close={on.close()}/>
  }
}

// This shows all that the decision rests on, so only a change after it's drawn has to stop a yes.
view Agreement(proposal: Proposal, is_stale: Bool, on.close) {
  live decision = calls.deciding_on(proposal)
  live dropped =
    proposal.replaced.filter(name => not proposal.tests.any(test => test.terms.name == name))

  <div class="panel agreement" aria-busy={is_stale}>
    <PlanFigures figures={proposal.figures}/>
    <ol>
      for test in proposal.tests {
        <li><div class="panel"><h3>{test.terms.name}</h3><TermsText terms={test.terms}/></div></li>
      }
    </ol>
    <p>
      "You'd be allowing one attempt at each in the next {permission_days} days, in place of any earlier answer. Each is only started in its turn, after the harmless tests, and if it could still tell the candidates apart. The figures count on clear results. You can take any of it back until it's started."
    </p>
    if not @dropped.is_empty() {
      <p class="alert">
        "This ends your present plan, and its permission for {@dropped.join(", ")}."
      </p>
    }
    <div class="row">
      <button class="end" on.click={on.close()}>"Not now"</button>
      <button
        class="primary"
        disabled={is_stale}
        on.click={
          await Server.plans.allow(@decision.seen)
          on.close()
        }
      >
        "Allow this plan"
      </button>
    </div>
  </div>
}
