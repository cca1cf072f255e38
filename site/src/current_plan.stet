// The plan that the owner has allowed, and how far it has got.
import ../../src/prospects { Prospect }
import ../../src/turns { ShownPlan, Status }
import ./consent_controls { StartButton }
import ./saying_no
import ./viewer { Viewer }

pub view CurrentPlan(specimen_id: Str, plan: ShownPlan, untried: [Prospect], viewer: Viewer) {
  live title = if viewer.is_owner { "Your plan" } else { "The owner's plan" }
  live allowed = plan.steps.filter(it => it.status is :planned(_))

  <section id="plan" class="card panel plan" aria-label={@title}>
    <h2>{@title}</h2>
    if plan.is_revised {
      <p class="alert warning">"This plan has ended, since one of its tests has been revised."</p>
    }
    <ol>
      for step in plan.steps {
        <li>
          <div class="row">
            <strong>{step.name}</strong>
            <span class="turn" class.next={step.status == :planned(:next)}>
              {in_words(step.status)}
            </span>
            if viewer.is_curator
                and step.status == :planned(:next)
                and untried.first_where(it => it.slot.test_id == step.test_id) is some(prospect) {
              <StartButton slot={prospect.slot}/>
            }
          </div>
        </li>
      }
    </ol>
    if plan.figure is some(figure) {
      <p class="muted">"When it was allowed, it was to leave {figure} at worst."</p>
    }
    if viewer.is_owner and not @allowed.is_empty() {
      <div class="row">
        <button on.click={await saying_no.take_plan_back(specimen_id, @allowed)}>
          "Take the plan back"
        </button>
      </div>
    }
  </section>
}

fn in_words(status: Status) -> Text {
  match status {
    :done(outcome) => "Done: {outcome}"
    :under_way => "Under way"
    :planned(:next) => "Next"
    :planned(:not_needed) => "Not needed now"
    :planned(:after_result(test)) => "Waiting for the result of {test}"
    :planned(:after_free(tests)) => "Waiting for {tests.join(", ")}"
    :planned(:after_earlier(test)) => "Waiting for {test}"
    :lapsed => "Needs a new permission"
    :harmless => "Now called harmless"
  }
}
