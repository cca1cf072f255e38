// The plan that would tell us the most.
import ../../src/prospects { Prospect }
import ../../src/suggestions { Suggestion }
import ./plan_figures { PlanFigures }

pub view SuggestedPlan(specimen_id: Str, untried: [Prospect]) {
  var suggestion: Suggestion? = none

  // This can take a second or two, so it doesn't hold up the screen or follow every save. Whatever
  // could change it also changes `untried`.
  task work_out {
    restart on untried

    loop {
      @suggestion = await Server.suggestions.of(specimen_id) catch _ { none }
      if @suggestion is not none { return }
      await sleep(30s)
    }
  }

  <section class="card panel suggestion" aria-label="Suggested plan">
    <h2>"Suggested plan"</h2>
    if @suggestion is some(shown) {
      <p class="advice">
        if not shown.tests.is_empty() {
          <strong>{shown.tests.map(test => test.terms.name).join(", then ")}</strong>
        } else if shown.figures.planned is none {
          "There's no figure to suggest a plan by, since our table is too large."
        } else {
          "No mark is sure to help."
        }
      </p>
      <PlanFigures figures={shown.figures} has_plan={not shown.tests.is_empty()}/>
    } else {
      <p class="muted">"Working it out…"</p>
    }
  </section>
}
