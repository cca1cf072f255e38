// The plan that would tell us the most.
import ../../src/permissions
import ../../src/prospects { Prospect }
import ../../src/suggestions { Suggestion }
import ./consent_controls { may_ask }
import ./plan_dialog { Choice, PlanDialog }
import ./plan_figures { PlanFigures }
import ./viewer { Viewer }

pub view SuggestedPlan(specimen_id: Str, untried: [Prospect], possible: Int, viewer: Viewer) {
  var suggestion: Suggestion? = none
  var has_failed = false
  var first_choices: List<Choice>? = none  // This is there while the dialog is open.
  live is_allowed = @suggestion is some(shown) and plan_allows(shown, untried)

  // This can take a second or two, so it doesn't hold up the screen or follow every save. Whatever
  // could change it also changes one of these.
  task work_out {
    restart on untried, possible

    loop {
      @suggestion = await Server.suggestions.of(specimen_id) catch _ { none }
      @has_failed = @suggestion is none
      if not @has_failed { return }
      await sleep(30s)
    }
  }

  <section id="suggestion" class="card panel suggestion" aria-label="Suggested plan">
    <h2>"Suggested plan"</h2>
    if @suggestion is some(shown) {
      <p class="advice">
        if not shown.tests.is_empty() {
          <strong>{shown.tests.map(test => test.terms.name).join(", then ")}</strong>
        } else if shown.figures.planned is none {
          "There's no figure to suggest a plan by, since our table is too large."
        } else {
          "No mark is sure to help."
        }
      </p>
      <PlanFigures figures={shown.figures} has_plan={not shown.tests.is_empty()}/>
      if @is_allowed {
        whose = if viewer.is_owner { "Your" } else { "The owner's" }
        <p class="status success">"{whose} plan already allows this."</p>
      }
    } else if @has_failed {
      <p class="muted">"There's no figure just now. We'll try again shortly."</p>
    } else {
      <p class="muted">"Working it out…"</p>
    }
    choices = (@suggestion?.tests else []).map(it => Choice { id: it.id, name: it.terms.name })
    test_ids = choices.map(choice => choice.id)
    <div class="row actions">
      if viewer.is_owner and not choices.is_empty() and not @is_allowed {
        <button on.click={@first_choices = choices}>"Allow the suggestion…"</button>
      }
      if viewer.is_owner and untried.any(it => it.slot.terms.mark is not none) {
        <button on.click={@first_choices = some([])}>"Make your own plan…"</button>
      }
      if viewer.is_curator and untried.any(it => test_ids.has(it.slot.test_id) and may_ask(it)) {
        <button on.click={await Server.permissions.ask_together(specimen_id, test_ids)}>
          "Ask for these tests"
        </button>
      }
    </div>
    if @first_choices is some(first_choices) {
      <PlanDialog
        specimen_id={specimen_id}
        untried={untried}
        first_choices={first_choices}
        figures={@suggestion?.figures}
        on.close={@first_choices = none}
      />
    }
  </section>
}

fn plan_allows(suggestion: Suggestion, untried: [Prospect]) -> Bool {
  planned_ids = untried.filter(it => it.standing is :planned(_)).map(it => copy it.slot.test_id)
  not suggestion.tests.is_empty() and suggestion.tests.all(test => planned_ids.has(test.id))
}
