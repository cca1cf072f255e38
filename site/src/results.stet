// The results so far, and the menu from which a curator enters or corrects one.
import calls { Seen }
import widgets/dialog
import widgets/menus
import ../../share/unclear { no_clear_result }
import ../../src/examination { Examination }
import ../../src/prospects { Prospect }
import ../../src/slots { Slot }
import ../../src/trials
import ./bar { Bar }

pub view Results(exam: Examination, untried: [Prospect], may_change: Bool) {
  <section id="results" class="card panel" aria-label="Results so far">
    <div class="row"><h2>"Results so far"</h2><a class="end" href="#messages">"Messages"</a></div>
    <ol class="funnel">
      <li>
        <span class="step">"Before any test"</span>
        <span class="left">{exam.mineral_count.with_noun("mineral", "minerals")}</span>
        <Bar part={exam.mineral_count} whole={exam.mineral_count}/>
      </li>
      for step in exam.steps key step.slot.test_id {
        <li>
          <span class="step">"{step.slot.terms.name}: " <strong>{step.result}</strong></span>
          if may_change and step.slot.progress != :under_way {
            standing = untried.first_where(it => it.slot.test_id == step.slot.test_id)?.standing
            <ResultMenu
              slot={step.slot}
              lacks_permission={
                step.needs_permission and standing is not some(:allowed(_) | :planned(_))
              }
              verb="Change"
              class="small link"
            />
          }
          <span class="left">"{step.left} left"</span>
          <Bar part={step.left} whole={exam.mineral_count}/>
        </li>
      }
    </ol>
    if exam.steps.is_empty() {
      <p class="muted">"Each result will appear here as soon as it's entered."</p>
    }
  </section>
}

// `lacks_permission` says that another attempt would need a permission that hasn't been given.
pub view ResultMenu(slot: Slot, lacks_permission: Bool, verb: Str, ...button) {
  live decision = calls.deciding_on(slot)

  <menus.Menu aria-label="{verb}: {slot.terms.name}" ...>
    view label() { {verb} }
    for outcome in slot.outcomes {
      <menus.MenuItem on.click={Server.trials.enter_result(@decision.seen, outcome.id)}>
        {outcome.label}
      </menus.MenuItem>
    }
    <hr/>
    <menus.MenuItem on.click={Server.trials.enter_result(@decision.seen, none)}>
      {no_clear_result}
    </menus.MenuItem>
    if slot.progress is not none {
      <menus.MenuItem on.click={strike_out(slot, lacks_permission)}>
        "It wasn't carried out"
      </menus.MenuItem>
    }
  </menus.Menu>
}

// The question outlasts its menu, which goes if a colleague enters or strikes out that result.
action strike_out(slot: Slot, lacks_permission: Bool) {
  overlap if running

  var detail: Text = match slot.progress {
    some(:gave(id)) => {
      label = slot.outcomes.first_where(it => it.id == id)?.label else panic("a result is listed")
      "This removes its latest result, “{label}”."
    }
    some(:unclear) => "This removes its latest result, “{no_clear_result}”."
    some(:under_way) | none => "This removes the attempt that's under way."
  }

  if lacks_permission {
    detail += " Trying again would need a new permission from the owner."
  }

  title = "Strike out {slot.terms.name}?"
  if await dialog.confirm(title, detail, accept: "Strike it out", is_destructive: true) {
    // allow(unchecked-edit): this is the slot that the question named, and no refresh changes it
    await Server.trials.strike_out(Seen.of(slot))
  }
}
