// The results so far, and the menu from which a curator enters or corrects one.
import calls
import widgets/menus
import ../../src/examination { Examination }
import ../../src/trials { Slot }
import ./bar { Bar }

pub view Results(exam: Examination, may_change: Bool) {
  <section class="card panel" aria-label="Results so far">
    <h2>"Results so far"</h2>
    <ol class="funnel">
      <li>
        <span class="step">"Before any test"</span>
        <span class="left">{exam.mineral_count.with_noun("mineral", "minerals")}</span>
        <Bar part={exam.mineral_count} whole={exam.mineral_count}/>
      </li>
      for step in exam.steps key step.slot.test_id {
        <li>
          <span class="step">"{step.slot.terms.name}: " <strong>{step.result}</strong></span>
          if may_change and step.slot.progress != :under_way {
            <ResultMenu slot={step.slot} verb="Change" class="small link"/>
          }
          <span class="left">"{step.left} left"</span>
          <Bar part={step.left} whole={exam.mineral_count}/>
        </li>
      }
    </ol>
    if exam.steps.is_empty() {
      <p class="muted">"Each result will appear here as soon as it's entered."</p>
    }
  </section>
}

pub view ResultMenu(slot: Slot, verb: Str, ...button) {
  live decision = calls.deciding_on(slot)

  <menus.Menu aria-label="{verb}: {slot.terms.name}" ...>
    view label() { {verb} }
    for outcome in slot.outcomes {
      <menus.MenuItem on.click={Server.trials.enter_result(@decision.seen, outcome.id)}>
        {outcome.label}
      </menus.MenuItem>
    }
    <hr/>
    <menus.MenuItem on.click={Server.trials.enter_result(@decision.seen, none)}>
      "No clear result"
    </menus.MenuItem>
    if slot.progress is not none {
      <menus.MenuItem on.click={Server.trials.strike_out(@decision.seen)}>
        "It wasn't carried out"
      </menus.MenuItem>
    }
  </menus.Menu>
}
