// The minerals that a specimen could still be, and why it can't be the others.
import widgets/tabs
import ../../src/examination { Candidate, Examination, RuledOut }
import ./crystal { Crystal }

type Group = possible | ruled_out

pub view Candidates(exam: Examination) {
  var group = Group.possible

  <section class="card panel candidates" aria-label="Candidates">
    <h2 aria-live="polite">{headline(exam)}</h2>
    <tabs.Tabs
      id="minerals"
      aria-label="Minerals"
      items={Group.all}
      selected={@group}
      on.select={@group = value}
    >
      view label(tab) {
        match tab {
          :possible => "Possible ({exam.candidates.size})"
          :ruled_out => "Ruled out ({exam.ruled_out.size})"
        }
      }
    </tabs.Tabs>
    <tabs.Panel id="minerals">
      match @group {
        :possible => <PossibleList candidates={exam.candidates}/>
        :ruled_out => <RuledOutList ruled_out={exam.ruled_out}/>
      }
    </tabs.Panel>
  </section>
}

fn headline(exam: Examination) -> Text {
  if exam.mineral_count == 0 { return "The museum's table has no minerals yet" }
  match exam.candidates {
    [] => "Nothing in our table fits"
    [only] => "Only {only.name} is still possible"
    else => "{exam.candidates.size} of {exam.mineral_count} minerals are still possible"
  }
}

view PossibleList(candidates: [Candidate]) {
  if candidates.is_empty() {
    <p class="muted">
      "It may be a mineral that we don't list, or a mixture. Or a result may need a second look."
    </p>
  }
  <ul class="tray">
    for mineral in candidates {
      <li class="mineral">
        <Crystal color={mineral.color}/>
        <div>
          <strong>{mineral.name}</strong>
          <small>{mineral.caption}</small>
          if not mineral.blanks.is_empty() {
            <small class="blanks">"No data for {mineral.blanks.join(", ")}"</small>
          }
        </div>
      </li>
    }
  </ul>
}

view RuledOutList(ruled_out: [RuledOut]) {
  if ruled_out.is_empty() { <p class="muted">"Nothing has been ruled out yet."</p> }
  <ul class="tray ruled-out">
    for mineral in ruled_out {
      <li class="mineral">
        <Crystal color={mineral.color}/>
        <div>
          <strong>{mineral.name}</strong>
          for i, reason in mineral.reasons key i { <small>{reason}</small> }
        </div>
      </li>
    }
  </ul>
}
