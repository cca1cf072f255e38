// The tests that are under way on a specimen, and those that could still be tried.
import ../../src/examination { Step }
import ../../src/prospects { Prospect }
import ./consent_controls { CuratorButtons, OwnerButtons, StandingBadge, StandingNote }
import ./forecast { Branches, WorstCase, can_tell_apart }
import ./results { ResultMenu }
import ./terms { TermsText }
import ./viewer { Viewer }

// Tells an owner that there are questions for them further down.
pub view OpenQuestions(untried: [Prospect]) {
  live asked = untried.filter(it => it.standing == :asked).map(it => copy it.slot.terms)
  live names = @asked.map(terms => terms.name)
  live section = if @asked.any(terms => terms.mark is none) { "harmless" } else { "damaging" }

  if @names.is_empty() { return }
  <div class="alert warning banner" role="status">
    <span>"A curator is asking for your permission: " <strong>{@names.join(", ")}</strong></span>
    <span class="row">
      <a href="#{@section}">"See what it would tell us"</a>
      if @section == "damaging" { <a href="#suggestion">"Answer with a plan"</a> }
    </span>
  </div>
}

pub view UnderWay(steps: [Step], is_curator: Bool) {
  for step in steps.filter(it => it.slot.progress == :under_way) key step.slot.test_id {
    <div class="alert primary banner" role="status">
      <span>"{step.slot.terms.name} is under way."</span>
      if is_curator {
        <ResultMenu
          slot={step.slot}
          lacks_permission={step.needs_permission}
          verb="Enter result"
          class="primary"
        />
      }
    </div>
  }
}

pub view Untried(untried: [Prospect], viewer: Viewer) {
  live harmless = untried.filter(prospect => prospect.slot.terms.mark is none)
  live damaging = untried.filter(prospect => prospect.slot.terms.mark is not none)
  live has_alternative =
    @harmless.any(it => it.slot.progress is none and can_tell_apart(it.forecast))

  <Group id="harmless" title="Harmless tests still to try" listed={@harmless} viewer={viewer}/>
  <Group
    id="damaging"
    title="Tests that leave a mark"
    listed={@damaging}
    viewer={viewer}
    has_alternative={@has_alternative}
  />
}

view Group(
  title: Str,
  listed: [Prospect],
  viewer: Viewer,
  has_alternative: Bool = false,
  ...section,
) {
  if listed.is_empty() { return }
  <section class="panel" aria-label={title} ...>
    <h2>{title}</h2>
    <div class="cards">
      for prospect in listed.sorted_by(it => it.standing != :asked) key prospect.slot.test_id {
        <ProspectCard prospect={prospect}>
          if viewer.is_owner and has_say(prospect) {
            <OwnerButtons prospect={prospect} has_alternative={has_alternative}/>
          }
          if viewer.is_curator { <CuratorButtons prospect={prospect}/> }
        </ProspectCard>
      }
    </div>
  </section>
}

// An owner who has been asked or has answered keeps their say if the test is later called harmless.
fn has_say(prospect: Prospect) -> Bool {
  prospect.standing != :exempt or prospect.consent_id is not none
}

// Its children are its buttons.
view ProspectCard(prospect: Prospect, children: view()) {
  live terms = prospect.slot.terms

  <article class="card prospect" class.asked={prospect.standing == :asked} aria-label={@terms.name}>
    <div class="row"><h3>{@terms.name}</h3><StandingBadge standing={prospect.standing}/></div>
    <WorstCase forecast={prospect.forecast}/>
    <TermsText terms={@terms}/>
    if prospect.slot.progress == :unclear { <p>"The last attempt gave no clear result."</p> }
    <details>
      <summary>"What each result would leave"</summary>
      <Branches forecast={prospect.forecast}/>
    </details>
    <StandingNote prospect={prospect}/>
    <div class="row actions">children()</div>
  </article>
}
