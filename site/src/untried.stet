// The tests that could still be tried on a specimen.
import ../../src/prospects { Prospect }
import ./forecast { Branches, WorstCase }
import ./results { ResultMenu }
import ./terms { TermsText }

pub view Untried(untried: [Prospect], is_curator: Bool) {
  live harmless = untried.filter(prospect => prospect.slot.terms.mark is none)
  live damaging = untried.filter(prospect => prospect.slot.terms.mark is not none)

  <Group title="Harmless tests still to try" listed={@harmless} is_curator={is_curator}/>
  <Group title="Tests that leave a mark" listed={@damaging} is_curator={is_curator}/>
}

view Group(title: Str, listed: [Prospect], is_curator: Bool) {
  if listed.is_empty() { return }
  <section class="panel" aria-label={title}>
    <h2>{title}</h2>
    <div class="cards">
      for prospect in listed key prospect.slot.test_id {
        <ProspectCard prospect={prospect} is_curator={is_curator}/>
      }
    </div>
  </section>
}

view ProspectCard(prospect: Prospect, is_curator: Bool) {
  live terms = prospect.slot.terms

  <article class="card prospect" aria-label={@terms.name}>
    <div class="row"><h3>{@terms.name}</h3></div>
    <WorstCase forecast={prospect.forecast}/>
    <TermsText terms={@terms}/>
    if prospect.slot.progress == :unclear { <p>"The last attempt gave no clear result."</p> }
    <details>
      <summary>"What each result would leave"</summary>
      <Branches forecast={prospect.forecast}/>
    </details>
    if is_curator and @terms.mark is none {
      <div class="row actions"><ResultMenu slot={prospect.slot} verb="Enter result"/></div>
    }
  </article>
}
