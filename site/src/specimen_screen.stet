// One specimen. Its owner and the curators see the same facts, with different buttons.
import locale
import ../../src/account
import ../../src/examination
import ../../src/history
import ../../src/prospects
import ../../src/specimens { Overview }
import ../../src/turns
import ./candidates { Candidates }
import ./closing_controls { ReportButton, ReportCard, WithdrawButton, WithdrawnNotice }
import ./current_plan { CurrentPlan }
import ./history_panel { History }
import ./layout { Shell }
import ./photo { PhotoPanel }
import ./results { Results }
import ./specimen_editor { SpecimenEditor }
import ./suggested_plan { SuggestedPlan }
import ./untried { OpenQuestions, UnderWay, Untried }
import ./viewer { Viewer }

view SpecimenScreen(id: Text) at "/specimens/{id}" in Shell {
  live specimen = await Server.specimens.one(id)
  live exam = await Server.examination.of(id)
  live untried = await Server.prospects.list(id)
  live plan = await Server.turns.plan(id)
  live lines = await Server.history.list(id)
  live is_curator = await Server.account.is_curator()
  live is_open = not @specimen.is_withdrawn and @specimen.report is none
  live viewer = Viewer { is_owner: @specimen.is_mine, is_curator: @is_curator }

  <title>{@specimen.description.name}</title>
  <header>
    <hgroup>
      <h1>{@specimen.description.name}</h1>
      <p>"Label {@specimen.label} · {@specimen.owner_name}"</p>
    </hgroup>
    if @is_open and @specimen.is_mine { <WithdrawButton specimen_id={id} untried={@untried}/> }
    if @is_curator {
      <ReportButton exam={@exam} is_open={@is_open}/>
    }
  </header>
  if @specimen.is_mine and @is_open and @exam.steps.is_empty() {
    <div class="alert">
      "If you haven't yet, bring it to the museum in a box or bag marked {@specimen.label}."
    </div>
  }
  if @specimen.is_withdrawn { <WithdrawnNotice specimen={@specimen}/> }
  <ReportCard specimen={@specimen} is_curator={@is_curator}/>
  if @specimen.is_mine { <OpenQuestions untried={@untried}/> }
  <div class="workspace">
    <div>
      <Candidates exam={@exam}/>
      <UnderWay steps={@exam.steps} is_curator={@is_curator}/>
      if @plan is some(plan) {
        <CurrentPlan specimen_id={id} plan={plan} untried={@untried} viewer={@viewer}/>
      }
      if @is_open {
        <SuggestedPlan
          specimen_id={id}
          untried={@untried}
          possible={@exam.candidates.size}
          viewer={@viewer}
        />
      }
      <Untried untried={@untried} viewer={@viewer}/>
    </div>
    <div>
      <Results
        exam={@exam}
        untried={@untried}
        may_change={@is_curator and @specimen.report is none}
      />
      <About specimen={@specimen}/>
      <History specimen_id={id} lines={@lines}/>
    </div>
  </div>
}

view About(specimen: Overview) {
  live description = specimen.description
  var is_editing = false

  <section class="card panel" aria-label="About it">
    <div class="row">
      <h2>"About it"</h2>
      if specimen.is_mine {
        <button class="small ghost end" on.click={@is_editing = true}>"Edit details"</button>
      }
    </div>
    <PhotoPanel specimen={specimen}/>
    <dl class="facts">
      if not @description.found_at.is_blank() { <dt>"Found"</dt><dd>{@description.found_at}</dd> }
      if not @description.notes.is_blank() {
        <dt>"Notes"</dt><dd class="prose">{@description.notes}</dd>
      }
      <dt>"Registered"</dt><dd>{locale.date_time(specimen.registered_at)}</dd>
    </dl>
    if @is_editing {
      <SpecimenEditor saved={copy specimen} on.close={@is_editing = false}/>
    }
  </section>
}
