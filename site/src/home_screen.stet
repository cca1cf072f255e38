// The first screen, which lists the specimens that this person may see.
import icons { Icon }
import ../../src/account
import ../../src/summaries { Summary }
import ./bar { Bar }
import ./bench { Bench }
import ./layout { Shell }
import ./photo { Picture }
import ./specimen_editor { SpecimenEditor }
import ./stage { StageBadge, answer_so_far }

view HomeScreen() at "/" in Shell {
  live listed = await Server.summaries.list()
  live is_curator = await Server.account.is_curator()
  var is_registering = false

  <title>"Specimens"</title>
  <header>
    <hgroup>
      if @is_curator {
        <h1>"The bench"</h1>
        <p>"Every specimen, with those that you can work on first."</p>
      } else {
        <h1>"Your specimens"</h1>
        <p>"We'll never leave a mark on one without your permission."</p>
      }
    </hgroup>
    <button class.primary={not @is_curator} on.click={@is_registering = true}>
      "Register a specimen"
    </button>
  </header>
  if @is_curator { <Bench listed={@listed}/> } else { <OwnSpecimens listed={@listed}/> }
  if @is_registering {
    <SpecimenEditor saved={none} on.close={@is_registering = false}/>
  }
}

view OwnSpecimens(listed: [Summary]) {
  if listed.is_empty() {
    <div class="empty">
      <Icon name={icons.gem}/>
      <h2>"Found something curious?"</h2>
      <p>"Register it and bring it to the museum. You can then follow each test here."</p>
    </div>
  }
  <div class="cards">
    for summary in listed { <SpecimenCard summary={summary}/> }
  </div>
}

view SpecimenCard(summary: Summary) {
  <article class="card specimen-card">
    <div class="thumbnail">
      if summary.photo_id is some(photo_id) {
        <Picture specimen_id={summary.id} photo_id={photo_id} name={summary.name}/>
      } else {
        <Icon name={icons.gem}/>
      }
    </div>
    <div class="row">
      <h2><a href="/specimens/{summary.id}">{summary.name}</a></h2>
      <StageBadge stage={summary.stage} is_mine={true}/>
    </div>
    <div class="row actions">
      <strong class="answer">{answer_so_far(summary)}</strong>
      <small class="muted end">"Label {summary.label}"</small>
    </div>
    <Bar part={summary.possible} whole={summary.mineral_count}/>
  </article>
}
