// The first screen, which lists the specimens that this person may see.
import icons { Icon }
import ../../src/specimens { Overview }
import ./layout { Shell }
import ./specimen_editor { SpecimenEditor }

view HomeScreen() at "/" in Shell {
  live listed = await Server.specimens.list()
  var is_registering = false

  <title>"Specimens"</title>
  <header>
    <hgroup>
      <h1>"Your specimens"</h1>
      <p>"We'll never leave a mark on one without your permission."</p>
    </hgroup>
    <button class="primary" on.click={@is_registering = true}>"Register a specimen"</button>
  </header>
  <OwnSpecimens listed={@listed}/>
  if @is_registering {
    <SpecimenEditor saved={none} on.close={@is_registering = false}/>
  }
}

view OwnSpecimens(listed: [Overview]) {
  if listed.is_empty() {
    <div class="empty">
      <Icon name={icons.gem}/>
      <h2>"Found something curious?"</h2>
      <p>"Register it and bring it to the museum. You can then follow each test here."</p>
    </div>
  }
  <div class="cards">
    for specimen in listed { <SpecimenCard specimen={specimen}/> }
  </div>
}

view SpecimenCard(specimen: Overview) {
  <article class="card specimen-card">
    <h2><a href="/specimens/{specimen.id}">{specimen.description.name}</a></h2>
    <p class="muted">"Label {specimen.label}"</p>
  </article>
}
