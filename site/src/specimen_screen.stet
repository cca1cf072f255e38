// One specimen. Its owner and the curators see the same facts, with different buttons.
import locale
import ../../src/specimens { Overview }
import ./layout { Shell }
import ./specimen_editor { SpecimenEditor }

view SpecimenScreen(id: Text) at "/specimens/{id}" in Shell {
  live specimen = await Server.specimens.one(id)

  <title>{@specimen.description.name}</title>
  <header>
    <hgroup>
      <h1>{@specimen.description.name}</h1>
      <p>"Label {@specimen.label} · {@specimen.owner_name}"</p>
    </hgroup>
  </header>
  <About specimen={@specimen}/>
}

view About(specimen: Overview) {
  live description = specimen.description
  var is_editing = false

  <section class="panel" aria-label="About it">
    <div class="row">
      <h2>"About it"</h2>
      if specimen.is_mine {
        <button class="small ghost end" on.click={@is_editing = true}>"Edit details"</button>
      }
    </div>
    <dl class="facts">
      if not @description.found_at.is_blank() { <dt>"Found"</dt><dd>{@description.found_at}</dd> }
      if not @description.notes.is_blank() {
        <dt>"Notes"</dt><dd class="prose">{@description.notes}</dd>
      }
      <dt>"Registered"</dt><dd>{locale.date_time(specimen.registered_at)}</dd>
    </dl>
    if @is_editing {
      <SpecimenEditor saved={copy specimen} on.close={@is_editing = false}/>
    }
  </section>
}
