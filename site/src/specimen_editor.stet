// The form in which an owner registers a specimen, or edits what they said about it.
import editing { Draft }
import router
import widgets/dialog
import ../../src/specimens { Overview }
import ./layout { Field }

// `saved` is none for a new specimen.
pub view SpecimenEditor(saved: Overview?, on.close) {
  live title = if saved is none { "Tell us about your specimen" } else { "Edit this specimen" }
  live description = saved.map(specimen => copy specimen.description)
  var draft = Draft.of(@description)

  <dialog.AlertDialog aria-label={@title} on.close={on.close()}>
    <h2>{@title}</h2>
    <form
      edits={edit @draft}
      key={saved?.id}
      on.submit={
        if saved is some(specimen) {
          await Server.specimens.describe(specimen.id, form)
          on.close()
        } else {
          id = await Server.specimens.register(form)
          router.push("/specimens/{id}")
        }
      }
    >
      <Field
        label="What do you call it?"
        value={edit @draft.name}
        placeholder="Grandpa's shiny cube"
        required
        autofocus
      />
      <Field label="Where was it found?" value={edit @draft.found_at}/>
      <div>
        <label>"Anything we should know?" <textarea value={edit @draft.notes}></textarea></label>
      </div>
      <p class="muted">"Only you and the curators will see this."</p>
      <footer>
        <button class="primary">
          if saved is none { "Register" } else { "Save" }
        </button>
        <button type="button" on.click={on.close()}>"Cancel"</button>
      </footer>
    </form>
  </dialog.AlertDialog>
}
