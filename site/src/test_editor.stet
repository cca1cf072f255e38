// The form in which a curator adds a test or edits one.
import editing { Draft }
import icons { Icon }
import extra/sortable { Sortable }
import widgets/dialog
import ../../share/test_details { Damage, details_of }
import ../../share/unclear { no_clear_result }
import ../../src/mineral_tests
import ../../src/reference { Outcome, Test }
import ./layout { Field }

// `saved` is none for a new test.
pub view TestEditor(saved: Test?, on.close) {
  live title = if saved is none { "Add a test" } else { "Edit this test" }
  live details = saved.map(details_of)
  var draft = Draft.of(@details).preset((edit new) => {
    if saved is none {
      for id in 1..=2 { new.outcomes.add().id.set(id) }
    }
  })

  <dialog.AlertDialog aria-label={@title} class="editor" on.close={on.close()}>
    <h2>{@title}</h2>
    <form
      edits={edit @draft}
      key={saved?.id}
      on.submit={
        if saved is some(test) {
          await Server.mineral_tests.update(test.id, form)
        } else {
          _ = await Server.mineral_tests.add(form)
        }
        on.close()
      }
    >
      <Field label="Name" value={edit @draft.name} required autofocus/>
      <div><label>"How it's done" <textarea value={edit @draft.method}></textarea></label></div>
      <DamageFields damage={edit @draft.damage}/>
      if saved?.terms.mark is not none {
        <p class="alert warning">
          if @draft.damage.is_on() {
            "If you change any of the above, owners who have allowed this test will have to allow it again, with the rest of any plan that it's in."
          } else {
            "This test will no longer need permission, except from owners who have refused it or have yet to answer a request."
          }
        </p>
      }
      <OutcomeFields outcomes={edit @draft.outcomes}/>
      <footer>
        <button class="primary">"Save"</button>
        <button type="button" on.click={on.close()}>"Cancel"</button>
      </footer>
    </form>
  </dialog.AlertDialog>
}

view DamageFields(edit damage: Draft<Damage?>) {
  <label><input type="checkbox" checked={edit @damage}/>"It leaves a mark"</label>
  if @damage.is_on() {
    <Field label="The mark, as an owner would see it" value={edit @damage.mark} required/>
  }
}

view OutcomeFields(edit outcomes: Draft<List<Outcome>>) {
  live ids = @outcomes.map(outcome => outcome.id.value() else 0)

  fn move(from: Size, to: Size) {
    moved = @outcomes.remove(from)
    @outcomes.insert(to, moved)
  }

  <fieldset class="stack">
    <legend>"Possible results"</legend>
    <small class="muted">
      "Every test already has “{no_clear_result}”, which rules nothing out. "
      "Renaming a result renames it for every mineral and specimen that has it."
    </small>
    <Sortable
      items={@ids}
      id={id => id}
      name={_ => "result"}
      label="Possible results"
      by_handle_only
      on.move={move(value.from.index, value.to.index)}
    >
      view row(id) {
        i = @ids.find(id) else return
        <div class="outcome-field">
          <div><input aria-label="Result {i + 1}" value={edit @outcomes[i].label} required/></div>
          <button
            type="button"
            class="ghost icon"
            aria-label="Remove result {i + 1}"
            on.click={_ = @outcomes.remove(i)}
          >
            <Icon name={icons.x}/>
          </button>
        </div>
      }
    </Sortable>
    <div>
      <button type="button" class="small" on.click={@outcomes.add().id.set(Random.below(1 << 50))}>
        <Icon name={icons.plus}/>"Add a result"
      </button>
    </div>
  </fieldset>
}
