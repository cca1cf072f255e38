// The form in which a curator adds a mineral to the table, or edits, merges or removes its row.
import calls
import editing { Draft }
import widgets/dialog
import ../../src/minerals { Cell, ListedMineral }
import ../../src/reference { Color, Test }
import ./layout { Field }
import ./merge_dialog { MergeDialog }

// `saved` is none for a new mineral.
pub view MineralEditor(saved: ListedMineral?, listed: [ListedMineral], tests: [Test], on.close) {
  live title = if saved is none { "Add a mineral" } else { "Edit this mineral" }
  live details = saved.map(mineral => copy mineral.details)
  var draft = Draft.of(@details).preset((edit new) => {
    if saved is none {
      new.cells.set(tests.map(test => Cell { test_id: test.id, outcome_ids: [] }))
    }
  })

  var is_merging = false

  <dialog.AlertDialog aria-label={@title} class="editor" on.close={on.close()}>
    <h2>{@title}</h2>
    <form
      edits={edit @draft}
      key={saved?.id}
      on.submit={
        if saved is some(mineral) {
          await Server.minerals.update(mineral.id, form)
        } else {
          _ = await Server.minerals.add(form)
        }
        on.close()
      }
    >
      <div class="columns">
        <Field label="Name" value={edit @draft.name} required autofocus/>
        <Field label="Formula or caption" value={edit @draft.caption}/>
        <label>
          "Color of its symbol"
          <select value={edit @draft.color}>
            for color in Color.all { <option value={color.name}>{color.name}</option> }
          </select>
        </label>
      </div>
      <p class="muted">
        "Tick every result that it can give, since any other will rule it out. If you aren't sure, leave that test blank."
      </p>
      for i, cell in @draft.cells {
        test = tests.first_where(it => it.id == cell.test_id.value()) else continue
        <CellFields test={test} cell={edit @draft.cells[i]}/>
      }
      <footer>
        <button class="primary">"Save"</button>
        <button type="button" on.click={on.close()}>"Cancel"</button>
        if saved is some(mineral) {
          <button type="button" class="ghost end" on.click={@is_merging = true}>
            "Merge into…"
          </button>
          <RemoveButton mineral={mineral} on.remove={on.close()}/>
        }
      </footer>
    </form>
  </dialog.AlertDialog>
  if @is_merging and saved is some(mineral) {
    <MergeDialog
      goes={mineral}
      listed={listed}
      tests={tests}
      on.merge={await on.close()}
      on.close={@is_merging = false}
    />
  }
}

view CellFields(test: Test, edit cell: Draft<Cell>) {
  // A result that a colleague removes has no box left to untick, and would stop every save.
  task untick_removed {
    restart on test.outcomes

    ticked = @cell.outcome_ids.value() else return
    listed = ticked.filter(id => test.outcomes.any(outcome => outcome.id == id))
    if listed != ticked { @cell.outcome_ids.set(listed) }
  }

  <fieldset class="choices">
    <legend>{test.terms.name}</legend>
    for outcome in test.outcomes {
      <label>
        <input type="checkbox" value={outcome.id} checked={edit @cell.outcome_ids}/>
        {outcome.label}
      </label>
    }
  </fieldset>
}

view RemoveButton(mineral: ListedMineral, on.remove) {
  live decision = calls.deciding_on(mineral)

  <button
    type="button"
    class="ghost danger"
    on.click={
      question = "Remove {mineral.details.name} from the table?"
      detail = "It will no longer be a candidate for any specimen."
      if await dialog.confirm(question, detail, accept: "Remove it", is_destructive: true) {
        await Server.minerals.remove(@decision.seen)
        await on.remove()
      }
    }
  >
    "Remove"
  </button>
}
