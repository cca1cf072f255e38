// Where a curator picks the mineral that another is merged into, sees the result and confirms it.
import calls
import fields
import text_search
import unicode
import extra/data_table { Column }
import widgets/combobox { Combobox, Option }
import widgets/dialog
import ../../share/changed_elsewhere { rows_have_changed }
import ../../src/merging { Merge }
import ../../src/minerals { ListedMineral }
import ../../src/reference { Test }
import ./crystal { Crystal }
import ./layout { Field }
import ./rewording
import ./table_cells { TableCell, heading }

// The list draws every option, so typing has to find the rest.
const most_options = 100

pub view MergeDialog(
  goes: ListedMineral,
  listed: [ListedMineral],
  tests: [Test],
  on.merge,
  on.close,
) {
  var search = ""
  var stays_id: Text? = none
  var name = ""

  // Enter picks the first, so "pyrite" has to put Pyrite before Chalcopyrite.
  live matches = listed
    .filter(it => it.id != goes.id and text_search.contains(it.details.name, @search))
    .map(it => Option { value: it.id, label: it.details.name })
    .sorted_by(it => unicode.name_key(it.label) != unicode.name_key(@search))

  <dialog.AlertDialog aria-label="Merge minerals" class="editor merge" on.close={on.close()}>
    <div class="panel">
      <h2>"Merge {goes.details.name} into…"</h2>
      <div class="columns">
        <div class="picker">
          <label for="stays">"Mineral that stays"</label>
          <Combobox
            id="stays"
            autofocus
            mode={:auto_highlight}
            text={@search}
            options={@matches[..min(@matches.size, most_options)]}
            on.input={
              @search = value
              @stays_id = none
            }
            on.pick={
              @search = value.label
              @stays_id = value.value
            }
          >
            view row(option) { {option.label} }
          </Combobox>
        </div>
        // This is outside the form, so that Enter here doesn't confirm what can't be undone.
        <Field label="New name (optional)" value={edit @name}/>
      </div>
      if @stays_id is some(stays_id) {
        <Preview
          key={stays_id}
          goes_id={goes.id}
          stays_id={stays_id}
          name={@name}
          tests={tests}
          on.merge={await on.merge()}
          on.close={on.close()}
        />
      } else {
        <p class="muted">"You'll see both rows and the merged one before anything is saved."</p>
        <Cancel on.close={on.close()}/>
      }
    </div>
  </dialog.AlertDialog>
}

view Cancel(on.close) {
  <div class="row"><button class="end" on.click={on.close()}>"Cancel"</button></div>
}

view Preview(goes_id: Text, stays_id: Text, name: Str, tests: [Test], on.merge, on.close) {
  live latest = Server.merging.preview(goes_id, stays_id)

  if @latest.failure is some(refusal) {
    <p class="alert danger" role="alert">{refusal.message}</p>
    <Cancel on.close={on.close()}/>
  } else if @latest is some(merge) {
    <Confirmation
      merge={merge}
      name={name}
      tests={tests}
      on.merge={await on.merge()}
      on.close={on.close()}
    />
  } else {
    <p class="muted">"Working it out…"</p>
    <Cancel on.close={on.close()}/>
  }
}

view Confirmation(merge: Merge, name: Str, tests: [Test], on.merge, on.close) {
  live decision = calls.deciding_on(merge)
  live emptied = tests.filter(test => is_blank(merge.goes, test) != is_blank(merge.stays, test))

  <form
    on.submit={
      await Server.merging.merge(@decision.seen, form) catch e {
        fail rewording.if_changed_elsewhere(e, rows_have_changed)
      }
      await on.merge()
    }
  >
    <input type="hidden" name="name" value={name}/>
    <p class="muted">"These are the rows as they're saved. A merge can't be undone."</p>
    if not @emptied.is_empty() {
      <p class="alert warning">
        "{@emptied.map(test => test.terms.name).join(", ")} will be blank, since one of these minerals is blank there and could give any result."
      </p>
    }
    <Comparison merge={merge} name={name} tests={tests}/>
    <footer>
      <button class="danger">"Merge them"</button>
      <button type="button" on.click={on.close()}>"Cancel"</button>
    </footer>
  </form>
}

fn is_blank(mineral: ListedMineral, test: Test) -> Bool {
  not mineral.details.cells.any(it => it.test_id == test.id and not it.outcome_ids.is_empty())
}

// The first line is for the minerals' names, and each other has a test's id.
data Line { id: Text, heading: Text }

Line is fields.Fields

// Each mineral's row runs down the table, so that the three fit side by side.
view Comparison(merge: Merge, name: Str, tests: [Test]) {
  live lines = [Line { id: "mineral", heading: "Mineral" }]
    + tests.map(test => Line { id: test.id, heading: heading(test) })
  live table = data_table.table(@lines, line => line.id, columns(), is_paged: false)

  <data_table.Table table={@table} label="Both rows and the merged one">
    view cell(line, field) {
      mineral = match field {
        "goes" => merge.goes
        "stays" => merge.stays
        else => merge.merged
      }

      if field == "heading" {
        {line.heading}
      } else if tests.first_where(test => test.id == line.id) is some(test) {
        <TableCell mineral={mineral} test={test}/>
      } else {
        is_renamed = field == "merged" and not name.is_blank()
        <div class="mineral">
          <Crystal color={mineral.details.color}/>
          <div>
            <strong>
              if is_renamed { {name} } else { {mineral.details.name} }
            </strong>
            <small>{mineral.details.caption}</small>
          </div>
        </div>
      }
    }
  </data_table.Table>
}

fn columns() -> List<Column> {
  [("heading", "Test"), ("goes", "Goes"), ("stays", "Stays"), ("merged", "Merged")].map(
    ((field, label)) => data_table.column(field, label, cell_class: "wrap", has_data: false)
  )
}
