// The table of minerals, with a column for each test.
import fields
import extra/data_table { Column, DataTable }
import ../../src/account
import ../../src/mineral_tests
import ../../src/minerals { ListedMineral }
import ../../src/reference { Test }
import ../../src/sample_table
import ./crystal { Crystal }
import ./layout { Shell }
import ./mineral_editor { MineralEditor }
import ./table_cells { TableCell, heading }

view MineralsScreen() at "/minerals" in Shell {
  live listed = await Server.minerals.list()
  live tests = await Server.mineral_tests.list()
  live is_curator = await Server.account.is_curator()
  var is_adding = false
  var opened: ListedMineral? = none

  <title>"Mineral table"</title>
  <header>
    <hgroup>
      <h1>"Mineral table"</h1>
      <p>"Every result that each mineral can give. A dash is a blank, which never rules it out."</p>
    </hgroup>
    if @is_curator {
      <button class="primary" on.click={@is_adding = true}>"Add a mineral"</button>
    }
  </header>
  if @is_curator and @listed.is_empty() and @tests.is_empty() { <SampleOffer/> }
  <MineralTable
    listed={@listed}
    tests={@tests}
    may_edit={@is_curator}
    on.open={@opened = @listed.first_where(mineral => mineral.id == value)}
  />
  if @is_adding {
    <MineralEditor saved={none} listed={@listed} tests={@tests} on.close={@is_adding = false}/>
  }
  if @opened is some(opened) {
    // The form stays if a colleague removes the mineral, so that its typing isn't lost.
    saved = @listed.first_where(mineral => mineral.id == opened.id) else opened
    <MineralEditor saved={saved} listed={@listed} tests={@tests} on.close={@opened = none}/>
  }
}

view SampleOffer() {
  <div class="card stack">
    <h2>"Start from a sample?"</h2>
    <p class="muted">
      "It has common minerals and the classic tests. You can change all of it, and should check it before you rely on it."
    </p>
    <div><button on.click={await Server.sample_table.load()}>"Load the sample table"</button></div>
  </div>
}

data Row { id: Text, name: Text, caption: Text, position: Int }

Row is fields.Fields

view MineralTable(listed: [ListedMineral], tests: [Test], may_edit: Bool, on.open: Text) {
  live rows = List.filled_by(listed.size, position => {
    ListedMineral { id, details } = listed[position]
    Row { id, name: details.name, caption: details.caption, position }
  })

  live table = data_table.table(@rows, row => row.id, columns(tests), default_sort: "name")

  <DataTable
    table={@table}
    label="Minerals"
    empty="There are no minerals yet."
    class="pin-first minerals"
  >
    view cell(row, field) {
      mineral = listed.get(row.position) else return
      if tests.first_where(test => test.id == field) is some(test) {
        <TableCell mineral={mineral} test={test}/>
      } else {
        <div class="mineral">
          <Crystal color={mineral.details.color}/>
          <div>
            if may_edit {
              <button class="link" aria-label="Edit {row.name}" on.click={on.open(row.id)}>
                {row.name}
              </button>
            } else {
              <strong>{row.name}</strong>
            }
            <small>{row.caption}</small>
          </div>
        </div>
      }
    }
  </DataTable>
}

fn columns(tests: [Test]) -> List<Column> {
  var all: List<Column> = [data_table.column("name", "Mineral", also_shows: ["caption"])]
  for test in tests {
    all.push(data_table.column(test.id, heading(test), cell_class: "wrap", has_data: false))
  }

  all
}
