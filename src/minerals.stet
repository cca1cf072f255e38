// The minerals, which are the rows of the museum's table.
import calls { Edit, Seen }
import unicode
import server/backend { Staff, Tx, User }
import ./evidence
import ./reference { Caption, Color, Mineral, Name }
import ./state { State }

// A cell with no outcomes is a blank.
pub data Cell { key test_id: Text, outcome_ids: List<Int> }

pub data MineralDetails { name: Name, caption: Caption, color: Color = :gray, cells: List<Cell> }
pub data ListedMineral { key id: Text, details: MineralDetails }

// Each mineral has a cell for every test.
export query list(_user: User, db: State) -> List<ListedMineral> {
  by_name(db).map(mineral => listed(db, mineral))
}

export mutation add(_staff: Staff, edit db: State, edit tx: Tx, details: MineralDetails) -> Text {
  id = tx.new_id()
  db.minerals.insert(id, checked_mineral(db, id, details))
  id
}

export mutation update(
  _staff: Staff,
  edit db: State,
  id: Text,
  change: Edit<MineralDetails>,
) -> MineralDetails {
  saved = db.minerals.get(id) else fail calls.not_found("That mineral has been removed.")
  edited = checked_mineral(db, id, change.over(listed(db, saved).details))
  db.minerals.put(id, edited)
  listed(db, edited).details
}

export mutation remove(_staff: Staff, edit db: State, seen: Seen<ListedMineral>) {
  saved = db.minerals.get(seen.value.id) else return
  seen.check_unchanged(listed(db, saved))
  db.minerals.remove(seen.value.id)
}

pub fn by_name(db: State) -> List<Mineral> {
  claim is_permutation(result, evidence.saved_minerals(db))

  db.minerals.all().values().sorted_by(mineral => unicode.name_key(mineral.name))
}

pub fn listed(db: State, mineral: Mineral) -> ListedMineral {
  Mineral { id, name, caption, color, .. } = mineral
  cells = db.tests.all().keys().map(test_id => {
    Cell { test_id, outcome_ids: mineral.cells.get(test_id) else [] }
  })

  ListedMineral { id, details: MineralDetails { name, caption, color, cells } }
}

fn checked_mineral(db: State, id: Str, details: MineralDetails) -> Mineral {
  MineralDetails { name, caption, color, .. } = details
  check_name(db, name, own_ids: [id])
  filled = details.cells.filter(cell => not cell.outcome_ids.is_empty())
  cells = Map.of(filled, cell => (cell.test_id, cell.outcome_ids))
  mineral = Mineral { id, name, caption, color, cells }
  if not db.lists_all_results_of(mineral) {
    fail calls.invalid("One of those results is no longer listed for its test.")
  }

  mineral
}

// Only the minerals that have `own_ids` may have this name already.
pub fn check_name(db: State, name: Str, own_ids: [Text]) {
  name_key = unicode.name_key(name)
  saved = db.minerals.all().values()
  if saved.any(it => not own_ids.has(it.id) and unicode.name_key(it.name) == name_key) {
    fail calls.invalid("That mineral is already in the table.")
  }
}
