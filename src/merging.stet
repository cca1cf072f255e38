// Merging two of the table's minerals into one.
import calls { Seen }
import server/backend { Staff }
import ../share/changed_rows { rows_have_changed }
import ./minerals { ListedMineral }
import ./reference { Mineral, Name }
import ./state { State }

// What a curator sees before she confirms.
pub data Merge { goes: ListedMineral, stays: ListedMineral, merged: ListedMineral }

export query preview(_staff: Staff, db: State, goes_id: Text, stays_id: Text) -> Merge {
  (goes, stays) = find_pair(db, goes_id, stays_id)
  shown(db, goes, stays)
}

// Without a `name`, the mineral that stays keeps its own.
export mutation merge(_staff: Staff, edit db: State, seen: Seen<Merge>, name: Name?) {
  (goes_id, stays_id) = (seen.value.goes.id, seen.value.stays.id)
  (goes, stays) = find_pair(db, goes_id, stays_id)
  seen.check_unchanged(shown(db, goes, stays), message: rows_have_changed)

  merged = Mineral { ..combined(goes, stays), name: name else stays.name }
  minerals.check_name(db, merged.name, own_ids: [goes_id, stays_id])
  db.minerals.remove(goes_id)
  db.minerals.put(stays_id, merged)
}

fn find_pair(db: State, goes_id: Str, stays_id: Str) -> (Mineral, Mineral) {
  if goes_id == stays_id { fail calls.invalid("A mineral can't be merged into itself.") }
  (some(goes), some(stays)) = (db.minerals.get(goes_id), db.minerals.get(stays_id))
    else fail calls.not_found("One of these minerals has been removed, so they can't be merged.")
  (goes, stays)
}

fn shown(db: State, goes: Mineral, stays: Mineral) -> Merge {
  Merge {
    goes: minerals.listed(db, goes),
    stays: minerals.listed(db, stays),
    merged: minerals.listed(db, combined(goes, stays)),
  }
}

// A blank means that the mineral may give any result, so it stays blank whatever the other row has.
fn combined(goes: Mineral, stays: Mineral) -> Mineral {
  var cells = Map<Text, List<Int>>()
  for test_id, cell in stays.cells {
    other = goes.cells.get(test_id) else continue
    if cell.is_empty() or other.is_empty() { continue }
    cells[test_id] = Set.of(cell + other).into_list()
  }

  Mineral { ..stays, cells }
}
