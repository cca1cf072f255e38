// Merging two of the table's minerals into one.
import calls { Seen }
import server/backend { Staff }
import ../share/changed_elsewhere { rows_have_changed }
import ./evidence
import ./minerals { ListedMineral }
import ./reference { Mineral, Name }
import ./state { State }

// What a curator sees before she confirms.
pub data Merge { goes: ListedMineral, stays: ListedMineral, merged: ListedMineral }

export query preview(_staff: Staff, db: State, goes_id: Text, stays_id: Text) -> Merge {
  (goes, stays) = find_pair(db, goes_id, stays_id)
  shown(db, goes, stays)
}

// Without a `name`, the mineral that stays keeps its own.
export mutation merge(_staff: Staff, edit db: State, seen: Seen<Merge>, name: Name?) {
  spec old_goes = (old db).minerals.row(seen.value.goes.id)
  spec old_stays = (old db).minerals.row(seen.value.stays.id)
  claim if fails { identical(db, old db) }
  claim if succeeds {
    old_goes is some(first)
      and old_stays is some(second)
      and is_shown_as(old db, first, seen.value.goes)
      and is_shown_as(old db, second, seen.value.stays)
      and db.minerals.row(seen.value.goes.id) is none
      and db.minerals.row(seen.value.stays.id) is some(saved)
      and saved.name == (name else second.name)
      and is_merger(saved, first, second)
  }

  // Nothing else changes, whether it's another mineral, a report or a history.
  claim identical(db, State { ..old db, minerals: db.minerals })
  claim every id: Text {
    if id != seen.value.goes.id and id != seen.value.stays.id {
      identical(db.minerals.row(id), (old db).minerals.row(id))
    }
  }

  // No owner loses what their specimen may really be.
  claim if succeeds {
    every specimen_id: Text {
      if (old_goes is some(first) and evidence.is_possible(old db, specimen_id, first))
          or (old_stays is some(second) and evidence.is_possible(old db, specimen_id, second)) {
        db.minerals.row(seen.value.stays.id) is some(saved)
          and evidence.is_possible(db, specimen_id, saved)
      }
    }
  }

  (goes_id, stays_id) = (seen.value.goes.id, seen.value.stays.id)
  (goes, stays) = find_pair(db, goes_id, stays_id)
  seen.check_unchanged(shown(db, goes, stays), message: rows_have_changed)

  merged = Mineral { ..combined(goes, stays), name: name else stays.name }
  minerals.check_name(db, merged.name, own_ids: [goes_id, stays_id])
  db.minerals.remove(goes_id)
  db.minerals.put(stays_id, merged)
}

fn find_pair(db: State, goes_id: Str, stays_id: Str) -> (Mineral, Mineral) {
  if goes_id == stays_id { fail calls.invalid("A mineral can't be merged into itself.") }
  (some(goes), some(stays)) = (db.minerals.get(goes_id), db.minerals.get(stays_id))
    else fail calls.not_found("One of these minerals has been removed, so they can't be merged.")
  (goes, stays)
}

fn shown(db: State, goes: Mineral, stays: Mineral) -> Merge {
  Merge {
    goes: minerals.listed(db, goes),
    stays: minerals.listed(db, stays),
    merged: minerals.listed(db, combined(goes, stays)),
  }
}

// A blank means that the mineral may give any result, so it stays blank whatever the other row has.
fn combined(goes: Mineral, stays: Mineral) -> Mineral {
  claim is_merger(result, goes, stays) and result.name == stays.name

  var cells = Map<Text, List<Int>>()
  for test_id, cell in stays.cells {
    invariant every id: Text {
      if _rest.has(id) {
        not cells.has(id)
      } else {
        is_union(cells.get(id) else [], cell_of(goes, id), cell_of(stays, id))
      }
    }

    other = goes.cells.get(test_id) else continue
    if cell.is_empty() or other.is_empty() { continue }
    cells[test_id] = Set.of(cell + other).into_list()
  }

  Mineral { ..stays, cells }
}

spec fn is_merger(merged: Mineral, goes: Mineral, stays: Mineral) -> Bool {
  merged.id == stays.id
    and merged.caption == stays.caption
    and merged.color == stays.color
    and every test_id: Text {
      is_union(cell_of(merged, test_id), cell_of(goes, test_id), cell_of(stays, test_id))
    }
}

spec fn is_union(merged: [Int], first: [Int], second: [Int]) -> Bool {
  if first.is_empty() or second.is_empty() { return merged.is_empty() }
  (every id: Int { merged.has(id) == (first.has(id) or second.has(id)) })
    and every i, id in merged {
      every j in 0..i { merged[j] != id }
    }
}

spec fn is_shown_as(db: State, mineral: Mineral, row: ListedMineral) -> Bool {
  row.details.name == mineral.name
    and row.details.caption == mineral.caption
    and row.details.color == mineral.color
    and every test_id in db.tests.all().keys() {
      any cell in row.details.cells {
        cell.test_id == test_id and cell.outcome_ids == cell_of(mineral, test_id)
      }
    }
}

spec fn cell_of(mineral: Mineral, test_id: Str) -> List<Int> { mineral.cells.get(test_id) else [] }
