// Who may see and do what. Queries and mutations get their specimens from these functions, and
// don't test the user themselves. Those that take a `Staff` are only for curators.
import calls
import server/backend { User }
import server/private_rows { Private }
import ./records { Report, Specimen }
import ./roles { Role }
import ./state { State }

pub fn is_curator(user: User) -> Bool { user.role >= Role.curator.rank() }

// This is the only way for an export to look inside a private row, as main.stet claims.
pub fn look_inside<T>(user: User, stored: Private<T>) -> read T? {
  from stored

  claim (result is not none) == (stored.owner == user.id or user.role > Role.member.rank())

  stored.read(private_rows.read_as(if is_curator(user) { stored.owner } else { user.id }))
}

// A specimen that the caller may see. Only this module can make one, so a function that takes it
// needs no check of its own. It has none of the specimen's text, so a long list of them is cheap.
pub check Visible { pub readonly id: Text, pub readonly owner_id: Text, pub readonly is_mine: Bool }

fn find(db: State, user: User, id: Str) -> Visible? {
  owner_id = try db.specimens.read(id, stored => copy stored.owner)
  if owner_id != user.id and not is_curator(user) { return none }
  Visible { id, owner_id, is_mine: owner_id == user.id }
}

// Returns what `pick` takes from the specimen's row, and copies nothing else.
pub fn read_specimen<R: Owned>(
  db: State,
  user: User,
  specimen: Visible,
  pick: fn(Specimen) -> R,
) -> R {
  db.specimens.read(specimen.id, stored => pick(open(user, stored)))
    else panic("a specimen is never deleted")
}

// The same for its report, if it has one.
pub fn read_report<R: Owned>(
  db: State,
  user: User,
  specimen: Visible,
  pick: fn(Report) -> R,
) -> R? {
  db.reports.read(specimen.id, stored => pick(open(user, stored)))
}

// For a row of a specimen that's `Visible` to this user.
pub fn open<T>(user: User, stored: Private<T>) -> read T {
  from stored

  look_inside(user, stored) else panic("a specimen's rows are its owner's")
}

// Someone else's specimen gets the same refusal as one that doesn't exist.
pub fn specimen(db: State, user: User, id: Str) -> Visible {
  claim succeeds
    == (db.specimens.row(id) is some(row) and (row.owner == user.id or is_curator(user)))

  find(db, user, id) else fail calls.not_found("We can't find that specimen.")
}

pub fn own_specimen(db: State, user: User, id: Str) -> Visible {
  found = specimen(db, user, id)
  if not found.is_mine {
    fail calls.forbidden("Only the specimen's owner can do that.")
  }

  found
}

// Every specimen that the user may see, with the newest first.
pub fn specimens(db: State, user: User) -> List<Visible> {
  claim every listed in result {
    db.specimens.row(listed.id) is some(row)
      and (row.owner == user.id or user.role > Role.member.rank())
  }

  ids = if is_curator(user) {
    db.specimens.all().keys()
  } else {
    db.specimens.all_with_key(it => it.owner, user.id).keys()
  }

  ids.reversed().filter_map(id => find(db, user, id))
}
