// Registering a specimen, and describing it.
import calls { Edit }
import server/backend { Tx, User }
import server/private_rows { Private }
import ./access
import ./account
import ./history
import ./records { Description, Report, Specimen }
import ./state { State }

pub data Overview {
  key id: Text,
  label: Text,
  description: Description,
  photo_id: Text?,
  owner_name: Text,
  is_mine: Bool,
  registered_at: Moment,
  is_withdrawn: Bool,
  times_withdrawn: Int,
  report: Report?,
}

export query one(user: User, db: State, id: Text) -> Overview {
  specimen = access.specimen(db, user, id)
  saved = access.read_specimen(db, user, specimen, it => copy it)
  Overview {
    id: specimen.id,
    label: label_for(specimen.id),
    description: saved.description,
    photo_id: saved.photo?.id,
    owner_name: account.name_of(db, specimen.owner_id),
    is_mine: specimen.is_mine,
    registered_at: saved.registered_at,
    is_withdrawn: db.withdrawals.has(specimen.id),
    times_withdrawn: db.times_withdrawn(specimen.id),
    report: access.read_report(db, user, specimen, it => copy it),
  }
}

export mutation register(
  user: User,
  edit db: State,
  edit tx: Tx,
  description: Description,
) -> Text {
  id = tx.new_id()
  db.specimens.insert(id, Private(user.id, Specimen { description, registered_at: tx.now }))
  history.record(edit db, edit tx, access.specimen(db, user, id), :registered)
  id
}

export mutation describe(
  user: User,
  edit db: State,
  id: Text,
  change: Edit<Description>,
) -> Description {
  saved = access.read_specimen(db, user, access.own_specimen(db, user, id), it => copy it)
  description = change.over(saved.description)
  db.specimens.put(id, Private(user.id, Specimen { ..saved, description }))
  description
}

// The code to write on a specimen's box. It comes from the random end of the id, since a serial
// number would tell an owner about other people's specimens.
pub fn label_for(id: Str) -> Text {
  end = id.bytes[id.size - 8..].upper_ascii()
  "{end[..4].utf8_lossy()}-{end[4..].utf8_lossy()}"
}

expect label_for("0668a13e0a0b907166d4f81be63dd4c1") == "E63D-D4C1"
