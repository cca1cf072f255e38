// Registering a specimen, and describing it.
import calls { Edit }
import server/backend { Tx, User }
import server/private_rows { Private }
import ./access { Visible }
import ./account
import ./history
import ./records { Description, Report, Specimen }
import ./state { State }

pub data Overview {
  key id: Text,
  label: Text,
  description: Description,
  photo_id: Text?,
  owner_name: Text,
  is_mine: Bool,
  registered_at: Moment,
  is_withdrawn: Bool,
  report: Report?,
}

export query one(user: User, db: State, id: Text) -> Overview {
  overview(db, access.specimen(db, user, id))
}

export mutation register(
  user: User,
  edit db: State,
  edit tx: Tx,
  description: Description,
) -> Text {
  id = tx.new_id()
  db.specimens.insert(id, Private(user.id, Specimen { description, registered_at: tx.now }))
  history.record(edit db, edit tx, access.specimen(db, user, id), :registered)
  id
}

export mutation describe(
  user: User,
  edit db: State,
  id: Text,
  change: Edit<Description>,
) -> Description {
  specimen = access.own_specimen(db, user, id)
  description = change.over(specimen.saved.description)
  db.specimens.put(id, Private(user.id, Specimen { ..specimen.saved, description }))
  description
}

pub fn overview(db: State, specimen: Visible) -> Overview {
  Overview {
    id: specimen.id,
    label: label_for(specimen.id),
    description: specimen.saved.description,
    photo_id: specimen.saved.photo?.id,
    owner_name: account.name_of(db, specimen.owner_id),
    is_mine: specimen.is_mine,
    registered_at: specimen.saved.registered_at,
    is_withdrawn: db.withdrawals.has(specimen.id),
    report: specimen.report,
  }
}

// The code to write on a specimen's box. It comes from the random end of the id, since a serial
// number would tell an owner about other people's specimens.
fn label_for(id: Str) -> Text {
  end = id.bytes[id.size - 8..].upper_ascii()
  "{end[..4].utf8_lossy()}-{end[4..].utf8_lossy()}"
}

expect label_for("0668a13e0a0b907166d4f81be63dd4c1") == "E63D-D4C1"
