// The photo that an owner may add to their specimen.
import calls
import server/backend { After, Request, Tx, User }
import server/backend_uploads { SavedFile }
import server/http
import server/private_rows { Private }
import ./access
import ./records { Photo, Specimen }
import ./state { database, State }

data NewPhoto { specimen_id: Text, photo: calls.Upload<10_000_000> }

NewPhoto is backend_uploads.Change {
  fn save(self, user: User, edit db: State, edit tx: Tx, file: SavedFile) {
    specimen = access.own_specimen(db, user, @specimen_id)
    if not file.is_picture() {
      fail calls.invalid("Choose a JPEG, PNG, GIF or WebP picture.")
    }

    photo = Photo { id: tx.new_id(), file }
    edited = access.read_specimen(db, user, specimen, saved => Specimen { ..saved, photo })
    db.specimens.put(@specimen_id, Private(user.id, edited))
  }
}

// This replaces any earlier photo.
export mutation set(_user: User, id: Text, photo: calls.Upload<10_000_000>) -> After<NewPhoto, ()> {
  // Otherwise the owner's no would wait behind it, and so would her page's new results.
  run in background

  After(NewPhoto { specimen_id: id, photo })
}

export mutation remove(user: User, edit db: State, id: Text, photo_id: Text) {
  saved = access.read_specimen(db, user, access.own_specimen(db, user, id), it => copy it)
  if saved.photo?.id != photo_id { return }
  db.specimens.put(id, Private(user.id, Specimen { ..saved, photo: none }))
}

pub fn send(caller: http.SignedIn<Text>, edit out: http.Stream, request: Request, id: Str) {
  folder = database.upload_folder()
  backend_uploads.send(request, caller, database.state(), folder, edit out, (db, user) => {
    specimen = access.specimen(db, user, id)
    access.read_specimen(db, user, specimen, saved => copy saved.photo)?.file
      else fail calls.not_found()
  })
}
