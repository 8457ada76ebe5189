// A room's photos, which are shown to whoever can open the room.
import calls { Upload }
import server/backend { After, Request, Tx, User }
import server/backend_uploads { SavedFile }
import server/http
import ../share/fields { max_photos }
import ./access
import ./photo_cleaning { Picture }
import ./state { database, State }

// A browser needs some four bytes to draw each pixel, however small the file is.
const max_megapixels = 25

export mutation add(_user: User, room_id: Text, photo: Upload<8_000_000>) -> After<NewPhoto, ()> {
  run in background

  claim succeeds == (photo_cleaning.cleaned(photo.bytes) is some(it) and it.pixels <= 25_000_000)

  Picture { bytes, pixels } =
    photo_cleaning.cleaned(photo.bytes) else fail calls.invalid("Choose a JPEG or PNG picture.")
  if pixels > max_megapixels * 1_000_000 {
    fail calls.invalid("Choose a photo of up to {max_megapixels} million pixels.")
  }

  // The file's own name may be the address, so that isn't kept either.
  After(NewPhoto { room_id, photo: Upload { ..photo, client_file_name: "room", bytes } })
}

pub data NewPhoto { room_id: Text, photo: Upload<8_000_000> }

pub NewPhoto is backend_uploads.Change {
  fn save(self, user: User, edit db: State, edit tx: Tx, file: SavedFile) {
    _ = access.own_room(db, user, @room_id)
    if db.photos.count_under(@room_id) >= max_photos {
      fail calls.invalid("A room can have up to {max_photos} photos.")
    }

    db.photos.insert((@room_id, tx.new_id()), copy file)
  }
}

export mutation remove(user: User, edit db: State, room_id: Text, id: Text) {
  _ = access.own_room(db, user, room_id)
  db.photos.remove((room_id, id))
}

pub fn send(
  caller: http.SignedIn<Text>,
  edit out: http.Stream,
  request: Request,
  room_id: Str,
  id: Str,
) {
  folder = database.upload_folder()
  backend_uploads.send(request, caller, database.state(), folder, edit out, (db, user) => {
    access.photo(db, user, room_id, id) else fail calls.not_found()
  })
}
