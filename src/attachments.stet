// Photos of damage and scans of releases, each attached to an entry.
import calls { Upload }
import server/backend { After, Request, Tx, User }
import server/backend_uploads { SavedFile }
import server/http
import ./access
import ./state { Attachment, database, State }

export mutation add(
  _user: User,
  id: Text,
  number: Int,
  upload: Upload<20_000_000>,
) -> After<NewAttachment, ()> {
  run in background

  After(NewAttachment { owner_id: id, number, upload })
}

data NewAttachment { owner_id: Text, number: Int, upload: Upload<20_000_000> }

NewAttachment is backend_uploads.Change {
  fn save(self, user: User, edit db: State, edit tx: Tx, file: SavedFile) {
    owner = access.owner(db, user, @owner_id)
    entry = owner.entries.get(@number) else fail calls.not_found("There's no such entry.")
    if entry.event is :change(_) { fail calls.invalid("A change of details can't have files.") }
    if access.has_private_files(entry.event) {
      access.check_accountant(tx, "Only an accountant can attach a file to that.")
    }

    if not entry.stands() { fail calls.invalid("That entry has been voided.") }
    if not (file.is_picture() or file.media_type == "application/pdf") {
      fail calls.invalid("Choose a JPEG, a PNG or a PDF.")
    }

    attachment = Attachment { number: @number, added_by: tx.user_id, file }
    db.attachments.insert((@owner_id, tx.new_id()), attachment)
  }
}

export mutation remove(user: User, edit db: State, edit tx: Tx, id: Text, file_id: Text) {
  saved = access.attachment(db, user, id, file_id)
  access.check_may_remove(tx, access.owner(db, user, id).entries, saved)
  db.attachments.remove((id, file_id))
}

pub fn send(
  caller: http.SignedIn<Text>,
  edit out: http.Stream,
  request: Request,
  id: Str,
  file_id: Str,
) {
  folder = database.upload_folder()
  backend_uploads.send(request, caller, database.state(), folder, edit out, (db, user) => {
    named_for_its_kind(access.attachment(db, user, id, file_id).file)
  })
}

// A script can begin like a PDF, and a computer opens a download by its name. The library already
// sees to this for pictures.
fn named_for_its_kind(file: SavedFile) -> SavedFile {
  if file.is_picture() or file.name.lower_ascii().ends_with(".pdf") { return file }
  SavedFile { ..file, name: "{file.name}.pdf" }
}
