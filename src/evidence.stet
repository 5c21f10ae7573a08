// The files that back a sheet up, such as the outside statement. They're part of the preparer's
// work, so they're fixed along with the rest of it.
import calls { Upload }
import time { YearMonth }
import server/backend { After, Request, Tx, User }
import server/backend_uploads { SavedFile }
import server/http
import ./access
import ./saving { save_work }
import ./sheet { Attachment, Sheet, SheetId }
import ./state { database, State }

const max_files = 10

pub data NewFile { id: SheetId, upload: Upload<10_000_000> }

pub NewFile is backend_uploads.Change {
  fn save(self, user: User, edit db: State, edit tx: Tx, file: SavedFile) {
    sheet = access.sheet(db, user, @id, :prepare)
    if sheet.work.files.size >= max_files {
      fail calls.invalid("A sheet takes up to {max_files} files.")
    }

    var work = copy sheet.work
    work.files.push(Attachment { id: tx.new_id(), file })
    save_work(edit db, edit tx, @id, sheet, work, :attached(file.name))
  }
}

export mutation attach(_user: User, id: SheetId, upload: Upload<10_000_000>) -> After<NewFile, ()> {
  run in background

  After(NewFile { id, upload })
}

export mutation detach(user: User, edit db: State, edit tx: Tx, id: SheetId, file_id: Text) {
  sheet = access.sheet(db, user, id, :prepare)
  var work = copy sheet.work
  removed = work.files.remove(find_file(sheet, file_id))
  save_work(edit db, edit tx, id, sheet, work, :detached(removed.file.name))
}

pub fn send(
  caller: http.SignedIn<Text>,
  edit out: http.Stream,
  request: Request,
  account_id: Str,
  month: YearMonth,
  file_id: Str,
) {
  folder = database.upload_folder()
  backend_uploads.send(request, caller, database.state(), folder, edit out, (db, user) => {
    saved_file(db, user, SheetId { account_id, month }, file_id)
  })
}

pub fn saved_file(db: State, user: User, id: SheetId, file_id: Str) -> SavedFile {
  sheet = access.sheet(db, user, id, :read)
  copy sheet.work.files[find_file(sheet, file_id)].file
}

fn find_file(sheet: Sheet, file_id: Str) -> Size {
  sheet.work.files.find_where(it => it.id == file_id)
    else fail calls.not_found("That file has been removed.")
}
