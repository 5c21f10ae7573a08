// The statement, and any other files that back a sheet up.
import icons { Icon }
import uploads
import widgets/dialog
import ../../src/evidence
import ../../src/sheet { SheetId }
import ../../src/sheets { ShownFile, ShownSheet }

action attach(id: SheetId, file: File) {
  overlap if running

  _ = await uploads.send(
    file,
    () => await Server.evidence.attach(id, file),
    group: upload_group(id),
  )
}

fn upload_group(id: SheetId) -> Text { "{id.account_id}/{id.month}" }

pub view Files(sheet: ShownSheet, is_editing: Bool) {
  live id = sheet.version.id

  <section class="files">
    <h2>"Statement and other files"</h2>
    if sheet.files.is_empty() and not is_editing {
      <p class="muted">"Nothing has been attached."</p>
    }
    <ul class="list">
      for file in sheet.files {
        <FileRow id={@id} file={file} is_editing={is_editing}/>
      }
    </ul>
    if is_editing {
      <uploads.DropZone class="empty" on.files={for file in value { attach(@id, file) }}>
        <p>"Drop the statement here."</p>
        <uploads.FileButton on.files={for file in value { attach(@id, file) }}>
          "Attach files"
        </uploads.FileButton>
      </uploads.DropZone>
    }
    <uploads.UploadList group={upload_group(@id)}/>
  </section>
}

view FileRow(id: SheetId, file: ShownFile, is_editing: Bool) {
  <li>
    <Icon name={icons.paperclip}/>
    <a href="/files/{id.account_id}/{id.month}/{file.id}" target="_blank" rel="external">
      {file.name}
    </a>
    if is_editing {
      <button
        class="ghost small end"
        aria-label="Remove {file.name}"
        on.click={
          if await dialog.confirm("Remove {file.name}?", accept: "Remove", is_destructive: true) {
            await Server.evidence.detach(id, file.id)
          }
        }
      >
        "Remove"
      </button>
    }
  </li>
}
