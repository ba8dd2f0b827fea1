// The photos and scans that are attached to an entry.
import icons { Icon }
import uploads
import widgets/dialog
import ../../src/attachments
import ../../src/owner_file { Attached, Line }

fn upload_group(owner_id: Str, number: Int) -> Text { "{owner_id}-{number}" }

// This is outside any view, so that an upload goes on when the person leaves the screen.
action attach(owner_id: Text, number: Int, file: File) {
  overlap if running

  _ = await uploads.send(
    file,
    () => await Server.attachments.add(owner_id, number, file),
    group: upload_group(owner_id, number),
  )
}

// `what` names the entry, as in "the reshoot on Feb 10, 2027".
pub view AttachButton(owner_id: Text, number: Int, what: Str) {
  <uploads.FileButton
    class="small ghost quiet"
    aria-label="Attach a file to {what}"
    accept="image/jpeg,image/png,application/pdf"
    on.files={for file in value { attach(owner_id, number, file) }}
  >
    <Icon name={icons.paperclip}/><span class="wide-only">"Attach"</span>
  </uploads.FileButton>
}

pub view EntryFiles(owner_id: Text, line: Line) {
  if not line.files.is_empty() {
    <div class="row files">
      for file in line.files { <FileLink owner_id={owner_id} file={file}/> }
    </div>
  }
  <uploads.UploadList group={upload_group(owner_id, line.number)}/>
}

// There's no preview, since loading the photos would hold up every call on a slow link.
view FileLink(owner_id: Text, file: Attached) {
  <span class="file">
    <a href="/files/{owner_id}/{file.id}" target="_blank" rel="external">
      <Icon name={if file.is_picture { icons.image } else { icons.file_text }}/>
      {file.name}
    </a>
    if file.may_remove {
      <button
        class="small ghost icon"
        aria-label="Remove {file.name}"
        on.click={
          if await dialog.confirm("Remove {file.name}?", accept: "Remove", is_destructive: true) {
            await Server.attachments.remove(owner_id, file.id)
          }
        }
      >
        <Icon name={icons.x}/>
      </button>
    }
  </span>
}
