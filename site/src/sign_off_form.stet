// Where an accountant records a signed release.
import time { Date }
import widgets/toasts
import ../../src/history { Release }
import ../../src/owner_file { OwnerFile }
import ./covered { Covered }
import ./forms { Field, FormButtons, FormDialog }
import ./old_screens { old_screen_guard }
import ./wording { still_owed }

pub view SignOffDialog(file: OwnerFile, on.close) {
  // The dialog lists all that the release has to cover, so only later changes can go unseen.
  live guard = old_screen_guard(file.review, file.others_work, is_form_open: true)

  fn save(day: Date, release: Release) {
    await @guard.send(:sign_off(@guard.seen, day, release))
    toasts.show("{file.details.name} is signed off.", kind: :success)
    on.close()
  }

  <FormDialog title="Record a signed release" on.close={on.close()}>
    // allow(unchecked-edit): This adds an entry, and only suggests the owner's name.
    <form on.submit={await save(form)}>
      <p class="muted">"This release covers:"</p>
      <Covered file={file}/>
      if file.status is :needs_settlement {
        <p class="alert danger" role="alert">
          "A complaint is now open. It has to be settled first."
        </p>
      }
      if still_owed(file) is some(owed) { <p class="alert" role="status">{owed}</p> }
      <Field label="Signed by" name="signed_by" value={file.details.name} required/>
      // Today's date as a default would let an old paper pass for a new one.
      <Field
        label="Signed on"
        hint="Copy the date from the paper."
        name="day"
        type="date"
        required
        autofocus
      />
      <Field
        label="Remarks (optional)"
        hint="Only accountants see these."
        name="remark"
        placeholder="Where the original is filed"
      />
      <FormButtons label="Sign off" on.cancel={on.close()}/>
    </form>
  </FormDialog>
}
